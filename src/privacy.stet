// Proves that what a farmer is told doesn't depend on anyone else's cage. Nothing calls this code.
import calls { Seen }
import time { Date }
import server/backend { Now, User }
import server/private_rows { Private }
import ../share/order { Order, SomeFish }
import ../share/stocktake { Entry }
import ./cage { Cage }
import ./cages
import ./counts { FishCount }
import ./orders
import ./roles { Role }
import ./state { State }
import ./stocktakes

// All that's saved about another farmer's cage. With no `cage`, there's none under that id.
pub data Secret { id: Text, farmer_id: Text, cage: Cage?, held_since: Moment? }

// A farmer's calls that name a cage or plan one. Those that walk the farmer's other orders are left
// to access.tests, since a proof can't tell that a walk finds the same rows in a changed table.
pub type Call =
  | one(id: Text)
  | to_change(id: Text)
  | preview(stocked_on: Date, fish: SomeFish)
  | report_loss(id: Text, lost: SomeFish)
  | recount(id: Text, seen: Seen<Int>, fish: FishCount)
  | stocktake(id: Text, opened_on: Date, entries: List<Entry>)
  | stocktakes_of(id: Text)
  | cancel(id: Text, seen: Seen<Order>)

// Adding, changing or removing another farmer's cage or hold changes no reply and no refusal. `a`
// is any State, and `b` becomes the same with the secret changed.
pub fn others_change_no_reply(
  edit a: State,
  edit b: State,
  user: User,
  now: Now,
  call: Call,
  secret: Secret,
) -> ProofOnly<Bool> fails nothing {
  claim result

  // This doesn't ask access.stet, or a mistake there would change the rule along with the code.
  is_own = secret.farmer_id == user.id or a.cages.get(secret.id)?.owner == user.id
  if is_own or user.role >= Role.staff.rank() { return proof_only(true) }

  b = copy a
  if secret.cage is some(cage) {
    b.cages.put(secret.id, Private(secret.farmer_id, cage))
  } else {
    b.cages.remove(secret.id)
  }

  if secret.held_since is some(at) {
    b.on_hold.put(secret.farmer_id, at)
  } else {
    b.on_hold.remove(secret.farmer_id)
  }

  match call {
    :one(id) => is_same(
      outcome(() => cages.one(user, a, now, id)),
      outcome(() => cages.one(user, b, now, id)),
    )
    :to_change(id) => is_same(
      outcome(() => orders.to_change(user, a, now, id)),
      outcome(() => orders.to_change(user, b, now, id)),
    )
    :preview(day, fish) => is_same(
      outcome(() => orders.preview(user, a, now, day, fish)),
      outcome(() => orders.preview(user, b, now, day, fish)),
    )
    :report_loss(id, lost) => is_same(
      outcome(() => counts.report_loss(user, edit a, now, id, lost)),
      outcome(() => counts.report_loss(user, edit b, now, id, lost)),
    )
    :recount(id, seen, fish) => is_same(
      outcome(() => counts.recount(user, edit a, now, id, seen, fish)),
      outcome(() => counts.recount(user, edit b, now, id, seen, fish)),
    )
    :stocktake(id, day, entries) => is_same(
      outcome(() => stocktakes.record(user, edit a, now, id, day, entries)),
      outcome(() => stocktakes.record(user, edit b, now, id, day, entries)),
    )
    :stocktakes_of(id) => is_same(
      outcome(() => stocktakes.of_cage(user, a, id)),
      outcome(() => stocktakes.of_cage(user, b, id)),
    )
    :cancel(id, seen) => is_same(
      outcome(() => orders.cancel(user, edit a, now, id, seen)),
      outcome(() => orders.cancel(user, edit b, now, id, seen)),
    )
  }
}

type Outcome<T, E> = replied(T) | refused(E)

fn outcome<T, E>(call: fn() -> T fails E) -> Outcome<T, E> {
  :replied(call() catch refusal { return :refused(refusal) })
}

fn is_same<T>(a: T, b: T) -> ProofOnly<Bool> { proof_only(identical(a, b)) }
