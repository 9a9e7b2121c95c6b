// Placing an order for a cage, and changing it afterward.
import calls { Edit, Seen }
import time { Date }
import unicode
import server/backend { Now, Tx, User }
import server/private_rows { Private }
import ../share/delivery { Delivery }
import ../share/order { Order, SomeFish }
import ../share/weeks { Week }
import ./access
import ./beaches
import ./cage { Cage }
import ./leftovers { Shed }
import ./roles { Role }
import ./state { State }

const max_running_orders = 200

// Returns the new cage's id.
// allow(mass-assignment): an Order has only what the farmer enters.
export mutation place(user: User, edit db: State, edit tx: Tx, now: Now, order: Order) -> Text {
  claim if succeeds {
    db.cages.differs_only_at(old db.cages, result)
      and (old db).cage(result) is none
      and db.is_farmer_of(user.id, result)
      and db.cage(result) is some(placed)
      and placed.order.stocked_on == order.stocked_on
      and placed.fish == order.fish
      and placed.settled.is_empty()
      and placed.eaten.is_empty()
      and placed.shed == Shed {}
      and placed.stocktakes.value.is_empty()
      and placed.gone is none
      and placed.first_week >= weeks.next_boat(weeks.today(now))
  }

  today = weeks.today(now)
  cage = Cage(trimmed(order), db.feed, today)
  id = tx.new_id()
  check_fits_in(db, user, id, cage, today)
  db.cages.insert(id, Private(user.id, cage))
  id
}

// The weeks that such an order would have. Nothing is saved.
export query preview(
  _user: User,
  db: State,
  now: Now,
  stocked_on: Date,
  fish: SomeFish,
) -> Preview {
  today = weeks.today(now)
  order = Order { name: "Preview", beach: "", stocked_on, fish }
  cage = Cage(order, db.feed, today) catch refusal { return :refused(refusal.message) }
  :plan(cage.plan(db.feed, weeks.week_of(today)))
}

pub type Preview = plan(List<Delivery>) | refused(Text)

// A farmer is only offered their own beaches, since any other would tell them of another's cage.
export query suggested_beaches(user: User, db: State, now: Now) -> List<Text> {
  claim succeeds and every beach in result {
    any id: Text {
      db.cage(id) is some(cage)
        and cage.order.beach == beach
        and cage.is_running(weeks.today(now))
        and (db.is_farmer_of(user.id, id) or user.role >= Role.staff.rank())
    }
  }

  unfinished = access.visible_cages_fed_from(db, user, weeks.week_of(weeks.today(now)))
  beaches.to_offer(unfinished.map(found => found.cage.order.beach))
}

// An order, and what its farmer may still do to it. It `has_begun` once any sacks are loaded, and
// `awaits_mark` while this week's boat has gone unmarked.
pub data Changeable {
  id: Text,
  order: Order,
  has_begun: Bool,
  awaits_mark: Bool,
  last_week: Week,
  earliest_end: Week,
  latest_end: Week,
}

export query to_change(user: User, db: State, now: Now, id: Text) -> Changeable {
  cage = access.cage_to_change(db, user, id)
  today = weeks.today(now)
  cage.check_running(today)
  Changeable {
    id,
    order: cage.order,
    has_begun: cage.has_begun(),
    awaits_mark: cage.awaits_mark(db.feed, today),
    last_week: cage.last_week,
    earliest_end: cage.earliest_end(today),
    latest_end: cage.latest_end(),
  }
}

// allow(mass-assignment): an Order has only what the farmer enters.
export mutation correct(
  user: User,
  edit db: State,
  now: Now,
  id: Text,
  change: Edit<Order>,
) -> Order {
  claim if succeeds {
    (old db).is_farmer_of(user.id, id)
      and (old db).cage(id) is some(was)
      and was.with_order(result, old db.feed, weeks.today(now)) returns corrected
      and db.has_replaced(old db, id, corrected)
  }

  saved = access.cage_to_change(db, user, id)
  today = weeks.today(now)
  cage = saved.with_order(trimmed(change.over(saved.order)), db.feed, today)
  if not cage.stays_within(saved) { check_fits_in(db, user, id, cage, today) }
  db.put_cage(id, user.id, cage)
  cage.order
}

export mutation set_last_boat(
  user: User,
  edit db: State,
  now: Now,
  id: Text,
  change: Edit<Week>,
) -> Week {
  claim if succeeds {
    (old db).is_farmer_of(user.id, id)
      and (old db).cage(id) is some(was)
      and db.has_replaced(old db, id, was.with_last_week(result, old db.feed, weeks.today(now)))
  }

  saved = access.cage_to_change(db, user, id)
  today = weeks.today(now)
  cage = saved.with_last_week(change.over(saved.last_week), db.feed, today)
  if not cage.stays_within(saved) { check_fits_in(db, user, id, cage, today) }
  db.put_cage(id, user.id, cage)
  cage.last_week
}

// allow(mass-assignment): `seen` is only compared.
export mutation cancel(user: User, edit db: State, now: Now, id: Text, seen: Seen<Order>) {
  cage = access.cage_to_change(db, user, id)
  if cage.has_begun() {
    fail calls.invalid("Sacks have been loaded for this order. To stop it, choose its last boat.")
  }

  cage.check_no_mark_awaited(db.feed, weeks.today(now))
  seen.check_unchanged(cage.order)
  db.cages.remove(id)
}

// A stray space mustn't make a new spelling of a beach.
fn trimmed(order: Order) -> Order {
  if unicode.trim(order.name).is_blank() { fail calls.invalid("Name the cage.", field: "name") }
  Order { ..order, name: unicode.trim(order.name), beach: unicode.trim(order.beach) }
}

// Refuses a cage that the farmer's other orders leave no room for.
fn check_fits_in(db: State, user: User, id: Str, cage: Cage, today: Date) {
  others = access.own_cages(db, user).filter(other => other.id != id)
  if others.first_where(other => other.cage.clashes_with(cage)) is some(other) {
    fail calls.invalid(
      "You already have an order for {other.cage.order.name} in some of those weeks."
    )
  }

  if others.count(other => not other.cage.is_over(today)) >= max_running_orders {
    fail calls.invalid("You have {max_running_orders} orders running, which is the most allowed.")
  }
}
