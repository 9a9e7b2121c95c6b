// A farmer's reports of how many fish a cage has.
import calls { Seen }
import server/backend { Now, User }
import server/private_rows { Private }
import ../share/order { SomeFish }
import ../share/weeks
import ./access
import ./cage { Report }
import ./planner
import ./state { State }

pub type FishCount = planner.FishCount

// A loss is taken off whatever the count is by then, so two that cross are both counted.
export mutation report_loss(user: User, edit db: State, now: Now, id: Text, lost: SomeFish) {
  cage = access.cage_to_change(db, user, id)
  if lost > cage.fish {
    fail calls.invalid("The cage has only {cage.fish.with_commas()} fish.", field: "lost")
  }

  report = Report { on: weeks.today(now), kind: :loss, was: cage.fish, fish: cage.fish - lost }
  db.cages.put(id, Private(user.id, cage.with_report(report, db.feed)))
}

// `seen` is the count that the farmer meant to replace, so a recount can't wipe out a later loss.
export mutation recount(
  user: User,
  edit db: State,
  now: Now,
  id: Text,
  seen: Seen<Int>,
  fish: FishCount,
) {
  cage = access.cage_to_change(db, user, id)
  seen.check_unchanged(
    cage.fish,
    message: "The count has changed since you saw it. Check it, and try again.",
  )
  if fish > cage.order.fish {
    fail calls.invalid(
      "That's more than the {cage.order.fish.with_commas()} fish that you ordered for.",
      field: "fish",
    )
  }

  report = Report { on: weeks.today(now), kind: :recount, was: cage.fish, fish }
  db.cages.put(id, Private(user.id, cage.with_report(report, db.feed)))
}
