// A farmer's reports of how many fish a cage has.
import calls { Seen }
import time { Date }
import server/backend { Now, User }
import ../share/order { SomeFish }
import ../share/weeks
import ./access
import ./cage { Cage, Report }
import ./shoal
import ./state { State }

pub type FishCount = shoal.FishCount

// A loss is taken off whatever the count is by then, so two that cross are both counted.
export mutation report_loss(user: User, edit db: State, now: Now, id: Text, lost: SomeFish) {
  spec day = weeks.today(now)
  claim succeeds == (open_to_reports(old db, user, id, day) is some(was) and lost <= was.fish)
  claim if succeeds {
    (old db).cage(id) is some(was) and has_saved(db, old db, id, Report {
      on: day,
      kind: :loss,
      was: was.fish,
      fish: was.fish - lost,
    })
  }

  cage = access.cage_to_change(db, user, id)
  if lost > cage.fish {
    fail calls.invalid("The cage has only {cage.fish.with_commas()} fish.", field: "lost")
  }

  report = Report { on: weeks.today(now), kind: :loss, was: cage.fish, fish: cage.fish - lost }
  db.put_cage(id, user.id, cage.with_report(report, db.feed))
}

// `seen` is the count that the farmer meant to replace, so a recount can't wipe out a later loss.
export mutation recount(
  user: User,
  edit db: State,
  now: Now,
  id: Text,
  seen: Seen<Int>,
  fish: FishCount,
) {
  spec day = weeks.today(now)
  claim succeeds
    == (open_to_reports(old db, user, id, day) is some(was)
      and seen.value == was.fish
      and fish <= was.order.fish)
  claim if succeeds {
    has_saved(db, old db, id, Report { on: day, kind: :recount, was: seen.value, fish })
  }

  cage = access.cage_to_change(db, user, id)
  seen.check_unchanged(
    cage.fish,
    message: "The count has changed since you saw it. Check it, and try again.",
  )
  if fish > cage.order.fish {
    fail calls.invalid(
      "That's more than the {cage.order.fish.with_commas()} fish that you ordered for.",
      field: "fish",
    )
  }

  report = Report { on: weeks.today(now), kind: :recount, was: cage.fish, fish }
  db.put_cage(id, user.id, cage.with_report(report, db.feed))
}

// ## What the claims mean

// The cage, if it's this user's and can take a report today.
spec fn open_to_reports(db: State, user: User, id: Str, today: Date) -> Cage? {
  cage = try db.cage(id)
  if db.is_farmer_of(user.id, id) and cage.takes_reports(today) { cage } else { none }
}

spec fn has_saved(db: State, before: State, id: Str, report: Report) -> Bool {
  before.cage(id) is some(was)
    and was.with_report(report, before.feed) returns reported
    and db.has_replaced(before, id, reported)
}
