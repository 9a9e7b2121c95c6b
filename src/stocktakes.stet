// A farmer's stocktakes of the feed that's really there.
import calls
import time { Date }
import server/backend { Now, User }
import ../share/stocktake { Entry, Stocktake }
import ../share/weeks
import ./access
import ./roles { Role }
import ./state { State }
import ./stocktaking

// `opened_on` is the depot's date when the form was opened, which is the morning that it asked
// about.
// allow(mass-assignment): an Entry has only what the farmer enters.
export mutation record(
  user: User,
  edit db: State,
  now: Now,
  id: Text,
  opened_on: Date,
  entries: List<Entry>,
) {
  spec day = weeks.today(now)
  claim succeeds
    == ((old db).is_farmer_of(user.id, id)
      and opened_on == day
      and (old db).cage(id) is some(was)
      and stocktaking.may_record(was, old db.feed, day, entries))
  claim if succeeds {
    (old db).cage(id) is some(was)
      and stocktaking.record(was, old db.feed, day, now, entries) returns saved
      and db.has_replaced(old db, id, saved)
  }

  cage = access.cage_to_change(db, user, id)
  today = weeks.today(now)
  counted = stocktaking.record(cage, db.feed, today, now, entries)
  if opened_on != today {
    fail calls.invalid(
      "This form was opened on another day. Close it, and start again with what's there this morning."
    )
  }

  db.put_cage(id, user.id, counted)
}

// Oldest first. They're apart from the CageView, which a farmer's first screen gets for every cage.
export query of_cage(user: User, db: State, id: Text) -> List<Stocktake> {
  claim succeeds
    == (db.is_farmer_of(user.id, id)
      or (db.cage(id) is not none and user.role >= Role.staff.rank()))
  claim if succeeds {
    db.cage(id) is some(cage) and result == cage.stocktakes.value
  }

  access.cage_to_read(db, user, id).cage.stocktakes.value
}
