// The depot's feed table, which everyone who is signed in may read, and staff may change.
import calls { Edit }
import time { Date }
import server/backend { Now, Staff, User }
import ../share/feed_table { FeedTable, SackKg, Stage }
import ../share/weeks
import ./access
import ./state { State }

export query current(_user: User, db: State) -> FeedTable { db.feed }

// A phone's own clock or time zone may be wrong.
export query today(_user: User, now: Now) -> Date { weeks.today(now) }

// The table as staff type it, with its rows in any order.
pub data TableForm { stages: List<Stage>, sack_kg: SackKg }

fn TableForm.new(feed: FeedTable) -> TableForm {
  TableForm { stages: feed.stages, sack_kg: feed.sack_kg }
}

export query to_edit(_staff: Staff, db: State) -> TableForm { TableForm(db.feed) }

// allow(mass-assignment): staff set all of a Stage.
export mutation save(staff: Staff, edit db: State, now: Now, change: Edit<TableForm>) -> TableForm {
  feed = checked(change.over(TableForm(db.feed)))

  take_snapshots(edit db, staff, weeks.today(now))
  db.feed = feed
  TableForm(db.feed)
}

// Each cage has been fed and sent by the old table, so that's saved before the table is replaced.
fn take_snapshots(edit db: State, staff: Staff, today: Date) {
  claim identical(db, State { ..old db, cages: db.cages })
  claim every id: Text {
    state.has_same_order_and_loads((old db).cages.row(id), db.cages.row(id))
  }

  claim every id: Text {
    if (old db).cage(id) is some(was) {
      was.with_snapshot(db.feed, today) returns _
        and db.cage(id) is some(cage)
        and identical(cage, was.with_snapshot(db.feed, today))
    }
  }

  claim db.has_snapshots(today)

  ids = db.cages.all().keys()
  for done, id in ids {
    invariant every any_id: Text {
      state.has_same_order_and_loads((old db).cages.row(any_id), db.cages.row(any_id))
    }

    invariant every i in 0..ids.size {
      (old db).cage(ids[i]) is some(was)
        and db.cage(ids[i]) is some(cage)
        and if i < done {
          was.with_snapshot(db.feed, today) returns _
            and identical(cage, was.with_snapshot(db.feed, today))
        } else {
          identical(cage, was)
        }
    }

    found = access.cage_for_depot(db, staff, id)
    cage = found.cage.with_snapshot(db.feed, today)
    if cage != found.cage { db.put_cage(id, found.farmer_id, cage) }
  }
}

fn checked(typed: TableForm) -> FeedTable {
  stages = typed.stages.sorted_by(stage => stage.until_week)
  if stages.is_empty() { fail calls.invalid("The table needs at least one row.") }
  if not feed_table.is_youngest_first(stages) {
    fail calls.invalid("Two rows end in the same week. Change one, or remove it.")
  }

  if Set.of(stages.map(stage => stage.id)).size < stages.size {
    fail calls.invalid("Two rows have the same id. Reload the page, and try again.")
  }

  FeedTable { stages, sack_kg: typed.sack_kg }
}
