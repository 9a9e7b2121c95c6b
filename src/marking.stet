// The calls that mark a cage's week, or undo that. loading.stet decides whether they may.
part of boats

pub type Outcome = loading.Outcome

export mutation mark(
  staff: Staff,
  edit db: State,
  now: Now,
  seen: Seen<Consignment>,
  outcome: Outcome,
) {
  spec id = seen.value.cage_id
  spec day = weeks.today(now)
  claim succeeds
    == ((old db).cage(id) is some(was)
      and not (old db).is_on_hold(id)
      and loading.may_mark(was, old db.feed, day, seen.value.week, outcome)
      and is_as_seen(was, old db.feed, day, seen.value))

  claim if succeeds {
    spec signature = Mark { by: account.name_of(old db, staff.id), at: now }
    (old db).cage(id) is some(was)
      and db.has_replaced(
        old db,
        id,
        loading.mark(was, old db.feed, day, seen.value.week, outcome, signature),
      )
  }

  found = access.cage_for_depot(db, staff, seen.value.cage_id)
  if db.on_hold.has(found.farmer_id) {
    fail calls.invalid("That farmer's account is disabled, so their orders are on hold.")
  }

  today = weeks.today(now)
  signed = Mark { by: account.name_of(db, staff.id), at: now }
  cage = loading.mark(found.cage, db.feed, today, seen.value.week, outcome, signed)
  check_as_seen(db, found, seen, today)
  db.put_cage(found.id, found.farmer_id, cage)
}

export mutation undo(staff: Staff, edit db: State, now: Now, seen: Seen<Consignment>) {
  spec id = seen.value.cage_id
  spec day = weeks.today(now)
  claim succeeds
    == ((old db).cage(id) is some(was)
      and loading.may_undo(was, seen.value.week, day)
      and is_as_seen(was, old db.feed, day, seen.value))
  claim if succeeds {
    (old db).cage(id) is some(was)
      and db.has_replaced(old db, id, loading.undo(was, old db.feed, seen.value.week, day))
  }

  found = access.cage_for_depot(db, staff, seen.value.cage_id)
  today = weeks.today(now)
  cage = loading.undo(found.cage, db.feed, seen.value.week, today)
  check_as_seen(db, found, seen, today)
  db.put_cage(found.id, found.farmer_id, cage)
}

fn check_as_seen(db: State, found: Found, seen: Seen<Consignment>, today: Date) {
  at = found.cage.place_of(seen.value.week) else panic("the week has just been found")
  seen.check_unchanged(
    Consignment(found.id, found.cage.plan(db.feed, weeks.week_of(today))[at]),
    message: "That cage's sacks have changed since you saw them. Check them, and try again.",
  )
}

// ## What the claims mean

spec fn is_as_seen(cage: Cage, feed: FeedTable, today: Date, seen: Consignment) -> Bool {
  delivery =
    cage.plan(feed, weeks.week_of(today)).get(seen.week - cage.first_week) else return false
  seen.status == delivery.status and seen.sacks == totals.by_pellet([delivery])
}
