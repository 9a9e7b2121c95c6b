// What each Monday's boat carries, for the depot's staff.
import calls { Seen }
import time { Date }
import server/backend { Now, Staff }
import ../share/delivery { Delivery, Mark, Status }
import ../share/feed_table { FeedTable }
import ../share/totals { Total }
import ../share/weeks { Week }
import ./access { Found }
import ./account
import ./beaches
import ./cage { Cage }
import ./cargo
import ./loading
import ./names
import ./state { State }

pub type Outcome = loading.Outcome

// One cage's sacks for one boat. Staff send it back to mark it, and are stopped if it has changed.
pub data Consignment { cage_id: Text, week: Week, status: Status, sacks: List<Total> }

// A line `is_held_up` if it can't be marked until the cage's previous boat has been. `beach` is
// spelled as most of the boat's lines spell it, and `beach_key` is the same for any spelling.
pub data Line {
  consignment: Consignment,
  delivery: Delivery,
  farmer: Text,
  cage: Text,
  beach: Text,
  beach_key: Text,
  may_load: Bool,
  may_miss: Bool,
  may_undo: Bool,
  is_held_up: Bool,
}

// `beach` is spelled as on the boat's lines, and is empty for the cages that have none.
pub data BeachTotal { beach: Text, sacks: List<Total> }

// `lines` leaves out the cages whose leftovers are enough, and `with_enough` counts them.
// `late_before` counts the cages that are still unmarked on the boat before this one.
pub data Boat {
  week: Week,
  today: Date,
  lines: List<Line> = [],
  by_beach: List<BeachTotal> = [],
  with_enough: Int = 0,
  late_before: Int = 0,
}

// The boat for the week that `day` is in, or else the next to go.
export query boat(staff: Staff, db: State, now: Now, day: Date?) -> Boat {
  claim succeeds == (2000 <= (day else weeks.today(now)).year < 3000)
  claim if succeeds {
    result.today == weeks.today(now)
      and result.week
        == if day is some(asked) { weeks.week_of(asked) } else { weeks.next_boat(result.today) }
  }

  claim if succeeds {
    is_loading_list(result.lines, db, weeks.week_of(result.today), result.week)
  }

  claim if succeeds {
    every it in result.lines { has_own_beach(it, db) }
  }

  claim if succeeds { has_one_spelling_each(result.lines) }
  claim if succeeds { are_beach_totals(result.by_beach, result.lines) }

  // No sack is left out of the beaches, or counted under two.
  claim if succeeds {
    every figure: cargo.Figure {
      result.by_beach.sum(it => cargo.figure_in(it.sacks, figure))
        == cargo.total_due(db, weeks.week_of(result.today), result.week, figure)
    }
  }

  today = weeks.today(now)
  week = day.map(weeks.week_of) else weeks.next_boat(today)
  if not (2000 <= (day else today).year < 3000) { fail calls.not_found("There's no such boat.") }

  var result = Boat { week, today }
  cages = access.cages_fed_from(db, staff, week - 1)
  for done, found in cages {
    invariant result.week == week and result.today == today
    invariant every it in result.lines { is_due(it, db, weeks.week_of(today), week) }
    invariant every it in result.lines { has_own_beach(it, db) }
    invariant result.lines.all_distinct(it => it.consignment.cage_id)
    invariant every it in result.lines {
      any i in 0..done { cages[i].id == it.consignment.cage_id }
    }

    invariant every i in 0..done {
      is_listed_if_due(result.lines, db, cages[i].id, weeks.week_of(today), week)
    }

    if found.cage.first_week > week { continue }
    plan = found.cage.plan(db.feed, weeks.week_of(today))
    is_late = plan.any(it => it.week == week - 1 and it.is_late(today))
    if is_late and not db.on_hold.has(found.farmer_id) { result.late_before += 1 }
    at = found.cage.place_of(week) else continue
    if access.is_held_back(db, found, plan[at]) { continue }
    if plan[at].needs_sacks() {
      result.lines.push(line(db, found, plan, at, today))
    } else {
      result.with_enough += 1
    }
  }

  result.lines = with_beaches_respelled(result.lines)
  result.by_beach = by_beach(result.lines)
  proof lines_add_up(result.lines, db, weeks.week_of(today), week)
  result
}

fn with_beaches_respelled(lines: [Line]) -> List<Line> {
  proved require every it in lines { is_spelled_as_key(it) }

  spec typed = lines.map(it => it.beach)
  claim has_one_spelling_each(result) and every it in result { is_spelled_as_key(it) }
  claim result.size == lines.size and every i, it in result {
    identical(it, Line { ..lines[i], beach: it.beach })
      and beaches.is_spelling_of(names.as_read(lines[i].beach), it.beach, typed)
  }

  spellings = beaches.respelled(lines.map(it => it.beach))
  List.filled_by(lines.size, at => Line { ..lines[at], beach: spellings[at] })
}

// A beach that has no sacks is left out.
fn by_beach(lines: [Line]) -> List<BeachTotal> {
  claim are_beach_totals(result, lines)
  claim every figure: cargo.Figure {
    result.sum(it => cargo.figure_in(it.sacks, figure))
      == lines.sum(it => cargo.figure_of(it.delivery, figure))
  }

  groups = lines.group_by(it => it.beach)
  in_order = beaches.in_order(groups.keys())
  all = in_order.map(beach => total_at(beach, groups[beach]))
  prove every total in all { is_total_of(total, lines) }
  prove every figure: cargo.Figure {
    all.sum(it => cargo.figure_in(it.sacks, figure))
      == lines.sum(it => cargo.figure_of(it.delivery, figure))
  } by {
    sum_by_groups(lines, it => it.beach, groups, it => cargo.figure_of(it.delivery, figure))
    permutation_sum(
      in_order,
      groups.keys(),
      beach => groups[beach].sum(it => cargo.figure_of(it.delivery, figure)),
    )
  }

  all.filter(it => not it.sacks.is_empty())
}

fn total_at(beach: Str, lines: [Line]) -> BeachTotal {
  claim result.beach == beach
  claim every figure: cargo.Figure {
    cargo.figure_in(result.sacks, figure) == lines.sum(it => cargo.figure_of(it.delivery, figure))
  }

  deliveries = lines.map(it => it.delivery)
  sacks = totals.by_pellet(deliveries)
  prove every figure: cargo.Figure {
    cargo.figure_in(sacks, figure) == deliveries.sum(it => cargo.figure_of(it, figure))
  } by {
    cargo.totals_have_the_figure(deliveries, figure)
  }

  BeachTotal { beach, sacks }
}

fn line(db: State, found: Found, plan: [Delivery], at: Size, today: Date) -> Line {
  claim result.delivery == plan[at] and result.consignment == consignment(found.id, plan[at])
  claim result.beach == found.cage.order.beach and is_spelled_as_key(result)

  Line {
    consignment: consignment(found.id, plan[at]),
    delivery: plan[at],
    farmer: account.name_of(db, found.farmer_id),
    cage: found.cage.order.name,
    beach: found.cage.order.beach,
    beach_key: names.as_read(found.cage.order.beach),
    may_load: loading.mark_refusal(plan, at, :loaded, today) is none,
    may_miss: loading.mark_refusal(plan, at, :missed, today) is none,
    may_undo: loading.undo_refusal(found.cage, plan[at].week, today) is none,
    is_held_up: plan[at].week == weeks.next_boat(today) and plan[..at].any(it => it.is_late(today)),
  }
}

fn consignment(cage_id: Str, delivery: Delivery) -> Consignment {
  sacks = totals.by_pellet([delivery])
  Consignment { cage_id, week: delivery.week, status: delivery.status, sacks }
}

export mutation mark(
  staff: Staff,
  edit db: State,
  now: Now,
  seen: Seen<Consignment>,
  outcome: Outcome,
) {
  spec id = seen.value.cage_id
  spec day = weeks.today(now)
  claim succeeds
    == ((old db).cage(id) is some(was)
      and not (old db).is_on_hold(id)
      and loading.may_mark(was, old db.feed, day, seen.value.week, outcome)
      and is_as_seen(was, old db.feed, day, seen.value))

  claim if succeeds {
    spec signature = Mark { by: account.name_of(old db, staff.id), at: now }
    (old db).cage(id) is some(was)
      and db.has_replaced(
        old db,
        id,
        loading.mark(was, old db.feed, day, seen.value.week, outcome, signature),
      )
  }

  found = access.cage_for_depot(db, staff, seen.value.cage_id)
  if db.on_hold.has(found.farmer_id) {
    fail calls.invalid("That farmer's account is disabled, so their orders are on hold.")
  }

  today = weeks.today(now)
  signed = Mark { by: account.name_of(db, staff.id), at: now }
  cage = loading.mark(found.cage, db.feed, today, seen.value.week, outcome, signed)
  check_as_seen(db, found, seen, today)
  db.put_cage(found.id, found.farmer_id, cage)
}

export mutation undo(staff: Staff, edit db: State, now: Now, seen: Seen<Consignment>) {
  spec id = seen.value.cage_id
  spec day = weeks.today(now)
  claim succeeds
    == ((old db).cage(id) is some(was)
      and loading.may_undo(was, seen.value.week, day)
      and is_as_seen(was, old db.feed, day, seen.value))
  claim if succeeds {
    (old db).cage(id) is some(was)
      and db.has_replaced(old db, id, loading.undo(was, old db.feed, seen.value.week, day))
  }

  found = access.cage_for_depot(db, staff, seen.value.cage_id)
  today = weeks.today(now)
  cage = loading.undo(found.cage, db.feed, seen.value.week, today)
  check_as_seen(db, found, seen, today)
  db.put_cage(found.id, found.farmer_id, cage)
}

fn check_as_seen(db: State, found: Found, seen: Seen<Consignment>, today: Date) {
  at = found.cage.place_of(seen.value.week) else panic("the week has just been found")
  seen.check_unchanged(
    consignment(found.id, found.cage.plan(db.feed, weeks.week_of(today))[at]),
    message: "That cage's sacks have changed since you saw them. Check them, and try again.",
  )
}

// ## What the claims mean

// Every cage that has sacks on the boat is listed, none is listed twice, and each line is right.
pub spec fn is_loading_list(lines: [Line], db: State, this_week: Week, week: Week) -> Bool {
  (every id: Text { is_listed_if_due(lines, db, id, this_week, week) })
    and lines.all_distinct(it => it.consignment.cage_id)
    and every it in lines { is_due(it, db, this_week, week) }
}

spec fn is_listed_if_due(lines: [Line], db: State, id: Str, this_week: Week, week: Week) -> Bool {
  delivery = cargo.due(db, id, this_week, week) else return true
  (every portion in delivery.portions { portion.sacks == 0 })
    or any it in lines { it.consignment.cage_id == id }
}

// The line shows the cage's own week, and the sacks that the staff are told to load are that
// week's.
spec fn is_due(it: Line, db: State, this_week: Week, week: Week) -> Bool {
  cargo.due(db, it.consignment.cage_id, this_week, week) == it.delivery
    and it.consignment.week == week
    and it.consignment.status == it.delivery.status
    and it.consignment.sacks == totals.by_pellet([it.delivery])
}

spec fn has_own_beach(it: Line, db: State) -> Bool {
  db.cage(it.consignment.cage_id) is some(cage)
    and it.beach_key == names.as_read(cage.order.beach)
    and is_spelled_as_key(it)
}

spec fn is_spelled_as_key(it: Line) -> Bool { it.beach_key == names.as_read(it.beach) }

// No beach is split in two, and no two are shown as one.
spec fn has_one_spelling_each(lines: [Line]) -> Bool {
  every a in lines {
    every b in lines { (a.beach == b.beach) == (a.beach_key == b.beach_key) }
  }
}

// Each beach is there once, with the sacks of the lines that show it.
spec fn are_beach_totals(all: [BeachTotal], lines: [Line]) -> Bool {
  all.all_distinct(it => it.beach)
    and every total in all { not total.sacks.is_empty() and is_total_of(total, lines) }
}

spec fn is_total_of(total: BeachTotal, lines: [Line]) -> Bool {
  landed = lines.filter(it => it.beach == total.beach)
  every figure: cargo.Figure {
    cargo.figure_in(total.sacks, figure) == landed.sum(it => cargo.figure_of(it.delivery, figure))
  }
}

// The page adds up a boat's lines like this, and so gets what `depot.forecast` gives for that week.
pub proof fn list_adds_up(lines: [Line], db: State, this_week: Week, week: Week) {
  require is_loading_list(lines, db, this_week, week)

  spec deliveries = lines.map(it => it.delivery)

  require totals.by_pellet(deliveries) returns _

  claim cargo.are_totals_due(totals.by_pellet(deliveries), db, this_week, week)

  lines_add_up(lines, db, this_week, week)
  cargo.whole_cargo_gives_totals(deliveries, db, this_week, week)
}

proof fn lines_add_up(lines: [Line], db: State, this_week: Week, week: Week) {
  require is_loading_list(lines, db, this_week, week)

  spec deliveries = lines.map(it => it.delivery)

  claim cargo.is_whole_cargo(deliveries, db, this_week, week)

  spec ids = lines.map(it => it.consignment.cage_id)
  prove every figure: cargo.Figure {
    deliveries.sum(it => cargo.figure_of(it, figure))
      == cargo.total_due(db, this_week, week, figure)
  } by {
    cargo.others_add_nothing(ids, db, this_week, week, figure)
  }
}

spec fn is_as_seen(cage: Cage, feed: FeedTable, today: Date, seen: Consignment) -> Bool {
  delivery =
    cage.plan(feed, weeks.week_of(today)).get(seen.week - cage.first_week) else return false
  seen.status == delivery.status and seen.sacks == totals.by_pellet([delivery])
}
