// The lines of a boat's loading list.
import time { Date }
import ../share/delivery { Delivery, Status }
import ../share/totals { Total }
import ../share/weeks { Week }
import ./access { Found }
import ./account
import ./beaches
import ./cargo
import ./loading
import ./names
import ./state { State }

// One cage's sacks for one boat. Staff send it back to mark it, and are stopped if it has changed.
pub data Consignment { cage_id: Text, week: Week, status: Status, sacks: List<Total> }

// A line `is_held_up` if it can't be marked until the cage's previous boat has been. `beach` is
// spelled as most of the boat's lines spell it, and `beach_key` is the same for any spelling.
pub data Line {
  consignment: Consignment,
  delivery: Delivery,
  farmer: Text,
  cage: Text,
  beach: Text,
  beach_key: Text,
  may_load: Bool,
  may_miss: Bool,
  may_undo: Bool,
  is_held_up: Bool,
}

pub fn line(db: State, found: Found, plan: [Delivery], at: Size, today: Date) -> Line {
  claim result.delivery == plan[at] and result.consignment == consignment(found.id, plan[at])
  claim result.beach == found.cage.order.beach and is_spelled_as_key(result)

  Line {
    consignment: consignment(found.id, plan[at]),
    delivery: plan[at],
    farmer: account.name_of(db, found.farmer_id),
    cage: found.cage.order.name,
    beach: found.cage.order.beach,
    beach_key: names.as_read(found.cage.order.beach),
    may_load: loading.mark_refusal(plan, at, :loaded, today) is none,
    may_miss: loading.mark_refusal(plan, at, :missed, today) is none,
    may_undo: loading.undo_refusal(found.cage, plan[at].week, today) is none,
    is_held_up: plan[at].week == weeks.next_boat(today) and plan[..at].any(it => it.is_late(today)),
  }
}

pub fn consignment(cage_id: Str, delivery: Delivery) -> Consignment {
  sacks = totals.by_pellet([delivery])
  Consignment { cage_id, week: delivery.week, status: delivery.status, sacks }
}

pub fn with_beaches_respelled(lines: [Line]) -> List<Line> {
  proved require every it in lines { is_spelled_as_key(it) }

  spec typed = lines.map(it => it.beach)
  claim has_one_spelling_each(result) and every it in result { is_spelled_as_key(it) }
  claim result.size == lines.size and every i, it in result {
    identical(it, Line { ..lines[i], beach: it.beach })
      and beaches.is_spelling_of(names.as_read(lines[i].beach), it.beach, typed)
  }

  spellings = beaches.respelled(lines.map(it => it.beach))
  List.filled_by(lines.size, at => Line { ..lines[at], beach: spellings[at] })
}

// ## What the claims mean

// Every cage that has sacks on the boat is listed, none is listed twice, and each line is right.
pub spec fn is_loading_list(lines: [Line], db: State, this_week: Week, week: Week) -> Bool {
  (every id: Text { is_listed_if_due(lines, db, id, this_week, week) })
    and lines.all_distinct(it => it.consignment.cage_id)
    and every it in lines { is_due(it, db, this_week, week) }
}

pub spec fn is_listed_if_due(
  lines: [Line],
  db: State,
  id: Str,
  this_week: Week,
  week: Week,
) -> Bool {
  delivery = cargo.due(db, id, this_week, week) else return true
  (every portion in delivery.portions { portion.sacks == 0 })
    or any it in lines { it.consignment.cage_id == id }
}

// The line shows the cage's own week, and the sacks that the staff are told to load are that
// week's.
pub spec fn is_due(it: Line, db: State, this_week: Week, week: Week) -> Bool {
  cargo.due(db, it.consignment.cage_id, this_week, week) == it.delivery
    and it.consignment.week == week
    and it.consignment.status == it.delivery.status
    and it.consignment.sacks == totals.by_pellet([it.delivery])
}

pub spec fn has_own_beach(it: Line, db: State) -> Bool {
  db.cage(it.consignment.cage_id) is some(cage)
    and it.beach_key == names.as_read(cage.order.beach)
    and is_spelled_as_key(it)
}

spec fn is_spelled_as_key(it: Line) -> Bool { it.beach_key == names.as_read(it.beach) }

// No beach is split in two, and no two are shown as one.
pub spec fn has_one_spelling_each(lines: [Line]) -> Bool {
  every a in lines {
    every b in lines { (a.beach == b.beach) == (a.beach_key == b.beach_key) }
  }
}

// ## Lemmas

// The page adds up a boat's lines like this, and so gets what `depot.forecast` gives for that week.
pub proof fn list_adds_up(lines: [Line], db: State, this_week: Week, week: Week) {
  require is_loading_list(lines, db, this_week, week)

  spec deliveries = lines.map(it => it.delivery)

  require totals.by_pellet(deliveries) returns _

  claim cargo.are_totals_due(totals.by_pellet(deliveries), db, this_week, week)

  lines_add_up(lines, db, this_week, week)
  cargo.whole_cargo_gives_totals(deliveries, db, this_week, week)
}

pub proof fn lines_add_up(lines: [Line], db: State, this_week: Week, week: Week) {
  require is_loading_list(lines, db, this_week, week)

  spec deliveries = lines.map(it => it.delivery)

  claim cargo.is_whole_cargo(deliveries, db, this_week, week)

  spec ids = lines.map(it => it.consignment.cage_id)
  prove every figure: cargo.Figure {
    deliveries.sum(it => cargo.figure_of(it, figure))
      == cargo.total_due(db, this_week, week, figure)
  } by {
    cargo.others_add_nothing(ids, db, this_week, week, figure)
  }
}
