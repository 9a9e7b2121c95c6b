// The lines of a boat's loading list.
import format { Flat }
import time { Date }
import server/backend { Staff }
import ../share/delivery { Delivery, Status }
import ../share/totals { Total }
import ../share/weeks { Week }
import ./access { Found }
import ./account
import ./beaches { ListedBeach }
import ./cargo
import ./loading
import ./names
import ./state { State }

// One cage's sacks for one boat. Staff send it back to mark it, and are stopped if it has changed.
pub data Consignment { cage_id: Text, week: Week, status: Status, sacks: List<Total> }

pub fn Consignment.new(cage_id: Str, delivery: Delivery) -> Consignment {
  sacks = totals.by_pellet([delivery])
  Consignment { cage_id, week: delivery.week, status: delivery.status, sacks }
}

// A line `is_held_up` if it can't be marked until the cage's previous boat has been.
pub data Line {
  consignment: Consignment,
  delivery: Delivery,
  farmer: Text,
  cage: Text,
  beach: Flat<ListedBeach>,
  may_load: Bool,
  may_miss: Bool,
  may_undo: Bool,
  is_held_up: Bool,
}

// `lines` leaves out the cages whose leftovers are enough, and `with_enough` counts them.
// `late_before` counts the cages that are still unmarked on the boat before this one.
pub data Listing { lines: List<Line>, with_enough: Int, late_before: Int }

pub fn list(db: State, staff: Staff, today: Date, week: Week) -> Listing {
  claim succeeds and is_loading_list(result.lines, db, weeks.week_of(today), week)
  claim succeeds and has_right_beaches(result.lines, db)

  var entries = List<Entry>(), with_enough = 0, late_before = 0
  cages = access.cages_fed_from(db, staff, week - 1)
  for done, found in cages {
    invariant every it in entries {
      is_due(it.consignment, it.delivery, db, weeks.week_of(today), week)
        and db.cage(it.consignment.cage_id)?.order.beach == it.typed_beach
    }

    invariant entries.all_distinct(it => it.consignment.cage_id)
    invariant every it in entries {
      any i in 0..done { cages[i].id == it.consignment.cage_id }
    }

    invariant every i in 0..done {
      not has_sacks_due(db, cages[i].id, weeks.week_of(today), week)
        or any it in entries { it.consignment.cage_id == cages[i].id }
    }

    if found.cage.first_week > week { continue }
    plan = found.cage.plan(db.feed, weeks.week_of(today))
    is_late = plan.any(it => it.week == week - 1 and it.is_late(today))
    if is_late and not db.on_hold.has(found.farmer_id) { late_before += 1 }
    at = found.cage.place_of(week) else continue
    if access.is_held_back(db, found, plan[at]) { continue }
    if plan[at].needs_sacks() {
      entries.push(Entry(db, found, plan, at, today))
    } else {
      with_enough += 1
    }
  }

  Listing { lines: lines_from(entries), with_enough, late_before }
}

// What's known of a line from its own cage. Its beach's spelling depends on all the others.
data Entry {
  consignment: Consignment,
  delivery: Delivery,
  farmer: Text,
  cage: Text,
  typed_beach: Text,
  may_load: Bool,
  may_miss: Bool,
  may_undo: Bool,
  is_held_up: Bool,
}

fn Entry.new(db: State, found: Found, plan: [Delivery], at: Size, today: Date) -> Entry {
  claim result.delivery == plan[at] and result.consignment == Consignment(found.id, plan[at])
  claim result.typed_beach == found.cage.order.beach

  Entry {
    consignment: Consignment(found.id, plan[at]),
    delivery: plan[at],
    farmer: account.name_of(db, found.farmer_id),
    cage: found.cage.order.name,
    typed_beach: found.cage.order.beach,
    may_load: loading.mark_refusal(plan, at, :loaded, today) is none,
    may_miss: loading.mark_refusal(plan, at, :missed, today) is none,
    may_undo: loading.undo_refusal(found.cage, plan[at].week, today) is none,
    is_held_up: plan[at].week == weeks.next_boat(today) and plan[..at].any(it => it.is_late(today)),
  }
}

fn lines_from(entries: [Entry]) -> List<Line> {
  spec typed = entries.map(it => it.typed_beach)
  claim has_one_spelling_each(result) and every it in result { is_spelled_as_key(it.beach.value) }
  claim result.size == entries.size and every i, it in result {
    identical(it.consignment, entries[i].consignment)
      and identical(it.delivery, entries[i].delivery)
      and it.beach.value.key == names.as_read(entries[i].typed_beach)
      and beaches.is_spelling_of(it.beach.value.key, it.beach.value.spelling, typed)
  }

  as_listed = beaches.as_listed(entries.map(it => it.typed_beach))
  List.filled_by(entries.size, at => entries[at].line(as_listed[at]))
}

fn Entry.line(self, beach: ListedBeach) -> Line {
  claim identical(result.beach.value, beach)
  claim identical(result.consignment, @consignment) and identical(result.delivery, @delivery)
  claim result.farmer == @farmer and result.cage == @cage and result.is_held_up == @is_held_up
  claim (result.may_load, result.may_miss, result.may_undo) == (@may_load, @may_miss, @may_undo)

  Line {
    consignment: @consignment,
    delivery: @delivery,
    farmer: @farmer,
    cage: @cage,
    beach: Flat(beach),
    may_load: @may_load,
    may_miss: @may_miss,
    may_undo: @may_undo,
    is_held_up: @is_held_up,
  }
}

// ## What the claims mean

// Every cage that has sacks on the boat is listed, none is listed twice, and each line is right.
pub spec fn is_loading_list(lines: [Line], db: State, this_week: Week, week: Week) -> Bool {
  (every id: Text {
    not has_sacks_due(db, id, this_week, week) or any it in lines { it.consignment.cage_id == id }
  })
    and lines.all_distinct(it => it.consignment.cage_id)
    and every it in lines { is_due(it.consignment, it.delivery, db, this_week, week) }
}

spec fn has_sacks_due(db: State, id: Str, this_week: Week, week: Week) -> Bool {
  delivery = cargo.due(db, id, this_week, week) else return false
  any portion in delivery.portions { portion.sacks > 0 }
}

// The line shows the cage's own week, and the sacks that the staff are told to load are that
// week's.
spec fn is_due(
  consignment: Consignment,
  delivery: Delivery,
  db: State,
  this_week: Week,
  week: Week,
) -> Bool {
  cargo.due(db, consignment.cage_id, this_week, week) == delivery
    and consignment.week == week
    and consignment.status == delivery.status
    and consignment.sacks == totals.by_pellet([delivery])
}

// Each line shows its cage's present beach, and each beach has one spelling.
pub spec fn has_right_beaches(lines: [Line], db: State) -> Bool {
  has_one_spelling_each(lines) and every it in lines {
    db.cage(it.consignment.cage_id) is some(cage)
      and it.beach.value.key == names.as_read(cage.order.beach)
      and is_spelled_as_key(it.beach.value)
  }
}

spec fn is_spelled_as_key(beach: ListedBeach) -> Bool { beach.key == names.as_read(beach.spelling) }

// No beach is split in two, and no two are shown as one.
spec fn has_one_spelling_each(lines: [Line]) -> Bool {
  every a in lines {
    every b in lines {
      (a.beach.value.spelling == b.beach.value.spelling) == (a.beach.value.key == b.beach.value.key)
    }
  }
}

// ## Lemmas

// The page adds up a boat's lines like this, and so gets what `depot.forecast` gives for that week.
pub proof fn list_adds_up(lines: [Line], db: State, this_week: Week, week: Week) {
  require is_loading_list(lines, db, this_week, week)

  spec deliveries = lines.map(it => it.delivery)

  require totals.by_pellet(deliveries) returns _

  claim cargo.are_totals_due(totals.by_pellet(deliveries), db, this_week, week)

  lines_add_up(lines, db, this_week, week)
  cargo.whole_cargo_gives_totals(deliveries, db, this_week, week)
}

pub proof fn lines_add_up(lines: [Line], db: State, this_week: Week, week: Week) {
  require is_loading_list(lines, db, this_week, week)

  spec deliveries = lines.map(it => it.delivery)

  claim cargo.is_whole_cargo(deliveries, db, this_week, week)

  spec ids = lines.map(it => it.consignment.cage_id)
  prove every figure: cargo.Figure {
    deliveries.sum(it => cargo.figure_of(it, figure))
      == cargo.total_due(db, this_week, week, figure)
  } by {
    cargo.others_add_nothing(ids, db, this_week, week, figure)
  }
}
