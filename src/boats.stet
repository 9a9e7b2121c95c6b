// What each Monday's boat carries, for the depot's staff.
import calls { Seen }
import time { Date }
import server/backend { Now, Staff }
import ../share/delivery { Mark }
import ../share/feed_table { FeedTable }
import ../share/totals
import ../share/weeks { Week }
import ./access { Found }
import ./account
import ./beach_totals { BeachTotal }
import ./boat_lines { Consignment, Line }
import ./cage { Cage }
import ./cargo
import ./loading
import ./state { State }

part marking

// `lines` leaves out the cages whose leftovers are enough, and `with_enough` counts them.
// `late_before` counts the cages that are still unmarked on the boat before this one.
pub data Boat {
  week: Week,
  today: Date,
  lines: List<Line> = [],
  by_beach: List<BeachTotal> = [],
  with_enough: Int = 0,
  late_before: Int = 0,
}

// The boat for the week that `day` is in, or else the next to go.
export query boat(staff: Staff, db: State, now: Now, day: Date?) -> Boat {
  claim succeeds == (2000 <= (day else weeks.today(now)).year < 3000)
  claim if succeeds {
    result.today == weeks.today(now)
      and result.week
        == if day is some(asked) { weeks.week_of(asked) } else { weeks.next_boat(result.today) }
  }

  claim if succeeds {
    boat_lines.is_loading_list(result.lines, db, weeks.week_of(result.today), result.week)
  }

  claim if succeeds {
    every it in result.lines { boat_lines.has_own_beach(it, db) }
  }

  claim if succeeds { boat_lines.has_one_spelling_each(result.lines) }
  claim if succeeds { beach_totals.are_beach_totals(result.by_beach, result.lines) }

  // No sack is left out of the beaches, or counted under two.
  claim if succeeds {
    every figure: cargo.Figure {
      result.by_beach.sum(it => cargo.figure_in(it.sacks, figure))
        == cargo.total_due(db, weeks.week_of(result.today), result.week, figure)
    }
  }

  today = weeks.today(now)
  week = day.map(weeks.week_of) else weeks.next_boat(today)
  if not (2000 <= (day else today).year < 3000) { fail calls.not_found("There's no such boat.") }

  var result = Boat { week, today }
  cages = access.cages_fed_from(db, staff, week - 1)
  for done, found in cages {
    invariant result.week == week and result.today == today
    invariant every it in result.lines { boat_lines.is_due(it, db, weeks.week_of(today), week) }
    invariant every it in result.lines { boat_lines.has_own_beach(it, db) }
    invariant result.lines.all_distinct(it => it.consignment.cage_id)
    invariant every it in result.lines {
      any i in 0..done { cages[i].id == it.consignment.cage_id }
    }

    invariant every i in 0..done {
      boat_lines.is_listed_if_due(result.lines, db, cages[i].id, weeks.week_of(today), week)
    }

    if found.cage.first_week > week { continue }
    plan = found.cage.plan(db.feed, weeks.week_of(today))
    is_late = plan.any(it => it.week == week - 1 and it.is_late(today))
    if is_late and not db.on_hold.has(found.farmer_id) { result.late_before += 1 }
    at = found.cage.place_of(week) else continue
    if access.is_held_back(db, found, plan[at]) { continue }
    if plan[at].needs_sacks() {
      result.lines.push(boat_lines.line(db, found, plan, at, today))
    } else {
      result.with_enough += 1
    }
  }

  result.lines = boat_lines.with_beaches_respelled(result.lines)
  result.by_beach = beach_totals.by_beach(result.lines)
  proof boat_lines.lines_add_up(result.lines, db, weeks.week_of(today), week)
  result
}
