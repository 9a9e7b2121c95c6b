// What each Monday's boat carries, for the depot's staff.
import calls { Seen }
import time { Date }
import server/backend { Now, Staff }
import ../share/delivery { Mark }
import ../share/feed_table { FeedTable }
import ../share/totals
import ../share/weeks { Week }
import ./access { Found }
import ./account
import ./beach_totals { BeachTotal }
import ./boat_lines { Consignment, Line, Listing }
import ./cage { Cage }
import ./cargo
import ./loading
import ./state { State }

part marking

// The boat's `Listing`, with its sacks by beach.
pub data Boat {
  week: Week,
  today: Date,
  lines: List<Line> = [],
  by_beach: List<BeachTotal> = [],
  with_enough: Int = 0,
  late_before: Int = 0,
}

// The boat for the week that `day` is in, or else the next to go.
export query boat(staff: Staff, db: State, now: Now, day: Date?) -> Boat {
  claim succeeds == (2000 <= (day else weeks.today(now)).year < 3000)
  claim if succeeds {
    result.today == weeks.today(now)
      and result.week
        == if day is some(asked) { weeks.week_of(asked) } else { weeks.next_boat(result.today) }
  }

  claim if succeeds {
    boat_lines.is_loading_list(result.lines, db, weeks.week_of(result.today), result.week)
  }

  claim if succeeds { boat_lines.has_right_beaches(result.lines, db) }
  claim if succeeds { beach_totals.are_beach_totals(result.by_beach, result.lines) }

  // No sack is left out of the beaches, or counted under two.
  claim if succeeds {
    every figure: cargo.Figure {
      result.by_beach.sum(it => cargo.figure_in(it.sacks, figure))
        == cargo.total_due(db, weeks.week_of(result.today), result.week, figure)
    }
  }

  today = weeks.today(now)
  week = day.map(weeks.week_of) else weeks.next_boat(today)
  if not (2000 <= (day else today).year < 3000) { fail calls.not_found("There's no such boat.") }

  Listing { lines, with_enough, late_before } = take boat_lines.list(db, staff, today, week)
  proof boat_lines.lines_add_up(lines, db, weeks.week_of(today), week)
  by_beach = beach_totals.by_beach(lines)
  Boat { week, today, lines, by_beach, with_enough, late_before }
}
