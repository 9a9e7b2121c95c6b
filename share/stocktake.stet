// What a farmer says is really there, on one morning, before that day's boat and feeding.
import json { Json }
import time { Date }
import ./delivery { Delivery }
import ./feed_table { Pellet }
import ./weeks

pub type FoundKg = Decimal(1) where 0.0 <= it <= 100_000.0, "Enter from 0 to 100,000 kg, in tenths."

// A line of the form. A blank leaves that size alone.
pub data Entry { pellet: Pellet, kg: FoundKg? }

pub data Finding { key pellet: Pellet, expected_mg: Size, found_mg: Size }

// `on` is the depot's date, and `at` tells whether it came before or after a mark.
pub data Stocktake { on: Date, at: Moment, findings: List<Finding> }

// Whoever may see a cage may see its stocktakes.
pub Finding is Json
pub Stocktake is Json

pub fn Stocktake.finding(self, pellet: Pellet) -> Finding? {
  @findings.first_where(it => it.pellet == pellet)
}

// The day of the latest stocktake that can make `later` carry over something other than what
// `earlier` shows as left. They're two weeks with this size, and have no other between them.
pub fn reason_to_differ(
  stocktakes: [Stocktake],
  pellet: Pellet,
  earlier: Delivery,
  later: Delivery,
) -> Date? {
  at = try stocktakes.find_last_where(it => {
    if not it.is_planned_into(later) or it.is_planned_into(earlier) { return false }
    finding = it.finding(pellet) else return false

    // Finding what was expected still settles what an unmarked boat brought.
    finding.found_mg != finding.expected_mg
      or (weeks.week_of(it.on) == earlier.week
        and earlier.needs_sacks()
        and not it.follows_mark(earlier))
  })

  stocktakes[at].on
}

fn Stocktake.is_planned_into(self, delivery: Delivery) -> Bool {
  if delivery.fixed_at is some(fixed_at) and fixed_at < @at { return false }
  weeks.next_boat(@on) <= delivery.week and not @follows_mark(delivery)
}

fn Stocktake.follows_mark(self, delivery: Delivery) -> Bool {
  delivery.status is :loaded(mark) | :missed(mark) and mark.at < @at
}
