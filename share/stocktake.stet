// What a farmer says is really there, on one morning, before that day's boat and feeding.
import json { Json }
import time { Date }
import ./feed_table { Pellet }

pub type FoundKg = Decimal(1) where 0.0 <= it <= 100_000.0, "Enter from 0 to 100,000 kg, in tenths."

// A line of the form. A blank leaves that size alone.
pub data Entry { pellet: Pellet, kg: FoundKg? }

pub data Finding { key pellet: Pellet, expected_mg: Size, found_mg: Size }

// `on` is the depot's date, and `at` tells whether it came before or after a mark.
pub data Stocktake { on: Date, at: Moment, findings: List<Finding> }

// Whoever may see a cage may see its stocktakes.
pub Finding is Json
pub Stocktake is Json

pub fn Stocktake.finding(self, pellet: Pellet) -> Finding? {
  @findings.first_where(it => it.pellet == pellet)
}
