// What a farmer should have on hand, and their stocktakes of what's really there.
import calls
import time { Date }
import ../share/delivery { Delivery, mg_per_kg }
import ../share/feed_table { FeedTable, Pellet }
import ../share/stocktake { Entry, Finding, Stocktake }
import ../share/weeks
import ./cage { Cage }
import ./planner { Stock }

const max_stocktakes = 2_000

// What should be there this morning, before today's boat and feeding, smallest size first. It has
// every size that's in the feed table, in the cage's plan or on hand.
pub fn expected(cage: Cage, plan: [Delivery], feed: FeedTable, today: Date) -> List<Stock> {
  shoal = cage.shoal()
  gone = plan.first_items(cage.boats_gone(today))
  age = time.days_between(cage.order.stocked_on, today)
  in_use = feed.stages.map(it => it.pellet) + planner.pellets_in(plan)
  pellets = Set.of(in_use + shoal.pellets_counted()).into_list().sorted_by(it => it.units)
  stocks = pellets.map(pellet => {
    Stock { pellet, mg: max(0, planner.balance_mg(gone, shoal, feed, pellet, age)) }
  })

  stocks.filter(it => it.mg > 0 or in_use.has(it.pellet))
}

pub fn record(cage: Cage, feed: FeedTable, today: Date, at: Moment, entries: [Entry]) -> Cage {
  cage.check_running(today)
  if cage.stocktakes.value.size >= max_stocktakes {
    fail calls.invalid("This order can't take any more stocktakes. End it, and place a new one.")
  }

  stocks = expected(cage, cage.plan(feed, weeks.week_of(today)), feed, today)
  stocktake = Stocktake { on: today, at, findings: findings_from(entries, stocks) }
  Cage {
    ..cage.with_eaten_saved(feed, today),
    stocktakes: Frozen.of(cage.stocktakes.value + [stocktake]),
  }
}

fn findings_from(entries: [Entry], stocks: [Stock]) -> List<Finding> {
  var findings = List<Finding>()
  for entry in entries {
    kg = entry.kg else continue
    stock = stocks.first_where(it => it.pellet == entry.pellet)
      else fail calls.invalid("This cage has no {entry.pellet} mm feed to count.")

    if findings.any(it => it.pellet == entry.pellet) { fail calls.invalid("Enter each size once.") }
    findings.push(Finding {
      pellet: entry.pellet,
      expected_mg: stock.mg,
      found_mg: kg.units * mg_per_kg / 10,
    })
  }

  if findings.is_empty() {
    fail calls.invalid("Enter what you found of at least one size.")
  }

  findings
}
