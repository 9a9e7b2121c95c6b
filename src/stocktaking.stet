// What a farmer should have on hand, and their stocktakes of what's really there.
import calls
import time { Date }
import ../share/delivery { Delivery, mg_per_kg }
import ../share/feed_table { FeedTable, Pellet }
import ../share/stocktake { Entry, Finding, Stocktake }
import ../share/weeks
import ./cage { Cage }
import ./leftovers { Stock }

const max_stocktakes = 2_000

// What should be there this morning, before today's boat and feeding, smallest size first. It has
// every size that's in the feed table, in the cage's plan or on hand.
pub fn expected(cage: Cage, plan: [Delivery], feed: FeedTable, today: Date) -> List<Stock> {
  claim every stock in result { stock.mg == on_hand(cage, plan, feed, today, stock.pellet) }
  claim every stock in result { stock.mg > 0 or is_in_use(stock.pellet, plan, feed) }
  claim every pellet: Pellet {
    if is_in_use(pellet, plan, feed) or on_hand(cage, plan, feed, today, pellet) > 0 {
      any stock in result { stock.pellet == pellet }
    }
  }

  ledger = cage.ledger()
  delivered = plan.first_items(cage.boats_gone(today))
  age = time.days_between(cage.order.stocked_on, today)
  in_use = feed.stages.map(it => it.pellet) + leftovers.pellets_in(plan)
  pellets = Set.of(in_use + ledger.pellets_stocked()).into_list().sorted_by(it => it.units)
  prove every pellet: Pellet { in_use.has(pellet) == is_in_use(pellet, plan, feed) }
  prove every pellet: Pellet {
    pellets.has(pellet) or on_hand(cage, plan, feed, today, pellet) == 0
  } by {
    leftovers.other_sizes_have_none(delivered, ledger, feed, pellet)
    leftovers.other_sizes_have_none(delivered[..max(0, delivered.size - 1)], ledger, feed, pellet)
  }

  stocks = pellets.map(pellet => {
    Stock { pellet, mg: max(0, leftovers.balance_mg(delivered, ledger, feed, pellet, age)) }
  })

  offered = stocks.filter(it => it.mg > 0 or in_use.has(it.pellet))
  prove every i in 0..pellets.size {
    stocks[i].pellet == pellets[i]
      and stocks[i].mg == on_hand(cage, plan, feed, today, pellets[i])
      and (offered.has(stocks[i]) or (stocks[i].mg == 0 and not in_use.has(pellets[i])))
  }

  prove every pellet in pellets {
    (any stock in offered { stock.pellet == pellet })
      or (on_hand(cage, plan, feed, today, pellet) == 0 and not in_use.has(pellet))
  }

  offered
}

pub fn record(cage: Cage, feed: FeedTable, today: Date, at: Moment, entries: [Entry]) -> Cage {
  claim succeeds == may_record(cage, feed, today, entries)
  claim if succeeds {
    spec saved = cage.with_snapshot(feed, today)
    cage.with_snapshot(feed, today) returns _
      and identical(result, Cage { ..saved, stocktakes: result.stocktakes })
  }

  claim if succeeds {
    result.shed_on_monday(feed, weeks.week_of(today))
      == cage.shed_on_monday(feed, weeks.week_of(today))
  }

  claim if succeeds {
    spec (earlier, all) = (cage.stocktakes.value, result.stocktakes.value)
    spec stocks = expected(cage, cage.plan(feed, weeks.week_of(today)), feed, today)
    all.size == earlier.size + 1
      and all[..earlier.size] == earlier
      and all[earlier.size].on == today
      and are_as_entered(all[earlier.size].findings, entries, stocks)
  }

  cage.check_running(today)
  if cage.stocktakes.value.size >= max_stocktakes {
    fail calls.invalid("This order can't take any more stocktakes. End it, and place a new one.")
  }

  stocks = expected(cage, cage.plan(feed, weeks.week_of(today)), feed, today)
  stocktake = Stocktake { on: today, at, findings: findings_from(entries, stocks) }
  Cage {
    ..cage.with_snapshot(feed, today),
    stocktakes: Frozen.of(cage.stocktakes.value + [stocktake]),
  }
}

fn findings_from(entries: [Entry], stocks: [Stock]) -> List<Finding> {
  claim succeeds == may_enter(entries, stocks)
  claim if succeeds { are_as_entered(result, entries, stocks) }

  var findings = List<Finding>()
  for done, entry in entries {
    invariant are_offered_once(entries[..done], stocks)
    invariant are_as_entered(findings, entries[..done], stocks)

    kg = entry.kg else continue
    stock = stocks.first_where(it => it.pellet == entry.pellet)
      else fail calls.invalid("This cage has no {entry.pellet} mm feed to count.")

    if findings.any(it => it.pellet == entry.pellet) { fail calls.invalid("Enter each size once.") }
    findings.push(Finding {
      pellet: entry.pellet,
      expected_mg: stock.mg,
      found_mg: kg.units * mg_per_kg / 10,
    })
  }

  if findings.is_empty() {
    fail calls.invalid("Enter what you found of at least one size.")
  }

  findings
}

// ## What the claims mean

spec fn on_hand(cage: Cage, plan: [Delivery], feed: FeedTable, today: Date, pellet: Pellet) -> Int {
  delivered = plan.first_items(cage.boats_gone(today))
  age = time.days_between(cage.order.stocked_on, today)
  max(0, leftovers.balance(delivered, cage.ledger(), feed, pellet, age))
}

spec fn is_in_use(pellet: Pellet, plan: [Delivery], feed: FeedTable) -> Bool {
  leftovers.has_size(plan, pellet) or any stage in feed.stages { stage.pellet == pellet }
}

pub spec fn may_record(cage: Cage, feed: FeedTable, today: Date, entries: [Entry]) -> Bool {
  cage.is_running(today)
    and cage.stocktakes.value.size < 2_000
    and may_enter(entries, expected(cage, cage.plan(feed, weeks.week_of(today)), feed, today))
}

spec fn may_enter(entries: [Entry], stocks: [Stock]) -> Bool {
  are_offered_once(entries, stocks) and any entry in entries { entry.kg is not none }
}

spec fn are_offered_once(entries: [Entry], stocks: [Stock]) -> Bool {
  every i, entry in entries {
    entry.kg is none
      or ((any stock in stocks { stock.pellet == entry.pellet })
        and every j in 0..i { entries[j].kg is none or entries[j].pellet != entry.pellet })
  }
}

// Each weight that was entered is there, with what was expected, and no size that was left blank
// is.
spec fn are_as_entered(findings: [Finding], entries: [Entry], stocks: [Stock]) -> Bool {
  (every entry in entries {
    entry.kg is none or any it in findings { it.pellet == entry.pellet }
  })
    and every it in findings {
      (any entry in entries {
        entry.pellet == it.pellet and entry.kg is some(kg) and it.found_mg == kg.units * 100_000
      }) and any stock in stocks { stock.pellet == it.pellet and stock.mg == it.expected_mg }
    }
}

// ## Lemmas

// A stocktake leaves a week as it was if it's marked, closed or over, or its boat has gone.
pub proof fn spares_all_but_boats_to_come(
  cage: Cage,
  feed: FeedTable,
  today: Date,
  at: Moment,
  entries: [Entry],
  counted: Cage,
) {
  spec this_week = weeks.week_of(today)

  require record(cage, feed, today, at, entries) returns made and identical(counted, made)
  require cage.plan(feed, this_week) returns _ and counted.plan(feed, this_week) returns _

  spec (before, after) = (cage.plan(feed, this_week), counted.plan(feed, this_week))

  claim every i, was in before { was.status is :planned or after[i] == was }
  claim every i, was in before {
    weeks.monday_of(was.week) >= today.day_number() or after[i] == was
  }
}
