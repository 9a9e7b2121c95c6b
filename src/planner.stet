// Works out one week's sacks from the fish, the feed table and the weeks before it.
import ../share/delivery { Delivery, mg_per_kg, Portion, sacks_for, Status, Unmarked }
import ../share/feed_table { FeedTable, Pellet }
import ../share/weeks { Week }
import ./leftovers { Ledger }

// A week `follows_on` if the one before it has just been planned, for the same fish and table.
pub fn plan_week(
  earlier: [Delivery],
  ledger: Ledger,
  feed: FeedTable,
  week: Week,
  status: Status,
  follows_on: Bool = false,
) -> Delivery {
  claim result.week == week and result.status == status
  claim if not follows_on or ends_planned_right(earlier, ledger, feed) {
    is_planned_right(result, earlier, ledger, feed)
  }

  // Nobody is sent feed for an empty cage, or a sack that they won't open that week.
  claim if ledger.shoal.fish == 0 {
    every portion in result.portions { portion.sacks == 0 }
  }

  claim every portion in result.portions {
    portion.sacks == 0 or portion.left_mg() < feed.sack_kg * mg_per_kg
  }

  age = weeks.age_on_boat_day(ledger.shoal.stocked_on, week)
  portions = ledger.shoal.pellets_in_week(feed, age).map(pellet => {
    carried_mg = carried_over_mg(earlier, ledger, feed, pellet, follows_on)
    wanted_mg = ledger.shoal.weekly_ration_mg(feed, age, pellet)

    // A cage that was emptied in midweek has eaten its leftovers, but is owed nothing more.
    ration_mg = if ledger.shoal.fish == 0 { min(wanted_mg, carried_mg) } else { wanted_mg }
    sacks = if status.gets_sacks() { sacks_for(ration_mg - carried_mg, feed.sack_kg) } else { 0 }
    Portion { pellet, ration_mg, carried_mg, sacks, sack_kg: feed.sack_kg }
  })

  Delivery { week, fish: ledger.shoal.fish, portions, status }
}

// The same, but a boat that's been saved as `gone` isn't planned again. Its figures may be older
// than the count or the table, so the week after it can't follow on from them.
pub fn keep_or_plan(
  earlier: [Delivery],
  ledger: Ledger,
  feed: FeedTable,
  gone: Unmarked?,
  week: Week,
  status: Status,
  follows_on: Bool = false,
) -> Delivery {
  claim result.week == week and result.status == status
  claim if not follows_on
      or (earlier.last() is some(latest)
        and is_right(latest, earlier[..earlier.size - 1], ledger, feed, gone)) {
    is_right(result, earlier, ledger, feed, gone)
  }

  if gone is some(boat) and boat.week == week { return boat.with_status(status) }
  follows_gone = gone?.week == earlier.last()?.week
  plan_week(earlier, ledger, feed, week, status, follows_on: follows_on and not follows_gone)
}

// Adds `count` weeks to a plan, of which the first is `first_week`.
pub fn extended(
  earlier: [Delivery],
  ledger: Ledger,
  feed: FeedTable,
  gone: Unmarked?,
  first_week: Week,
  count: Size,
  status: Status,
) -> List<Delivery> {
  claim result.size == earlier.size + count and result[..earlier.size] == earlier
  claim every at in earlier.size..result.size {
    result[at].week == first_week + at - earlier.size
      and result[at].status == status
      and is_right(result[at], result[..at], ledger, feed, gone)
  }

  claim is_worked_out(result, earlier.size, ledger, feed, gone)

  var plan: List<Delivery> = earlier
  for week in first_week..first_week + count {
    plan.push(keep_or_plan(plan, ledger, feed, gone, week, status, follows_on: week > first_week))
  }

  plan
}

// A week that has just been planned already says what it leaves, which saves going through every
// day since the shed again, unless there's been a stocktake since its boat.
fn carried_over_mg(
  earlier: [Delivery],
  ledger: Ledger,
  feed: FeedTable,
  pellet: Pellet,
  follows_on: Bool,
) -> Size {
  claim if not follows_on or ends_planned_right(earlier, ledger, feed) {
    result == leftovers.in_store(earlier, ledger, feed, pellet)
  }

  if leftovers.counted_mg(earlier.size, ledger, feed, pellet) is some(mg) { return mg }
  if follows_on and earlier.size > ledger.shed.weeks {
    portions = earlier[earlier.size - 1].portions
    if portions.first_where(it => it.pellet == pellet) is some(portion) { return portion.left_mg() }
  }

  leftovers.leftover_mg(earlier, ledger, feed, pellet)
}

// ## What the claims mean

// Each pellet size that the fish eat that week is listed once, with their ration of it and what
// remains of that size. If the week gets sacks, they're the fewest that cover the difference.
pub spec fn is_planned_right(
  delivery: Delivery,
  earlier: [Delivery],
  ledger: Ledger,
  feed: FeedTable,
) -> Bool {
  age = weeks.monday_of(delivery.week) - ledger.shoal.stocked_on.day_number()
  portions = delivery.portions
  Int.min_value() <= age <= Int.max_value() - 7
    and delivery.fish == ledger.shoal.fish
    and (every i in 0..portions.size {
      every j in 0..i { portions[i].pellet != portions[j].pellet }
    })
    and (every day in max(age, 0)..age + 7 {
      any portion in portions { portion.pellet == ledger.shoal.feeding(feed, day).pellet }
    })
    and (every portion in portions {
      wanted_mg = ledger.shoal.eaten_in_week(feed, age, portion.pellet)
      portion.ration_mg
          == (if ledger.shoal.fish > 0 { wanted_mg } else { min(wanted_mg, portion.carried_mg) })
        and portion.carried_mg == leftovers.in_store(earlier, ledger, feed, portion.pellet)
        and portion.sack_kg == feed.sack_kg
        and (if delivery.status is :planned | :loaded(_) {
          covers(portion, portion.sacks)
            and (portion.sacks == 0 or not covers(portion, portion.sacks - 1))
        } else {
          portion.sacks == 0
        })
    })
}

// A boat that's been saved as gone stays as it went, and any other week is planned right.
pub spec fn is_right(
  delivery: Delivery,
  earlier: [Delivery],
  ledger: Ledger,
  feed: FeedTable,
  gone: Unmarked?,
) -> Bool {
  if gone is some(boat) and boat.week == delivery.week {
    delivery == boat.with_status(delivery.status)
  } else {
    is_planned_right(delivery, earlier, ledger, feed)
  }
}

spec fn ends_planned_right(plan: [Delivery], ledger: Ledger, feed: FeedTable) -> Bool {
  plan.last() is some(latest) and is_planned_right(latest, plan[..plan.size - 1], ledger, feed)
}

spec fn covers(portion: Portion, sacks: Int) -> Bool {
  portion.carried_mg + sacks * portion.sack_kg * 1_000_000 >= portion.ration_mg
}

// Each of these weeks, from the one at `start` on, is what `keep_or_plan` makes of those before it.
pub spec fn is_worked_out(
  plan: [Delivery],
  start: Int,
  ledger: Ledger,
  feed: FeedTable,
  gone: Unmarked?,
) -> Bool {
  every at in max(start, 0)..plan.size {
    (week, status) = (plan[at].week, plan[at].status)
    keep_or_plan(plan[..at], ledger, feed, gone, week, status, follows_on: at > start) returns _
      and plan[at]
        == keep_or_plan(plan[..at], ledger, feed, gone, week, status, follows_on: at > start)
  }
}

// Two plans that begin alike go on alike, for as long as their weeks have the same statuses.
pub proof fn plans_agree(
  a: [Delivery],
  b: [Delivery],
  start: Int,
  end: Int,
  ledger: Ledger,
  feed: FeedTable,
  gone: Unmarked?,
) {
  require 0 <= start <= end <= min(a.size, b.size) and a[..start] == b[..start]
  require is_worked_out(a, start, ledger, feed, gone)
    and is_worked_out(b, start, ledger, feed, gone)
  require every at in start..end { a[at].week == b[at].week and a[at].status == b[at].status }
  claim a[..end] == b[..end]

  if end > start { plans_agree(a, b, start, end - 1, ledger, feed, gone) }
}
