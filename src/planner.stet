// Works out each week's sacks from the fish, the feed table and what the weeks before it leave.
import ../share/delivery { Delivery, mg_per_kg, Portion, sacks_for, Status, Unmarked }
import ../share/feed_table { FeedTable, Pellet }
import ../share/weeks { Week }
import ./leftovers { Ledger }
import ./shoal { Shoal }

// What a cage's weeks are planned from. A boat that's been saved as `gone` isn't planned again.
pub data Basis { ledger: Ledger, gone: Unmarked? = none }

// The week that comes after the `earlier` ones.
pub fn plan_week(
  earlier: [Delivery],
  basis: Basis,
  feed: FeedTable,
  week: Week,
  status: Status,
) -> Delivery {
  claim result.week == week and result.status == status
  claim is_kept_or_worked_out(result, earlier, basis, feed)

  if basis.gone is some(boat) and boat.week == week { return boat.with_status(status) }
  work_out(
    basis.ledger.shoal,
    feed,
    week,
    status,
    pellet => leftovers.leftover_mg(earlier, basis.ledger, feed, pellet),
  )
}

// Adds `count` weeks to a plan, of which the first is `first_week`.
pub fn extended(
  earlier: [Delivery],
  basis: Basis,
  feed: FeedTable,
  first_week: Week,
  count: Size,
  status: Status,
) -> List<Delivery> {
  claim result.size == earlier.size + count and result[..earlier.size] == earlier
  claim every at in earlier.size..result.size {
    result[at].week == first_week + at - earlier.size
      and result[at].status == status
      and is_kept_or_worked_out(result[at], result[..at], basis, feed)
  }

  var plan: List<Delivery> = earlier
  for week in first_week..first_week + count {
    // Only a week that this loop has worked out is sure to be from the latest count and table.
    follows_on = week > first_week and basis.gone?.week != week - 1 and basis.gone?.week != week
    plan.push(
      if follows_on {
        follow_on(plan, basis.ledger, feed, week, status)
      } else {
        plan_week(plan, basis, feed, week, status)
      }
    )
  }

  plan
}

// This is only for speed. A week that has just been worked out already says what it leaves, which
// saves going through every day since the shed again.
fn follow_on(
  earlier: [Delivery],
  ledger: Ledger,
  feed: FeedTable,
  week: Week,
  status: Status,
) -> Delivery {
  proved require ends_worked_out(earlier, ledger, feed)
  claim result.week == week and result.status == status
  claim is_worked_out(result, earlier, ledger, feed) and is_laid_out(result, ledger.shoal, feed)

  work_out(
    ledger.shoal,
    feed,
    week,
    status,
    pellet => left_by_latest_mg(earlier, ledger, feed, pellet),
  )
}

fn left_by_latest_mg(earlier: [Delivery], ledger: Ledger, feed: FeedTable, pellet: Pellet) -> Size {
  claim if ends_worked_out(earlier, ledger, feed) {
    result == leftovers.in_store(earlier, ledger, feed, pellet)
  }

  if leftovers.counted_mg(earlier.size, ledger, feed, pellet) is some(mg) { return mg }
  if earlier.size > ledger.shed.weeks {
    portions = earlier[earlier.size - 1].portions
    if portions.first_where(it => it.pellet == pellet) is some(portion) { return portion.left_mg() }
  }

  leftovers.leftover_mg(earlier, ledger, feed, pellet)
}

inline fn work_out(
  shoal: Shoal,
  feed: FeedTable,
  week: Week,
  status: Status,
  left_mg: fn(Pellet) -> Size,
) -> Delivery {
  // Nobody is sent feed for an empty cage, or a sack that they won't open that week.
  claim if shoal.fish == 0 {
    every portion in result.portions { portion.sacks == 0 }
  }

  claim every portion in result.portions {
    portion.sacks == 0 or portion.left_mg() < feed.sack_kg * mg_per_kg
  }

  age = weeks.age_on_boat_day(shoal.stocked_on, week)
  portions = shoal.pellets_in_week(feed, age).map(pellet => {
    carried_mg = left_mg(pellet)
    wanted_mg = shoal.weekly_ration_mg(feed, age, pellet)

    // A cage that was emptied in midweek has eaten its leftovers, but is owed nothing more.
    ration_mg = if shoal.fish == 0 { min(wanted_mg, carried_mg) } else { wanted_mg }
    sacks = if status.gets_sacks() { sacks_for(ration_mg - carried_mg, feed.sack_kg) } else { 0 }
    Portion { pellet, ration_mg, carried_mg, sacks, sack_kg: feed.sack_kg }
  })

  Delivery { week, fish: shoal.fish, portions, status }
}

// ## What the claims mean

// A boat that's been saved as gone is kept as it went, and any other week is worked out.
pub spec fn is_kept_or_worked_out(
  delivery: Delivery,
  earlier: [Delivery],
  basis: Basis,
  feed: FeedTable,
) -> Bool {
  opaque

  if basis.gone is some(boat) and boat.week == delivery.week {
    delivery == boat.with_status(delivery.status)
  } else {
    is_worked_out(delivery, earlier, basis.ledger, feed)
      and is_laid_out(delivery, basis.ledger.shoal, feed)
  }
}

// Each pellet size that the fish eat that week is listed once, with their ration of it and what
// remains of that size. If the week gets sacks, they're the fewest that cover the difference.
spec fn is_worked_out(
  delivery: Delivery,
  earlier: [Delivery],
  ledger: Ledger,
  feed: FeedTable,
) -> Bool {
  shoal = ledger.shoal
  age = weeks.monday_of(delivery.week) - shoal.stocked_on.day_number()
  portions = delivery.portions
  Int.min_value() <= age <= Int.max_value() - 7
    and delivery.fish == shoal.fish
    and (every i in 0..portions.size {
      every j in 0..i { portions[i].pellet != portions[j].pellet }
    })
    and (every day in max(age, 0)..age + 7 {
      any portion in portions { portion.pellet == shoal.feeding(feed, day).pellet }
    })
    and (every portion in portions {
      wanted_mg = shoal.eaten_in_week(feed, age, portion.pellet)
      portion.ration_mg
          == (if shoal.fish > 0 { wanted_mg } else { min(wanted_mg, portion.carried_mg) })
        and portion.carried_mg == leftovers.in_store(earlier, ledger, feed, portion.pellet)
        and portion.sack_kg == feed.sack_kg
        and (if delivery.status is :planned | :loaded(_) {
          covers(portion, portion.sacks)
            and (portion.sacks == 0 or not covers(portion, portion.sacks - 1))
        } else {
          portion.sacks == 0
        })
    })
}

// This settles what `is_worked_out` leaves open, such as the order of the sizes.
spec fn is_laid_out(delivery: Delivery, shoal: Shoal, feed: FeedTable) -> Bool {
  pellets = shoal.pellets_in_week(feed, weeks.age_on_boat_day(shoal.stocked_on, delivery.week))
  delivery.fixed_at is none
    and delivery.portions.size == pellets.size
    and every i, portion in delivery.portions { portion.pellet == pellets[i] }
}

spec fn ends_worked_out(plan: [Delivery], ledger: Ledger, feed: FeedTable) -> Bool {
  plan.last() is some(latest) and is_worked_out(latest, plan[..plan.size - 1], ledger, feed)
}

spec fn covers(portion: Portion, sacks: Int) -> Bool {
  portion.carried_mg + sacks * portion.sack_kg * 1_000_000 >= portion.ration_mg
}

// ## Lemmas

// There's only one way to plan a week, so following on gives just what `plan_week` does.
pub proof fn weeks_agree(
  a: Delivery,
  b: Delivery,
  earlier: [Delivery],
  basis: Basis,
  feed: FeedTable,
) {
  require a.week == b.week and a.status == b.status
  require is_kept_or_worked_out(a, earlier, basis, feed)
  require is_kept_or_worked_out(b, earlier, basis, feed)
  claim a == b
}

// Two plans that begin alike go on alike, for as long as their weeks have the same statuses.
pub proof fn plans_agree(
  a: [Delivery],
  b: [Delivery],
  start: Int,
  end: Int,
  basis: Basis,
  feed: FeedTable,
) {
  require 0 <= start <= end <= min(a.size, b.size) and a[..start] == b[..start]
  require every at in start..end {
    a[at].week == b[at].week
      and a[at].status == b[at].status
      and is_kept_or_worked_out(a[at], a[..at], basis, feed)
      and is_kept_or_worked_out(b[at], b[..at], basis, feed)
  }

  claim a[..end] == b[..end]

  if end > start {
    plans_agree(a, b, start, end - 1, basis, feed)
    weeks_agree(a[end - 1], b[end - 1], a[..end - 1], basis, feed)
  }
}
