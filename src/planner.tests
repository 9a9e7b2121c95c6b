import ../share/feed_table { DailyRation, SackKg, Stage }
import ./testing/samples { day, summary }

// Plans `count` weeks in a row from the week of stocking. Those in `skipped` get no sacks.
fn plan_weeks(shoal: Shoal, feed: FeedTable, count: Int, skipped: [Int] = []) -> List<Delivery> {
  var plan = List<Delivery>()
  for i in 0..count {
    status: Status = if skipped.has(i) { :passed } else { :planned }
    plan.push(
      plan_week(
        plan,
        Basis { ledger: Ledger { shoal } },
        feed,
        weeks.week_of(shoal.stocked_on) + i,
        status,
      )
    )
  }

  plan
}

test "leftovers carry over, but not to the next pellet size" {
  plan = plan_weeks(Shoal { stocked_on: day("2027-03-01"), fish: 5_000 }, feed_table.typical(), 6)
  expect plan.flat_map(summary) == [
    "1.0: 10500 - 0 -> 1",
    "1.0: 10500 - 14500 -> 0",
    "1.0: 21000 - 4000 -> 1",
    "1.0: 21000 - 8000 -> 1",
    "2.0: 35000 - 0 -> 2",
    "2.0: 35000 - 15000 -> 1",
  ]
}

test "fish stocked on a Thursday get four days at first, and change size in midweek" {
  plan = plan_weeks(Shoal { stocked_on: day("2027-03-04"), fish: 5_000 }, feed_table.typical(), 5)
  expect summary(plan[0]) == ["1.0: 6000 - 0 -> 1"]
  expect summary(plan[2]) == ["1.0: 16500 - 8500 -> 1"]
  expect summary(plan[4]) == ["1.0: 9000 - 21000 -> 0", "2.0: 20000 - 0 -> 1"]
}

test "a ration of exactly one sack gets one, and one more fish gets two" {
  feed = FeedTable { ..feed_table.typical(), sack_kg: 21 }
  stocked_on = day("2027-03-01")
  expect plan_weeks(Shoal { stocked_on, fish: 10_000 }, feed, 1)[0].sacks() == 1
  expect plan_weeks(Shoal { stocked_on, fish: 10_001 }, feed, 1)[0].sacks() == 2
  expect plan_weeks(Shoal { stocked_on, fish: 0 }, feed, 1)[0].sacks() == 0
}

test "a week with no boat uses up the leftovers, and isn't made up for" {
  shoal = Shoal { stocked_on: day("2027-03-01"), fish: 20_000 }
  plan = plan_weeks(shoal, feed_table.typical(), 3, skipped: [1])
  expect plan.flat_map(summary)
    == ["1.0: 42000 - 0 -> 2", "1.0: 42000 - 8000 -> 0", "1.0: 84000 - 0 -> 4"]
}

type Few = Int where 1 <= it <= 3
type Weekday = Int where 0 <= it <= 6

// A farmer feeds the fish each day, and opens a new sack only when that size has run out. The sacks
// that they open in a week are what the boat should have brought. The drawn tables have few sizes,
// so they often go back to an earlier one.
test "the boat brings just the sacks that a farmer would open" (
  first_row: (Few, Few, DailyRation),
  more_rows: List<(Few, Few, DailyRation)>,
  sack_kg: SackKg,
  fish: u16,
  weekday: Weekday,
) {
  var stages = List<Stage>(), stage_by_age = List<Stage>()
  for id, (length, size, grams) in [first_row] + more_rows[..min(more_rows.size, 6)] {
    until_week = stage_by_age.size / 7 + length
    stages.push(Stage { id, until_week, pellet: Pellet.units(size * 10), grams })
    stage_by_age.grow_by(length * 7, stages[id])
  }

  stocked_on = day("2027-03-01").plus_days(weekday) else panic("that's in 2027")
  plan = plan_weeks(Shoal { stocked_on, fish }, FeedTable { stages, sack_kg }, 24)
  var in_shed = Map<Int, Int>()
  for week, delivery in plan {
    var opened = Map<Int, Int>()
    for age in max(0, week * 7 - weekday)..week * 7 - weekday + 7 {
      stage = stage_by_age[min(age, stage_by_age.size - 1)]
      edit left_mg = in_shed.get_or_insert(stage.pellet.units, 0)
      edit sacks = opened.get_or_insert(stage.pellet.units, 0)
      left_mg -= stage.grams.units * 10 * fish
      while left_mg < 0 {
        left_mg += sack_kg * 1_000_000
        sacks += 1
      }
    }

    expect Map.of(delivery.portions, it => (it.pellet.units, Int(it.sacks))) == opened
    expect delivery.portions.all(it => in_shed.get(it.pellet.units) == it.left_mg())
  }
}
