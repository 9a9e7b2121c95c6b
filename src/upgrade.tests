import ../share/delivery { Mark }
import ../share/order { Order }
import ./cage { Report }
import ./loading
import ./shortages { Shortage }
import ./testing/samples { day, summary }

// An order for 20,000 fish, placed and loaded on 1 March.
fn loaded_cage(stocked_on: Str, fish: Int = 20_000) -> Cage {
  order = Order { name: "North", beach: "", stocked_on: day(stocked_on), fish: 20_000 }
  (feed, monday) = (feed_table.typical(), day("2027-03-01"))
  cage = Cage { ..Cage(order, feed, monday), fish }
  loading.mark(cage, feed, monday, cage.first_week, :loaded, Mark { by: "Sam", at: Moment.epoch() })
}

fn recounted(cage: Cage, date: Str, fish: Int) -> Cage {
  report = Report { on: day(date), kind: :recount, was: cage.fish, fish }
  as_older(cage).with_report(report, feed_table.typical())
}

fn as_older(cage: Cage) -> Cage { Cage { ..cage, sizes: Sizes {}, shed: none, gone: none } }

fn upgraded_weeks(
  cage: Cage,
  date: Str,
  count: Int,
  feed: FeedTable = feed_table.typical(),
) -> List<Text> {
  plan = upgraded(as_older(cage), feed, day(date)).plan(feed, weeks.week_of(day(date)))
  plan[..count].flat_map(summary)
}

test "a cage that has had no new count or table reads as it did, whenever it's upgraded" {
  (cage, feed) = (
    loaded_cage(each("2027-03-04", "2027-02-18", "2027-02-04", "2026-08-18")),
    feed_table.typical(),
  )
  today = day("2027-03-01").plus_days(each(0..16)) else panic("that's in March")
  this_week = weeks.week_of(today)
  expect upgraded(as_older(cage), feed, today).plan(feed, this_week) == cage.plan(feed, this_week)
}

test "a loss that's on record is carried over, but changes no boat that has gone" {
  cage = recounted(loaded_cage("2026-10-05"), "2027-03-02", 5_000)
  expect upgraded_weeks(cage, each("2027-03-02", "2027-03-05", "2027-03-08"), 3)
    == ["4.0: 630000 - 0 -> 26", "4.0: 157500 - 425000 -> 0", "4.0: 157500 - 267500 -> 0"]
  expect upgraded_weeks(cage, "2027-03-14", 3)
    == ["4.0: 630000 - 0 -> 26", "4.0: 157500 - 20000 -> 6", "4.0: 157500 - 417500 -> 0"]
  expect upgraded_weeks(cage, "2027-03-15", 3)
    == ["4.0: 630000 - 0 -> 26", "4.0: 157500 - 20000 -> 0", "4.0: 157500 - 267500 -> 0"]
}

test "days with no record count as fed what their week shows" {
  cage = recounted(loaded_cage("2026-10-05"), "2027-03-02", 5_000)

  // The second week's report replaces the first's record.
  expect upgraded_weeks(recounted(cage, "2027-03-09", 5_000), "2027-03-10", 2)[1]
    == "4.0: 157500 - 20000 -> 6"

  // Of 650 kg, three days take 90 each, and the four still to come take 22.5.
  expect upgraded_weeks(Cage { ..cage, eaten: [] }, "2027-03-04", 2)[1]
    == "4.0: 157500 - 290000 -> 0"
}

test "a week that an older release loaded is known to be short" {
  (cage, feed) =
    (recounted(loaded_cage("2027-01-18", fish: 1_400), "2027-03-02", 2_800), feed_table.typical())
  opened = upgraded(as_older(cage), feed, day("2027-03-03"))
  expect shortages.to_warn_of(opened, opened.plan(feed, cage.first_week), feed, cage.first_week)
    == [Shortage { week: cage.first_week, pellet: 2.0, mg: 2_300_000 }]
}

test "a week that was loaded before a new table gets its own sizes back" {
  var feed = feed_table.typical()
  one_size = loaded_cage("2026-11-09").with_snapshot(feed, day("2027-03-02"))
  feed.stages[5].until_week = 18
  expect upgraded_weeks(one_size, "2027-03-02", 3, feed: feed)
    == ["4.0: 532000 - 0 -> 22", "3.0: 420000 - 0 -> 17", "4.0: 532000 - 114000 -> 17"]

  // These were to move up on the Thursday.
  two_sizes = upgraded(as_older(loaded_cage("2026-11-12")), feed, day("2027-03-02"))
  expect two_sizes.sizes.pellets == [3.0, 3.0, 4.0, 4.0, 4.0, 4.0]
}

test "a boat that an older release changed after it had gone opens as it stood, and then stays" {
  (feed, monday) = (feed_table.typical(), day("2027-03-01"))
  order = Order { name: "North", beach: "", stocked_on: day("2026-10-05"), fish: 20_000 }
  fed = Cage(order, feed, monday).with_snapshot(feed, day("2027-03-02"))
  older = Cage { ..fed, fish: 10_000, sizes: Sizes {}, gone: none }
  loss = Report { on: day("2027-03-03"), kind: :loss, was: 10_000, fish: 0 }
  for cage in [older.with_report(loss, feed), older] {
    expect summary(cage.plan(feed, cage.first_week)[0]) == ["4.0: 360000 - 0 -> 15"]
  }
}
