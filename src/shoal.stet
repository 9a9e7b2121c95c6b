// The fish in a cage, and what they're fed on each day.
import time { Date }
import ../share/feed_table { FeedTable, Pellet }

pub type FishCount = Int where 0 <= it <= 1_000_000, "Enter a number of fish, up to 1,000,000."

// What a whole cage is fed on one day. `age` is the fish's, in days since stocking.
pub data Feeding { age: Int, pellet: Pellet, mg: Size }

// The pellet sizes of some days in a row.
pub data Sizes { from_age: Int = 0, pellets: List<Pellet> = [] }

pub fn Sizes.at(self, age: Int) -> Pellet? { @pellets.get(try age.checked_sub(@from_age)) }

pub fn Sizes.end_before(self, age: Int) -> Bool {
  @pellets.is_empty() or @from_age + @pellets.size <= age
}

pub fn Sizes.before(self, age: Int) -> Sizes {
  Sizes { ..self, pellets: @pellets.first_items(max(0, age - @from_age)) }
}

// `eaten` and `sizes` are the days that the cage's snapshot has fixed. Any other day follows the
// count and the feed table.
pub data Shoal {
  stocked_on: Date,
  fish: FishCount,
  eaten: List<Feeding> = [],
  sizes: Sizes = Sizes {},
}

// This is what "Feed today" gives.
pub inline fn Shoal.feeding(self, feed: FeedTable, age: Int) -> Feeding {
  claim result.age == age

  // The table's units are hundredths of a gram, and a gram is 1,000 mg.
  claim if every it in @eaten { it.age != age } {
    result.pellet == (@sizes.at(age) else feed.stage_at(age).pellet)
      and result.mg * 100 == @fish * feed.stage_at(age).grams.units * 1_000
  } else {
    @eaten.has(result)
  }

  if @eaten.first_where(it => it.age == age) is some(eaten) { return eaten }
  stage = feed.stage_at(age)
  Feeding { age, pellet: @sizes.at(age) else stage.pellet, mg: @fish * stage.grams.units * 10 }
}

// `age` is the fish's age on the Monday, in days.
pub fn Shoal.pellets_in_week(self, feed: FeedTable, age: Int) -> List<Pellet> {
  claim every i in 0..result.size {
    every j in 0..i { result[i] != result[j] }
  }

  claim every day in max(age, 0)..age + 7 { result.has(@feeding(feed, day).pellet) }

  var pellets = List<Pellet>()
  for day in max(age, 0)..age + 7 {
    pellet = @feeding(feed, day).pellet
    if not pellets.has(pellet) { pellets.push(pellet) }
  }

  pellets
}

// How much of this pellet the fish eat in the week.
pub fn Shoal.weekly_ration_mg(self, feed: FeedTable, age: Int, pellet: Pellet) -> Size {
  claim result == @eaten_in_week(feed, age, pellet)

  var total_mg = 0
  for weekday in 0..7 {
    if age + weekday < 0 { continue }
    feeding = @feeding(feed, age + weekday)
    if feeding.pellet == pellet { total_mg += feeding.mg }
  }

  total_mg
}

pub fn Shoal.fed_between_mg(
  self,
  feed: FeedTable,
  pellet: Pellet,
  from_age: Int,
  until_age: Int,
) -> Size {
  claim result == @eaten_between(feed, pellet, from_age, until_age)

  var total_mg = 0
  for age in max(from_age, 0)..until_age {
    invariant total_mg == @eaten_between(feed, pellet, from_age, age)

    feeding = @feeding(feed, age)
    if feeding.pellet == pellet { total_mg += feeding.mg }
  }

  total_mg
}

// ## What the claims mean

pub spec fn Shoal.eaten_in_week(self, feed: FeedTable, age: Int, pellet: Pellet) -> Int {
  range_list(0, 7).sum(weekday => {
    feeding = @feeding(feed, age + weekday)
    if age + weekday >= 0 and feeding.pellet == pellet { feeding.mg } else { 0 }
  })
}

pub spec fn Shoal.eaten_between(
  self,
  feed: FeedTable,
  pellet: Pellet,
  from_age: Int,
  until_age: Int,
) -> Int {
  claim result >= 0

  if until_age <= max(from_age, 0) { return 0 }
  if until_age > Int.max_value() { return 0 }  // The code can't be asked.
  feeding = @feeding(feed, until_age - 1)
  @eaten_between(feed, pellet, from_age, until_age - 1)
    + if feeding.pellet == pellet { feeding.mg } else { 0 }
}
