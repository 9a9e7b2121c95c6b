// Works out one week's sacks from the fish, the feed table and the weeks before it.
import time { Date }
import ../share/delivery { Delivery, mg_per_kg, Portion, sacks_for, Status, Unmarked }
import ../share/feed_table { FeedTable, Pellet, SackKg }
import ../share/stocktake { Finding, Stocktake }
import ../share/weeks { Week }

pub type FishCount = Int where 0 <= it <= 1_000_000, "Enter a number of fish, up to 1,000,000."

// What a whole cage is fed on one day. `age` is the fish's, in days since stocking.
pub data Feeding { age: Int, pellet: Pellet, mg: Size }

// The pellet sizes of some days in a row.
pub data Sizes { from_age: Int = 0, pellets: List<Pellet> = [] }

pub fn Sizes.at(self, age: Int) -> Pellet? { @pellets.get(try age.checked_sub(@from_age)) }

pub fn Sizes.end_before(self, age: Int) -> Bool {
  @pellets.is_empty() or @from_age + @pellets.size <= age
}

pub fn Sizes.before(self, age: Int) -> Sizes {
  Sizes { ..self, pellets: @pellets.first_items(max(0, age - @from_age)) }
}

pub data Stock { pellet: Pellet, mg: Size }

// What a farmer has left after the first `weeks` weeks of an order.
pub data Shed { weeks: Size = 0, stocks: List<Stock> = [] }

fn Shed.mg_of(self, pellet: Pellet) -> Size {
  @stocks.first_where(it => it.pellet == pellet)?.mg else 0
}

// The fish in a cage. Cage says what the fields with defaults are.
pub data Shoal {
  stocked_on: Date,
  fish: FishCount,
  eaten: List<Feeding> = [],
  sizes: Sizes = Sizes {},
  shed: Shed? = Shed {},
  first_week: Week = 0,
  stocktakes: Stocktakes = Frozen.of([]),
}

// Oldest first. A cage is copied whenever it's read, and its copies share these.
pub type Stocktakes = Frozen<List<Stocktake>>

// What a stocktake found of one size, with the fish's age that day, and on the next boat's.
data Count { mg: Size, age: Int, boat_age: Int }

fn Shoal.boats_before(self, day: Date) -> Int { max(0, weeks.next_boat(day) - @first_week) }

// The latest stocktake of this size that came after just this many of the order's boats. One from
// before the shed's Monday is left out, since the shed has what remained of it.
fn Shoal.count_after(self, boats: Size, pellet: Pellet) -> Count? {
  claim if result is some(count) {
    @counted_after(boats, pellet) is some((mg, age))
      and count.mg == mg
      and count.age == age
      and count.boat_age == @boat_age(boats)
  } else {
    @counted_after(boats, pellet) is none
  }

  // Most of a plan comes after the last stocktake, and needn't look through them all.
  if @boats_before((try @stocktakes.value.last()).on) < boats { return none }
  stocktake = try @stocktakes.value.last_where(it => {
    @boats_before(it.on) == boats and it.finding(pellet) is not none
  })

  shed_weeks = @shed?.weeks else 0
  if shed_weeks > 0 and weeks.week_of(stocktake.on) < @first_week + shed_weeks { return none }
  Count {
    mg: (try stocktake.finding(pellet)).found_mg,
    age: time.days_between(@stocked_on, stocktake.on),
    boat_age: weeks.age_on_boat_day(@stocked_on, @first_week + boats),
  }
}

// This is what "Feed today" gives.
pub inline fn Shoal.feeding(self, feed: FeedTable, age: Int) -> Feeding {
  claim result.age == age

  // The table's units are hundredths of a gram, and a gram is 1,000 mg.
  claim if every it in @eaten { it.age != age } {
    result.pellet == (@sizes.at(age) else feed.stage_at(age).pellet)
      and result.mg * 100 == @fish * feed.stage_at(age).grams.units * 1_000
  } else {
    @eaten.has(result)
  }

  if @eaten.first_where(it => it.age == age) is some(eaten) { return eaten }
  stage = feed.stage_at(age)
  Feeding { age, pellet: @sizes.at(age) else stage.pellet, mg: @fish * stage.grams.units * 10 }
}

// A week `follows_on` if the one before it has just been planned, for the same fish and table.
pub fn plan_week(
  earlier: [Delivery],
  shoal: Shoal,
  feed: FeedTable,
  week: Week,
  status: Status,
  follows_on: Bool = false,
) -> Delivery {
  claim result.week == week and result.status == status
  claim if not follows_on or ends_planned_right(earlier, shoal, feed) {
    is_planned_right(result, earlier, shoal, feed)
  }

  // Nobody is sent feed for an empty cage, or a sack that they won't open that week.
  claim if shoal.fish == 0 {
    every portion in result.portions { portion.sacks == 0 }
  }

  claim every portion in result.portions {
    portion.sacks == 0 or portion.left_mg() < feed.sack_kg * mg_per_kg
  }

  age = weeks.age_on_boat_day(shoal.stocked_on, week)
  portions = pellets_in_week(shoal, feed, age).map(pellet => {
    carried_mg = carried_over_mg(earlier, shoal, feed, pellet, follows_on)
    wanted_mg = weekly_ration_mg(shoal, feed, age, pellet)

    // A cage that was emptied in midweek has eaten its leftovers, but is owed nothing more.
    ration_mg = if shoal.fish == 0 { min(wanted_mg, carried_mg) } else { wanted_mg }
    sacks = if status.gets_sacks() { sacks_for(ration_mg - carried_mg, feed.sack_kg) } else { 0 }
    Portion { pellet, ration_mg, carried_mg, sacks, sack_kg: feed.sack_kg }
  })

  Delivery { week, fish: shoal.fish, portions, status }
}

// The same, but a boat that's been saved as `gone` isn't planned again. Its figures may be older
// than the count or the table, so the week after it can't follow on from them.
pub fn keep_or_plan(
  earlier: [Delivery],
  shoal: Shoal,
  feed: FeedTable,
  gone: Unmarked?,
  week: Week,
  status: Status,
  follows_on: Bool = false,
) -> Delivery {
  claim result.week == week and result.status == status
  claim if not follows_on
      or (earlier.last() is some(latest)
        and is_right(latest, earlier[..earlier.size - 1], shoal, feed, gone)) {
    is_right(result, earlier, shoal, feed, gone)
  }

  if gone is some(boat) and boat.week == week { return boat.with_status(status) }
  follows_gone = gone?.week == earlier.last()?.week
  plan_week(earlier, shoal, feed, week, status, follows_on: follows_on and not follows_gone)
}

// Adds `count` weeks to a plan, of which the first is `first_week`.
pub fn extended(
  earlier: [Delivery],
  shoal: Shoal,
  feed: FeedTable,
  gone: Unmarked?,
  first_week: Week,
  count: Size,
  status: Status,
) -> List<Delivery> {
  claim result.size == earlier.size + count and result[..earlier.size] == earlier
  claim every at in earlier.size..result.size {
    result[at].week == first_week + at - earlier.size
      and result[at].status == status
      and is_right(result[at], result[..at], shoal, feed, gone)
  }

  claim is_worked_out(result, earlier.size, shoal, feed, gone)

  var plan: List<Delivery> = earlier
  for week in first_week..first_week + count {
    plan.push(keep_or_plan(plan, shoal, feed, gone, week, status, follows_on: week > first_week))
  }

  plan
}

// `age` is the fish's age on the Monday, in days.
fn pellets_in_week(shoal: Shoal, feed: FeedTable, age: Int) -> List<Pellet> {
  claim every i in 0..result.size {
    every j in 0..i { result[i] != result[j] }
  }

  claim every day in max(age, 0)..age + 7 { result.has(shoal.feeding(feed, day).pellet) }

  var pellets = List<Pellet>()
  for day in max(age, 0)..age + 7 {
    pellet = shoal.feeding(feed, day).pellet
    if not pellets.has(pellet) { pellets.push(pellet) }
  }

  pellets
}

// How much of this pellet the fish eat in the week.
fn weekly_ration_mg(shoal: Shoal, feed: FeedTable, age: Int, pellet: Pellet) -> Size {
  claim result == eaten_in_week(shoal, feed, age, pellet)

  var total_mg = 0
  for weekday in 0..7 {
    if age + weekday < 0 { continue }
    feeding = shoal.feeding(feed, age + weekday)
    if feeding.pellet == pellet { total_mg += feeding.mg }
  }

  total_mg
}

// A week that has just been planned already says what it leaves, which saves going through every
// day since the shed again, unless there's been a stocktake since its boat.
fn carried_over_mg(
  earlier: [Delivery],
  shoal: Shoal,
  feed: FeedTable,
  pellet: Pellet,
  follows_on: Bool,
) -> Size {
  claim if not follows_on or ends_planned_right(earlier, shoal, feed) {
    result == in_store(earlier, shoal, feed, pellet)
  }

  if counted_mg(earlier.size, shoal, feed, pellet) is some(mg) { return mg }
  if follows_on and earlier.size > (shoal.shed?.weeks else 0) {
    portions = earlier[earlier.size - 1].portions
    if portions.first_where(it => it.pellet == pellet) is some(portion) { return portion.left_mg() }
  }

  leftover_mg(earlier, shoal, feed, pellet)
}

// A week that runs short uses up the leftovers, but leaves no debt for the next.
fn leftover_mg(earlier: [Delivery], shoal: Shoal, feed: FeedTable, pellet: Pellet) -> Size {
  claim result == in_store(earlier, shoal, feed, pellet)

  start = min(shoal.shed?.weeks else 0, earlier.size)
  in_shed_mg = if shoal.shed is some(shed) { shed.mg_of(pellet) } else { 0 }
  var left_mg: Int = counted_mg(start, shoal, feed, pellet) else in_shed_mg
  for at in start..earlier.size {
    invariant left_mg == in_store(earlier[..at], shoal, feed, pellet)

    if counted_mg(at + 1, shoal, feed, pellet) is some(mg) {
      left_mg = mg
      continue
    }

    portion = earlier[at].portions.first_where(it => it.pellet == pellet) else continue
    loaded_mg = portion.sacks * portion.sack_kg * mg_per_kg
    left_mg = max(0, left_mg + loaded_mg - fed_mg(earlier[at], portion, shoal, feed))
  }

  left_mg
}

// What remains of a stocktake that came after this many boats, by the morning of the next.
fn counted_mg(boats: Size, shoal: Shoal, feed: FeedTable, pellet: Pellet) -> Size? {
  count = try shoal.count_after(boats, pellet)
  max(0, count.mg - fed_between_mg(shoal, feed, pellet, count.age, count.boat_age))
}

// A week that's marked or has gone keeps its ration, though a later count or feed table changes
// what's fed. With no shed there's no record of that, so it counts as fed what it shows.
fn fed_mg(delivery: Delivery, portion: Portion, shoal: Shoal, feed: FeedTable) -> Size {
  claim result == fed_in(delivery, portion, shoal, feed)

  if shoal.shed is none { return portion.ration_mg }
  age = weeks.age_on_boat_day(shoal.stocked_on, delivery.week)
  weekly_ration_mg(shoal, feed, age, portion.pellet)
}

// What the farmer has of one size on the morning that the fish are this age, which is after the
// last boat in `gone`, and no later than the next. It's negative if the fish have gone without.
pub fn balance_mg(
  gone: [Delivery],
  shoal: Shoal,
  feed: FeedTable,
  pellet: Pellet,
  age: Int,
) -> Int {
  claim result == balance(gone, shoal, feed, pellet, age)

  if shoal.count_after(gone.size, pellet) is some(count) {
    return count.mg - fed_between_mg(shoal, feed, pellet, count.age, age)
  }

  if gone.size <= (shoal.shed?.weeks else 0) { return leftover_mg(gone, shoal, feed, pellet) }
  latest = gone[gone.size - 1]
  before_mg = leftover_mg(gone[..gone.size - 1], shoal, feed, pellet)
  portion = latest.portions.first_where(it => it.pellet == pellet) else return before_mg
  from_age = weeks.age_on_boat_day(shoal.stocked_on, latest.week)
  before_mg
    + portion.sacks * portion.sack_kg * mg_per_kg
    - fed_between_mg(shoal, feed, pellet, from_age, age)
}

fn fed_between_mg(
  shoal: Shoal,
  feed: FeedTable,
  pellet: Pellet,
  from_age: Int,
  until_age: Int,
) -> Size {
  claim result == eaten_between(shoal, feed, pellet, from_age, until_age)

  var total_mg = 0
  for age in max(from_age, 0)..until_age {
    invariant total_mg == eaten_between(shoal, feed, pellet, from_age, age)

    feeding = shoal.feeding(feed, age)
    if feeding.pellet == pellet { total_mg += feeding.mg }
  }

  total_mg
}

pub fn shed_after(past: [Delivery], shoal: Shoal, feed: FeedTable) -> Shed {
  claim result.weeks == past.size
  claim every pellet: Pellet { result.mg_of(pellet) == in_store(past, shoal, feed, pellet) }

  pellets = Set.of(pellets_in(past) + shoal.pellets_stocked()).into_list()
  prove every pellet: Pellet {
    pellets.has(pellet) or in_store(past, shoal, feed, pellet) == 0
  } by {
    other_sizes_have_none(past, shoal, feed, pellet)
  }

  stocks = pellets.map(pellet => Stock { pellet, mg: leftover_mg(past, shoal, feed, pellet) })
  Shed { weeks: past.size, stocks }
}

pub fn pellets_in(plan: [Delivery]) -> List<Pellet> {
  claim every pellet: Pellet { result.has(pellet) == has_size(plan, pellet) }

  plan.flat_map(it => it.portions.map(portion => portion.pellet))
}

// The sizes that are in the shed or in any stocktake.
pub fn Shoal.pellets_stocked(self) -> List<Pellet> {
  claim every pellet: Pellet {
    if @has_stocked(pellet) { result.has(pellet) }
  }

  var pellets = @stocktakes.value.flat_map(it => it.findings.map(finding => finding.pellet))
  if @shed is some(shed) { pellets.append(shed.stocks.map(it => it.pellet)) }
  Set.of(pellets).into_list()
}

// ## What the claims mean

// Each pellet size that the fish eat that week is listed once, with their ration of it and what
// remains of that size. If the week gets sacks, they're the fewest that cover the difference.
pub spec fn is_planned_right(
  delivery: Delivery,
  earlier: [Delivery],
  shoal: Shoal,
  feed: FeedTable,
) -> Bool {
  age = weeks.monday_of(delivery.week) - shoal.stocked_on.day_number()
  portions = delivery.portions
  Int.min_value() <= age <= Int.max_value() - 7
    and delivery.fish == shoal.fish
    and (every i in 0..portions.size {
      every j in 0..i { portions[i].pellet != portions[j].pellet }
    })
    and (every day in max(age, 0)..age + 7 {
      any portion in portions { portion.pellet == shoal.feeding(feed, day).pellet }
    })
    and (every portion in portions {
      wanted_mg = eaten_in_week(shoal, feed, age, portion.pellet)
      portion.ration_mg
          == (if shoal.fish > 0 { wanted_mg } else { min(wanted_mg, portion.carried_mg) })
        and portion.carried_mg == in_store(earlier, shoal, feed, portion.pellet)
        and portion.sack_kg == feed.sack_kg
        and (if delivery.status is :planned | :loaded(_) {
          covers(portion, portion.sacks)
            and (portion.sacks == 0 or not covers(portion, portion.sacks - 1))
        } else {
          portion.sacks == 0
        })
    })
}

// A boat that's been saved as gone stays as it went, and any other week is planned right.
pub spec fn is_right(
  delivery: Delivery,
  earlier: [Delivery],
  shoal: Shoal,
  feed: FeedTable,
  gone: Unmarked?,
) -> Bool {
  if gone is some(boat) and boat.week == delivery.week {
    delivery == boat.with_status(delivery.status)
  } else {
    is_planned_right(delivery, earlier, shoal, feed)
  }
}

pub spec fn has_size(plan: [Delivery], pellet: Pellet) -> Bool {
  any delivery in plan {
    any portion in delivery.portions { portion.pellet == pellet }
  }
}

pub spec fn Shoal.has_stocked(self, pellet: Pellet) -> Bool {
  (@shed is some(shed) and any stock in shed.stocks { stock.pellet == pellet })
    or any stocktake in @stocktakes.value {
      any it in stocktake.findings { it.pellet == pellet }
    }
}

pub spec fn are_oldest_first(stocktakes: [Stocktake]) -> Bool {
  every i in 0..stocktakes.size {
    every j in 0..i {
      stocktakes[j].on.day_number() <= stocktakes[i].on.day_number()
    }
  }
}

spec fn ends_planned_right(plan: [Delivery], shoal: Shoal, feed: FeedTable) -> Bool {
  plan.last() is some(latest) and is_planned_right(latest, plan[..plan.size - 1], shoal, feed)
}

spec fn covers(portion: Portion, sacks: Int) -> Bool {
  portion.carried_mg + sacks * portion.sack_kg * 1_000_000 >= portion.ration_mg
}

spec fn eaten_in_week(shoal: Shoal, feed: FeedTable, age: Int, pellet: Pellet) -> Int {
  range_list(0, 7).sum(weekday => {
    feeding = shoal.feeding(feed, age + weekday)
    if age + weekday >= 0 and feeding.pellet == pellet { feeding.mg } else { 0 }
  })
}

spec fn eaten_between(
  shoal: Shoal,
  feed: FeedTable,
  pellet: Pellet,
  from_age: Int,
  until_age: Int,
) -> Int {
  claim result >= 0

  if until_age <= max(from_age, 0) { return 0 }
  if until_age > Int.max_value() { return 0 }  // The code can't be asked.
  feeding = shoal.feeding(feed, until_age - 1)
  eaten_between(shoal, feed, pellet, from_age, until_age - 1)
    + if feeding.pellet == pellet { feeding.mg } else { 0 }
}

// The fish's age on the day of the boat that follows this many.
spec fn Shoal.boat_age(self, boats: Int) -> Int {
  weeks.monday_of(@first_week + boats) - @stocked_on.day_number()
}

// The weight found, and the fish's age then, at the size's latest stocktake in the seven days that
// end on that boat's Monday. For the first boat, any earlier day will do.
spec fn Shoal.counted_after(self, boats: Int, pellet: Pellet) -> (Int, Int)? {
  (all, boat_day) = (@stocktakes.value, weeks.monday_of(@first_week + boats))
  if boats > 0 and (try all.last()).on.day_number() <= boat_day - 7 { return none }
  latest = try all.last_where(it => {
    it.on.day_number() <= boat_day
      and (boats == 0 or boat_day - 7 < it.on.day_number())
      and it.finding(pellet) is not none
  })

  day = latest.on.day_number()
  if @shed is some(shed) and shed.weeks > 0 and day < weeks.monday_of(@first_week + shed.weeks) {
    return none
  }

  ((try latest.finding(pellet)).found_mg, day - @stocked_on.day_number())
}

// What a farmer has of one size. They start with its latest stocktake, or else with their shed.
// From then on, they take each boat's sacks, and feed what they're told to until it runs out.
pub spec fn in_store(deliveries: [Delivery], shoal: Shoal, feed: FeedTable, pellet: Pellet) -> Int {
  claim result >= 0

  if shoal.counted_after(deliveries.size, pellet) is some((mg, age)) {
    return max(0, mg - eaten_between(shoal, feed, pellet, age, shoal.boat_age(deliveries.size)))
  }

  if shoal.shed is some(shed) and deliveries.size <= shed.weeks { return shed.mg_of(pellet) }
  latest = deliveries.last() else return 0
  before = in_store(deliveries[..deliveries.size - 1], shoal, feed, pellet)
  portion = latest.portions.first_where(it => it.pellet == pellet) else return before
  max(
    0,
    before + portion.sacks * portion.sack_kg * 1_000_000 - fed_in(latest, portion, shoal, feed),
  )
}

// The same, part of the way to the next boat, and before it's kept from going below nothing.
pub spec fn balance(
  gone: [Delivery],
  shoal: Shoal,
  feed: FeedTable,
  pellet: Pellet,
  age: Int,
) -> Int {
  if shoal.counted_after(gone.size, pellet) is some((mg, from_age)) {
    return mg - eaten_between(shoal, feed, pellet, from_age, age)
  }

  if gone.size <= (shoal.shed?.weeks else 0) { return in_store(gone, shoal, feed, pellet) }
  latest = gone[gone.size - 1]
  before = in_store(gone[..gone.size - 1], shoal, feed, pellet)
  portion = latest.portions.first_where(it => it.pellet == pellet) else return before
  boat_age = weeks.age_on_boat_day(shoal.stocked_on, latest.week)
  before
    + portion.sacks * portion.sack_kg * 1_000_000
    - eaten_between(shoal, feed, pellet, boat_age, age)
}

spec fn fed_in(delivery: Delivery, portion: Portion, shoal: Shoal, feed: FeedTable) -> Int {
  if shoal.shed is none { return portion.ration_mg }
  age = weeks.monday_of(delivery.week) - shoal.stocked_on.day_number()
  if not (Int.min_value() <= age <= Int.max_value() - 6) { return 0 }  // The code would panic.
  eaten_in_week(shoal, feed, age, portion.pellet)
}

// Each of these weeks, from the one at `start` on, is what `keep_or_plan` makes of those before it.
pub spec fn is_worked_out(
  plan: [Delivery],
  start: Int,
  shoal: Shoal,
  feed: FeedTable,
  gone: Unmarked?,
) -> Bool {
  every at in max(start, 0)..plan.size {
    (week, status) = (plan[at].week, plan[at].status)
    keep_or_plan(plan[..at], shoal, feed, gone, week, status, follows_on: at > start) returns _
      and plan[at]
        == keep_or_plan(plan[..at], shoal, feed, gone, week, status, follows_on: at > start)
  }
}

// Two plans that begin alike go on alike, for as long as their weeks have the same statuses.
pub proof fn plans_agree(
  a: [Delivery],
  b: [Delivery],
  start: Int,
  end: Int,
  shoal: Shoal,
  feed: FeedTable,
  gone: Unmarked?,
) {
  require 0 <= start <= end <= min(a.size, b.size) and a[..start] == b[..start]
  require is_worked_out(a, start, shoal, feed, gone) and is_worked_out(b, start, shoal, feed, gone)
  require every at in start..end { a[at].week == b[at].week and a[at].status == b[at].status }
  claim a[..end] == b[..end]

  if end > start { plans_agree(a, b, start, end - 1, shoal, feed, gone) }
}

pub proof fn other_sizes_have_none(
  plan: [Delivery],
  shoal: Shoal,
  feed: FeedTable,
  pellet: Pellet,
) {
  claim has_size(plan, pellet)
    or shoal.has_stocked(pellet)
    or in_store(plan, shoal, feed, pellet) == 0

  if plan.size > 0 {
    other_sizes_have_none(plan[..plan.size - 1], shoal, feed, pellet)
  }
}

// The claims above leave it to `counted_after` to find the stocktake. This says that it's the
// size's latest, which replaces all that came before it, and that each boat from that day on adds
// to it.
pub proof fn latest_stocktake_holds(
  gone: [Delivery],
  shoal: Shoal,
  feed: FeedTable,
  pellet: Pellet,
  at: Size,
  finding: Finding,
) {
  spec all = shoal.stocktakes.value

  require at < all.size and all[at].finding(pellet) == finding
  require every i in at + 1..all.size { all[i].finding(pellet) is none }
  require are_oldest_first(all)

  spec (day, stocked) = (all[at].on.day_number(), shoal.stocked_on.day_number())
  spec boat_day = weeks.monday_of(shoal.first_week + gone.size)

  require day <= boat_day and (gone.is_empty() or boat_day - 7 < day)
  require shoal.shed is some(shed)
    and (shed.weeks == 0 or weeks.monday_of(shoal.first_week + shed.weeks) <= day)

  claim every age: Int {
    balance(gone, shoal, feed, pellet, age)
      == finding.found_mg - eaten_between(shoal, feed, pellet, day - stocked, age)
  }

  claim in_store(gone, shoal, feed, pellet)
    == max(0, balance(gone, shoal, feed, pellet, boat_day - stocked))
  claim every boats: Size {
    boats <= gone.size or shoal.counted_after(boats, pellet) is none
  }
}
