// What a farmer has left of each pellet size: their shed or their latest stocktake, plus the sacks
// of the boats since, less each day's feed.
import time { Date }
import ../share/delivery { Delivery, mg_per_kg, Portion }
import ../share/feed_table { FeedTable, Pellet }
import ../share/stocktake { Finding, Stocktake }
import ../share/weeks { Week }
import ./shoal { Shoal }

pub data Stock { pellet: Pellet, mg: Size }

// What a farmer has left after the first `weeks` weeks of an order.
pub data Shed { weeks: Size = 0, stocks: List<Stock> = [] }

fn Shed.mg_of(self, pellet: Pellet) -> Size {
  @stocks.first_where(it => it.pellet == pellet)?.mg else 0
}

// Oldest first. A cage is copied whenever it's read, and its copies share these.
pub type Stocktakes = Frozen<List<Stocktake>>

// All that a cage's leftovers are worked out from, apart from its boats and the feed table. It
// `is_fed_as_shown` only while it's being upgraded, since an older release has no record of what
// each day was fed.
pub data Ledger {
  shoal: Shoal,
  first_week: Week = 0,
  shed: Shed = Shed {},
  stocktakes: Stocktakes = Frozen.of([]),
  is_fed_as_shown: Bool = false,
}

// A week that runs short uses up the leftovers, but leaves no debt for the next.
pub fn leftover_mg(earlier: [Delivery], ledger: Ledger, feed: FeedTable, pellet: Pellet) -> Size {
  claim result == in_store(earlier, ledger, feed, pellet)

  start = min(ledger.shed.weeks, earlier.size)
  var left_mg: Int = counted_mg(start, ledger, feed, pellet) else ledger.shed.mg_of(pellet)
  for at in start..earlier.size {
    invariant left_mg == in_store(earlier[..at], ledger, feed, pellet)

    if counted_mg(at + 1, ledger, feed, pellet) is some(mg) {
      left_mg = mg
      continue
    }

    portion = earlier[at].portions.first_where(it => it.pellet == pellet) else continue
    loaded_mg = portion.sacks * portion.sack_kg * mg_per_kg
    left_mg = max(0, left_mg + loaded_mg - fed_mg(earlier[at], portion, ledger, feed))
  }

  left_mg
}

// A week that's marked or has gone keeps its ration, though a later count or feed table changes
// what's fed.
fn fed_mg(delivery: Delivery, portion: Portion, ledger: Ledger, feed: FeedTable) -> Size {
  claim result == fed_in(delivery, portion, ledger, feed)

  if ledger.is_fed_as_shown { return portion.ration_mg }
  age = weeks.age_on_boat_day(ledger.shoal.stocked_on, delivery.week)
  ledger.shoal.weekly_ration_mg(feed, age, portion.pellet)
}

// What the farmer has of one size on the morning that the fish are this age, which is after the
// last boat that's `delivered`, and no later than the next. It's negative if the fish have gone
// without.
pub fn balance_mg(
  delivered: [Delivery],
  ledger: Ledger,
  feed: FeedTable,
  pellet: Pellet,
  age: Int,
) -> Int {
  claim result == balance(delivered, ledger, feed, pellet, age)

  if ledger.count_after(delivered.size, pellet) is some(count) {
    return count.mg - ledger.shoal.fed_between_mg(feed, pellet, count.age, age)
  }

  if delivered.size <= ledger.shed.weeks { return leftover_mg(delivered, ledger, feed, pellet) }
  latest = delivered[delivered.size - 1]
  before_mg = leftover_mg(delivered[..delivered.size - 1], ledger, feed, pellet)
  portion = latest.portions.first_where(it => it.pellet == pellet) else return before_mg
  from_age = weeks.age_on_boat_day(ledger.shoal.stocked_on, latest.week)
  before_mg
    + portion.sacks * portion.sack_kg * mg_per_kg
    - ledger.shoal.fed_between_mg(feed, pellet, from_age, age)
}

pub fn shed_after(past: [Delivery], ledger: Ledger, feed: FeedTable) -> Shed {
  claim result.weeks == past.size
  claim every pellet: Pellet { result.mg_of(pellet) == in_store(past, ledger, feed, pellet) }

  pellets = Set.of(pellets_in(past) + ledger.pellets_stocked()).into_list()
  prove every pellet: Pellet {
    pellets.has(pellet) or in_store(past, ledger, feed, pellet) == 0
  } by {
    other_sizes_have_none(past, ledger, feed, pellet)
  }

  stocks = pellets.map(pellet => Stock { pellet, mg: leftover_mg(past, ledger, feed, pellet) })
  Shed { weeks: past.size, stocks }
}

pub fn pellets_in(plan: [Delivery]) -> List<Pellet> {
  claim every pellet: Pellet { result.has(pellet) == has_size(plan, pellet) }

  plan.flat_map(it => it.portions.map(portion => portion.pellet))
}

// The sizes that are in the shed or in any stocktake.
pub fn Ledger.pellets_stocked(self) -> List<Pellet> {
  claim every pellet: Pellet {
    if @has_stocked(pellet) { result.has(pellet) }
  }

  var pellets = @stocktakes.value.flat_map(it => it.findings.map(finding => finding.pellet))
  pellets.append(@shed.stocks.map(it => it.pellet))
  Set.of(pellets).into_list()
}

// ## Stocktakes

// What remains of a stocktake that came after this many boats, by the morning of the next.
pub fn counted_mg(boats: Size, ledger: Ledger, feed: FeedTable, pellet: Pellet) -> Size? {
  count = try ledger.count_after(boats, pellet)
  max(0, count.mg - ledger.shoal.fed_between_mg(feed, pellet, count.age, count.boat_age))
}

// What a stocktake found of one size, with the fish's age that day, and on the next boat's.
data Count { mg: Size, age: Int, boat_age: Int }

// The latest stocktake of this size that came after just this many of the order's boats. One from
// before the shed's Monday is left out, since the shed has what remained of it.
fn Ledger.count_after(self, boats: Size, pellet: Pellet) -> Count? {
  claim if result is some(count) {
    @counted_after(boats, pellet) is some((mg, age))
      and count.mg == mg
      and count.age == age
      and count.boat_age == @boat_age(boats)
  } else {
    @counted_after(boats, pellet) is none
  }

  // Most of a plan comes after the last stocktake, and needn't look through them all.
  if @boats_before((try @stocktakes.value.last()).on) < boats { return none }
  stocktake = try @stocktakes.value.last_where(it => {
    @boats_before(it.on) == boats and it.finding(pellet) is not none
  })

  if @shed.weeks > 0 and weeks.week_of(stocktake.on) < @first_week + @shed.weeks { return none }
  Count {
    mg: (try stocktake.finding(pellet)).found_mg,
    age: time.days_between(@shoal.stocked_on, stocktake.on),
    boat_age: weeks.age_on_boat_day(@shoal.stocked_on, @first_week + boats),
  }
}

fn Ledger.boats_before(self, day: Date) -> Int { max(0, weeks.next_boat(day) - @first_week) }

// ## What the claims mean

// What a farmer has of one size. They start with its latest stocktake, or else with their shed.
// From then on, they take each boat's sacks, and feed what they're told to until it runs out.
pub spec fn in_store(
  deliveries: [Delivery],
  ledger: Ledger,
  feed: FeedTable,
  pellet: Pellet,
) -> Int {
  claim result >= 0

  if ledger.counted_after(deliveries.size, pellet) is some((mg, age)) {
    return max(
      0,
      mg - ledger.shoal.eaten_between(feed, pellet, age, ledger.boat_age(deliveries.size)),
    )
  }

  if deliveries.size <= ledger.shed.weeks { return ledger.shed.mg_of(pellet) }
  latest = deliveries[deliveries.size - 1]
  before = in_store(deliveries[..deliveries.size - 1], ledger, feed, pellet)
  portion = latest.portions.first_where(it => it.pellet == pellet) else return before
  max(
    0,
    before + portion.sacks * portion.sack_kg * 1_000_000 - fed_in(latest, portion, ledger, feed),
  )
}

// The same, part of the way to the next boat, and before it's kept from going below nothing.
pub spec fn balance(
  delivered: [Delivery],
  ledger: Ledger,
  feed: FeedTable,
  pellet: Pellet,
  age: Int,
) -> Int {
  if ledger.counted_after(delivered.size, pellet) is some((mg, from_age)) {
    return mg - ledger.shoal.eaten_between(feed, pellet, from_age, age)
  }

  if delivered.size <= ledger.shed.weeks { return in_store(delivered, ledger, feed, pellet) }
  latest = delivered[delivered.size - 1]
  before = in_store(delivered[..delivered.size - 1], ledger, feed, pellet)
  portion = latest.portions.first_where(it => it.pellet == pellet) else return before
  boat_age = weeks.age_on_boat_day(ledger.shoal.stocked_on, latest.week)
  before
    + portion.sacks * portion.sack_kg * 1_000_000
    - ledger.shoal.eaten_between(feed, pellet, boat_age, age)
}

spec fn fed_in(delivery: Delivery, portion: Portion, ledger: Ledger, feed: FeedTable) -> Int {
  if ledger.is_fed_as_shown { return portion.ration_mg }
  age = weeks.monday_of(delivery.week) - ledger.shoal.stocked_on.day_number()
  if not (Int.min_value() <= age <= Int.max_value() - 6) { return 0 }  // The code would panic.
  ledger.shoal.eaten_in_week(feed, age, portion.pellet)
}

// The weight found, and the fish's age then, at the size's latest stocktake in the seven days that
// end on that boat's Monday. For the first boat, any earlier day will do.
spec fn Ledger.counted_after(self, boats: Int, pellet: Pellet) -> (Int, Int)? {
  (all, boat_day) = (@stocktakes.value, weeks.monday_of(@first_week + boats))
  if boats > 0 and (try all.last()).on.day_number() <= boat_day - 7 { return none }
  latest = try all.last_where(it => {
    it.on.day_number() <= boat_day
      and (boats == 0 or boat_day - 7 < it.on.day_number())
      and it.finding(pellet) is not none
  })

  day = latest.on.day_number()
  if @shed.weeks > 0 and day < weeks.monday_of(@first_week + @shed.weeks) { return none }

  ((try latest.finding(pellet)).found_mg, day - @shoal.stocked_on.day_number())
}

// The fish's age on the day of the boat that follows this many.
spec fn Ledger.boat_age(self, boats: Int) -> Int {
  weeks.monday_of(@first_week + boats) - @shoal.stocked_on.day_number()
}

pub spec fn has_size(plan: [Delivery], pellet: Pellet) -> Bool {
  any delivery in plan {
    any portion in delivery.portions { portion.pellet == pellet }
  }
}

pub spec fn Ledger.has_stocked(self, pellet: Pellet) -> Bool {
  (any stock in @shed.stocks { stock.pellet == pellet }) or any stocktake in @stocktakes.value {
    any it in stocktake.findings { it.pellet == pellet }
  }
}

spec fn are_oldest_first(stocktakes: [Stocktake]) -> Bool {
  every i in 0..stocktakes.size {
    every j in 0..i {
      stocktakes[j].on.day_number() <= stocktakes[i].on.day_number()
    }
  }
}

// ## Lemmas

pub proof fn other_sizes_have_none(
  plan: [Delivery],
  ledger: Ledger,
  feed: FeedTable,
  pellet: Pellet,
) {
  claim has_size(plan, pellet)
    or ledger.has_stocked(pellet)
    or in_store(plan, ledger, feed, pellet) == 0

  if plan.size > 0 {
    other_sizes_have_none(plan[..plan.size - 1], ledger, feed, pellet)
  }
}

// The claims above leave it to `counted_after` to find the stocktake. This says that it's the
// size's latest, which replaces all that came before it, and that each boat from that day on adds
// to it.
pub proof fn latest_stocktake_holds(
  delivered: [Delivery],
  ledger: Ledger,
  feed: FeedTable,
  pellet: Pellet,
  at: Size,
  finding: Finding,
) {
  spec all = ledger.stocktakes.value

  require at < all.size and all[at].finding(pellet) == finding
  require every i in at + 1..all.size { all[i].finding(pellet) is none }
  require are_oldest_first(all)

  spec (day, stocked) = (all[at].on.day_number(), ledger.shoal.stocked_on.day_number())
  spec boat_day = weeks.monday_of(ledger.first_week + delivered.size)

  require day <= boat_day and (delivered.is_empty() or boat_day - 7 < day)
  require ledger.shed.weeks == 0 or weeks.monday_of(ledger.first_week + ledger.shed.weeks) <= day

  claim every age: Int {
    balance(delivered, ledger, feed, pellet, age)
      == finding.found_mg - ledger.shoal.eaten_between(feed, pellet, day - stocked, age)
  }

  claim in_store(delivered, ledger, feed, pellet)
    == max(0, balance(delivered, ledger, feed, pellet, boat_day - stocked))
  claim every boats: Size {
    boats <= delivered.size or ledger.counted_after(boats, pellet) is none
  }
}
