// A season of whatever a farmer and the depot might do, in any order.
import ../share/delivery { Portion }
import ../share/feed_table { DailyRation, Pellet, SackKg }
import ../share/order { Order }
import ../share/stocktake { Entry, FoundKg }
import ./cage { Report }
import ./shortages
import ./stocktaking
import ./testing/samples { day }

type Days = Int where 1 <= it <= 9
type Few = Int where 1 <= it <= 3
type Percent = Int where 0 <= it <= 100

// It says which boat a step is for.
type Which = this_weeks | next_weeks

type Step =
  | wait(Days)
  | count(Percent)
  | resize_sacks(SackKg)
  | new_rows(shift: Few, grams: Few)
  | load(Which)
  | miss(Which)
  | take_back(Which)
  | stocktake(size: Few, kg: Percent)

// `fixed` is a clerk's own record of each week that's been marked or is over, as it was then.
// `packed` has each week as it stood when it was marked or its Monday ended, whichever came first,
// and `tables` has the feed table of that time. `fed` has each day's pellet size and milligrams, by
// its number. `found` has each day's latest stocktakes, by size.
type Season {
  cage: Cage,
  feed: FeedTable,
  today: Date,
  steps_taken: Int = 0,
  fixed: Map<Week, Delivery> = Map(),
  packed: Map<Week, Delivery> = Map(),
  tables: Map<Week, FeedTable> = Map(),
  fed: Map<Int, (Int, Int)> = Map(),
  found: Map<Int, Map<Int, Int>> = Map(),
}

// What the farmer was told to feed on that day, or will be if nothing changes.
fn Season.meal(self, day_number: Int) -> (Int, Int) {
  if @fed.get(day_number) is some(meal) { return meal }
  age = day_number - @cage.order.stocked_on.day_number()
  table = @tables.get(weeks.week_of(Date.from_day_number(day_number))) else @feed
  fish = if age < 0 { 0 } else { @cage.fish }
  (table.stage_at(age).pellet.units, fish * @feed.stage_at(age).grams.units * 10)
}

fn Season.plan(self) -> List<Delivery> { @cage.plan(@feed, weeks.week_of(@today)) }

fn Season.week(self, which: Which) -> Week { weeks.week_of(@today) + Int(which) }

fn Season.record(edit self, is_wanted: fn(Week) -> Bool) {
  for delivery in @plan() {
    if is_wanted(delivery.week) and not @fixed.has(delivery.week) {
      @fixed[delivery.week] = delivery
    }
  }
}

fn Season.has_gone(self, week: Week) -> Bool { weeks.boat_day(week) < @today }

fn Season.pack(edit self, plan: [Delivery], week: Week) {
  delivery = plan.first_where(it => it.week == week) else return
  _ = @packed.get_or_insert(week, delivery)
  _ = @tables.get_or_insert(week, @feed)
}

fn Season.apply(edit self, step: Step) {
  @steps_taken += 1
  signed = Mark { by: "Sam", at: @today.start_of_day() + 1ms * @steps_taken }
  match step {
    :wait(days) => {
      for _ in 0..days {
        @fed[@today.day_number()] = @meal(@today.day_number())
        if @today == @today.monday() { @pack(@plan(), @week(:this_weeks)) }
        @today = @today.plus_days(1) else panic("a season is short")
      }

      this_week = weeks.week_of(@today)
      @record(week => week < this_week)
    }
    :count(percent) => {
      fish = @cage.order.fish * percent / 100
      @cage = @cage.with_report(Report { on: @today, kind: :recount, was: @cage.fish, fish }, @feed)
    }
    :resize_sacks(sack_kg) => {
      @cage = @cage.with_snapshot(@feed, @today)
      @feed.sack_kg = sack_kg
    }
    :new_rows(shift, grams) => {
      @cage = @cage.with_snapshot(@feed, @today)
      for edit stage in @feed.stages {
        stage.pellet = Pellet.units(10 + (stage.id + shift) % 3 * 10)
        stage.grams = DailyRation.units(grams * 25 + stage.id)
      }
    }
    :load(which) | :miss(which) => {
      marked_week = @week(which)
      outcome: Outcome = if step is :load(_) { :loaded } else { :missed }
      before = @plan()
      @cage = mark(@cage, @feed, @today, marked_week, outcome, signed)
      @record(week => week == marked_week)
      @pack(before, marked_week)
    }
    :take_back(which) => {
      @cage = undo(@cage, @feed, @week(which), @today)
      _ = @fixed.swap_remove(@week(which))
      if not @has_gone(@week(which)) {
        _ = @packed.swap_remove(@week(which))
        _ = @tables.swap_remove(@week(which))
      }
    }
    :stocktake(size, kg) => {
      before = @plan()
      entry = Entry { pellet: Pellet.units(size * 10), kg: FoundKg.units(kg * 10) }
      @cage = stocktaking.record(@cage, @feed, @today, signed.at, [entry])
      @found.get_or_insert(@today.day_number(), Map())[size * 10] = kg * 1_000_000
      for at, delivery in @plan() {
        is_open = before[at].status is :planned and weeks.boat_day(delivery.week) >= @today
        expect is_open or delivery == before[at]
      }
    }
  }
}

fn Season.check_on_hand(self, left_mg: Map<Int, Int>) {
  stocks = stocktaking.expected(@cage, @plan(), @feed, @today)
  expect stocks.all(it => it.mg == (left_mg.get(it.pellet.units) else 0))
  expect left_mg.all((size, mg) => mg == 0 or stocks.any(it => it.pellet.units == size))
}

// Whether the farmer should be told if this size runs short in this week.
fn Season.warns_of(self, week: Week, size: Int) -> Bool {
  counts = @found.filter((number, _) => weeks.week_of(Date.from_day_number(number)) == week)
  if week < @week(:this_weeks) { return false }
  if week < @cage.first_week { return counts.any((_, sizes) => sizes.has(size)) }
  is_missed = @cage.missed().any(it => it.week == week)
  counts.size > 0 or (@packed.has(week) and not is_missed)
}

// Checks a week's figures against what's there on its Monday, and then adds its sacks.
fn Season.unload(self, delivery: Delivery, edit left_mg: Map<Int, Int>) {
  if @fixed.get(delivery.week) is some(recorded) { expect delivery == recorded }
  if @packed.get(delivery.week) is some(packed) {
    has_sacks = delivery.status is :planned | :loaded(_)
    expect delivery.fish == packed.fish
    expect delivery.portions
      == packed.portions.map(it => Portion { ..it, sacks: if has_sacks { it.sacks } else { 0 } })
  }

  meals = List.filled_by(7, weekday => @meal(weeks.boat_day(delivery.week).day_number() + weekday))
  unstocked_days = max(0, time.days_between(weeks.boat_day(delivery.week), @cage.order.stocked_on))
  for (size, _) in meals[unstocked_days..] {
    expect delivery.portions.any(it => it.pellet.units == size)
  }

  for portion in delivery.portions {
    edit stock = left_mg.get_or_insert(portion.pellet.units, 0)
    if delivery.status is :planned and not @has_gone(delivery.week) {
      wanted_mg = meals.filter(it => it.0 == portion.pellet.units).sum(it => it.1)
      expect delivery.fish == @cage.fish and portion.carried_mg == stock
      expect portion.ration_mg == if @cage.fish > 0 { wanted_mg } else { min(wanted_mg, stock) }
    }

    stock += portion.sacks * portion.sack_kg * 1_000_000
  }
}

// Goes through the whole order a day at a time, as its farmer would.
fn Season.check(self) {
  var left_mg = Map<Int, Int>(), short_mg = Map<(Week, Int), Int>()
  plan = @plan()
  for number in day("2027-03-01").day_number()..weeks.boat_day(@cage.last_week + 1).day_number() {
    date = Date.from_day_number(number)
    week = weeks.week_of(date)
    for size, mg in @found.get(number) else Map<Int, Int>() {
      left_mg[size] = mg
      _ = short_mg.swap_remove((week, size))
    }

    if date == @today { @check_on_hand(left_mg) }
    if date == weeks.boat_day(week) and week >= @cage.first_week {
      @unload(plan[week - @cage.first_week], edit left_mg)
    }

    (size, mg) = @meal(number)
    edit stock = left_mg.get_or_insert(size, 0)
    if mg > stock { short_mg.get_or_insert((week, size), 0) += mg - stock }
    stock = max(0, stock - mg)
  }

  short_mg.retain((key, _) => @warns_of(key.0, key.1))
  warnings = shortages.to_warn_of(@cage, plan, @feed, @week(:this_weeks))
  expect Map.of(warnings, it => ((it.week, it.pellet.units), Int(it.mg))) == short_mg
}

fn play_season(ordered_on: Str, stocked_on: Str, steps: [Step]) {
  (feed, today) = (feed_table.typical(), day(ordered_on))
  order = Order { name: "North", beach: "", stocked_on: day(stocked_on), fish: 4_000 }
  var season = Season { cage: Cage(order, feed, today), feed, today }
  for step in steps {
    before = copy season.cage
    season.apply(step) catch _ { expect season.cage == before }
    season.check()
  }
}

test "marked, gone and past weeks never change, and each other starts with what's really left" (
  steps: List<Step>,
) {
  play_season("2027-03-01", "2027-02-11", steps)
}

test "feed that's counted before the first boat, or before stocking, is drawn on from then" (
  steps: List<Step>,
  kg: Percent,
) {
  stocked_on = each("2027-02-05", "2027-03-04", "2027-03-17")
  play_season("2027-03-02", stocked_on, [Step.stocktake(1, kg), :wait(1)] + steps)
}

test "with no new count or table, a stocktake explains each week that carries over another weight" (
  steps: List<Step>,
) {
  (feed, today) = (feed_table.typical(), day("2027-03-01"))
  order = Order { name: "North", beach: "", stocked_on: day("2027-02-11"), fish: 4_000 }
  var season = Season { cage: Cage(order, feed, today), feed, today }
  for step in steps.filter(it => it is not :count(_) | :new_rows(_, _)) {
    season.apply(step) catch _ { continue }
    (plan, stocktakes) = (season.plan(), season.cage.stocktakes.value)
    for at in 1..plan.size {
      for portion in plan[at].portions {
        shown = plan[at - 1].portions.first_where(it => it.pellet == portion.pellet) else continue
        expect portion.carried_mg == shown.left_mg()
          or stocktake.reason_to_differ(stocktakes, portion.pellet, plan[at - 1], plan[at])
            is not none
      }
    }
  }
}

// Drawn steps seldom come a day apart as these do.
test "counts and tables on the days around the first boat don't put back what was eaten" {
  play_season("2027-03-02", "2027-02-05", [
    :stocktake(1, 30), :wait(1), :stocktake(2, 60), :count(50), :wait(2), :new_rows(1, 3), :wait(1),
    :load(:next_weeks), :count(90), :wait(2), :stocktake(3, 5), :wait(1), :count(20),
    :take_back(:this_weeks), :wait(1), :new_rows(2, 1), :stocktake(2, 1), :miss(:this_weeks),
    :wait(5), :count(100), :stocktake(1, 7), :wait(1), :stocktake(1, 0), :wait(9), :count(70),
  ])
}

// Small shoals often have a week that needs no sacks, which marking the next one closes.
test "after any season, a mark that's undone makes no difference to a later count" (
  steps: List<Step>,
  percent: Percent,
) {
  (feed, today) = (feed_table.typical(), day("2027-03-01"))
  order = Order { name: "North", beach: "", stocked_on: today, fish: 5_000 }
  var season = Season { cage: Cage(order, feed, today), feed, today }
  for step in [Step.load(:this_weeks), :wait(8)] + steps {
    season.apply(step) catch _ { continue }
    for which in Which.all {
      for marking in [Step.load(which), :miss(which)] {
        var undone = copy season, untouched = copy season
        undone.apply(marking) catch _ { continue }
        undone.apply(:take_back(which))
        expect undone.plan() == untouched.plan()
        undone.apply(:count(percent))
        untouched.apply(:count(percent))
        expect undone.cage == untouched.cage
      }
    }
  }
}
