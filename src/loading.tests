// A season of whatever a farmer and the depot might do, in any order.
import ../share/feed_table { SackKg }
import ../share/order { Order }
import ./cage { Report }
import ./planner { day }

type Days = Int where 1 <= it <= 9
type Percent = Int where 0 <= it <= 100

// It says which boat a step is for.
type Which = this_weeks | next_weeks

type Step =
  | wait(Days)
  | count(Percent)
  | resize_sacks(SackKg)
  | load(Which)
  | miss(Which)
  | take_back(Which)

// `fixed` is a clerk's own record of each week that's been marked or is over, as it was then.
type Season { cage: Cage, feed: FeedTable, today: Date, fixed: Map<Week, Delivery> = Map() }

fn Season.plan(self) -> List<Delivery> { @cage.plan(@feed, weeks.week_of(@today)) }

fn Season.week(self, which: Which) -> Week { weeks.week_of(@today) + Int(which) }

fn Season.record(edit self, is_wanted: fn(Week) -> Bool) {
  for delivery in @plan() {
    if is_wanted(delivery.week) and not @fixed.has(delivery.week) {
      @fixed[delivery.week] = delivery
    }
  }
}

fn Season.apply(edit self, step: Step) {
  signed = Mark { by: "Sam", at: @today.start_of_day() }
  match step {
    :wait(days) => {
      @today = @today.plus_days(days) else panic("a season is short")
      this_week = weeks.week_of(@today)
      @record(week => week < this_week)
    }
    :count(percent) => {
      fish = @cage.order.fish * percent / 100
      @cage = @cage.with_report(Report { on: @today, kind: :recount, was: @cage.fish, fish }, @feed)
    }
    :resize_sacks(sack_kg) => {
      @cage = @cage.with_eaten_saved(@feed, @today)
      @feed.sack_kg = sack_kg
    }
    :load(which) | :miss(which) => {
      marked_week = @week(which)
      outcome: Outcome = if step is :load(_) { :loaded } else { :missed }
      @cage = mark(@cage, @feed, @today, marked_week, outcome, signed)
      @record(week => week == marked_week)
    }
    :take_back(which) => {
      @cage = undo(@cage, @week(which), @today)
      _ = @fixed.swap_remove(@week(which))
    }
  }
}

test "marked and past weeks never change, and each week starts with what the last one left" (
  steps: List<Step>,
) {
  (feed, today) = (feed_table.typical(), day("2027-03-01"))
  order = Order { name: "North", beach: "", stocked_on: day("2027-02-11"), fish: 4_000 }
  var season = Season { cage: Cage(order, feed, today), feed, today }
  for step in steps {
    before = copy season.cage
    season.apply(step) catch _ { expect season.cage == before }

    var left_mg = Map<Int, Int>()
    for delivery in season.plan() {
      if season.fixed.get(delivery.week) is some(recorded) { expect delivery == recorded }
      if delivery.status is :planned { expect delivery.fish == season.cage.fish }
      for portion in delivery.portions {
        expect portion.carried_mg == (left_mg.get(portion.pellet.units) else 0)
        left_mg[portion.pellet.units] = portion.left_mg()
      }
    }
  }
}

// Small shoals often have a week that needs no sacks, which marking the next one closes.
test "after any season, a mark that's undone makes no difference to a later count" (
  steps: List<Step>,
  percent: Percent,
) {
  (feed, today) = (feed_table.typical(), day("2027-03-01"))
  order = Order { name: "North", beach: "", stocked_on: today, fish: 5_000 }
  var season = Season { cage: Cage(order, feed, today), feed, today }
  for step in [Step.load(:this_weeks), :wait(8)] + steps {
    season.apply(step) catch _ { continue }
    for which in Which.all {
      for marking in [Step.load(which), :miss(which)] {
        var undone = copy season, untouched = copy season
        undone.apply(marking) catch _ { continue }
        undone.apply(:take_back(which))
        expect undone.plan() == untouched.plan()
        undone.apply(:count(percent))
        untouched.apply(:count(percent))
        expect undone.cage == untouched.cage
      }
    }
  }
}
