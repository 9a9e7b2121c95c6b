// A cage's order, and its weeks. Only the weeks that are settled or have gone are saved. The rest
// are worked out from those whenever they're needed, so they follow the latest count and feed
// table.
import calls
import json { Json }
import time { Date }
import ../share/delivery { Delivery, Status, Unmarked }
import ../share/feed_table { FeedTable }
import ../share/order { Beach, Order }
import ../share/weeks { Week }
import ./leftovers { Ledger, Shed, Stocktakes }
import ./names
import ./planner { Basis }
import ./shoal { Feeding, FishCount, Shoal, Sizes }

part snapshot

pub type ReportKind = loss | recount

// A change of the count, from `was` to `fish`.
pub data Report { on: Date, kind: ReportKind, was: FishCount, fish: FishCount }

// Whoever may see a cage may see its reports.
pub ReportKind is Json
pub Report is Json

// `settled` has the first weeks of the order, up to the latest that's been marked or has passed.
//
// `eaten`, `sizes`, `shed` and `gone` are its latest `Snapshot`. They're fields of their own
// because that's how every release has saved them. An undo can save `gone` alone, and only an older
// release saves a cage with no shed.
pub data Cage {
  order: Order,
  fish: FishCount,
  first_week: Week,
  last_week: Week,
  settled: List<Delivery> = [],
  reports: List<Report> = [],
  eaten: List<Feeding> = [],
  sizes: Sizes = Sizes {},
  shed: Shed? = none,
  stocktakes: Stocktakes = Frozen.of([]),
  gone: Unmarked? = none,
}
  where fish <= order.fish
    and first_week <= last_week
    and first_week + settled.size <= last_week + 1
    and (every i, delivery in settled {
      delivery.week == first_week + i and delivery.status is not :planned
    })
    // The saved sizes end by the Monday after the latest week that's settled or has gone. The sum
    // is written out since `weeks.boat_day` can overflow, and this has to hold of any saved value.
    and (sizes.pellets.is_empty()
      or order.stocked_on.day_number() + sizes.from_age + sizes.pellets.size
        <= weeks.first_monday
          + 7 * max(first_week + settled.size, (gone?.week else first_week - 1) + 1))

const max_days_ahead = 26 * 7
const max_reports = 2_000

pub fn Cage.new(order: Order, feed: FeedTable, today: Date) -> Cage {
  claim succeeds == may_order(order, feed, today)
  claim if succeeds {
    result.order == order
      and result.settled.is_empty()
      and result.eaten.is_empty()
      and result.shed == Shed {}
      and result.stocktakes.value.is_empty()
      and result.gone is none
  }

  // It runs from the first boat that it can make, to the one for the feed table's last day.
  claim if succeeds {
    spec stocked = order.stocked_on.day_number()
    0 <= weeks.monday_of(result.first_week) - max(stocked - 6, today.day_number()) < 7
      and 0 <= last_day_fed(order, feed) - weeks.monday_of(result.last_week) < 7
      and result.fish == order.fish
  }

  if time.days_between(today, order.stocked_on) > max_days_ahead {
    fail calls.invalid("Order when stocking is less than six months away.", field: "stocked_on")
  }

  last_week = weeks.week_of_age(order.stocked_on, feed.weeks() * 7 - 1)
  running_until(last_week, order, today) else fail calls.invalid(
    "Those fish will have outgrown the feed table by the next boat. Check the date.",
    field: "stocked_on",
  )
}

// An order from the first boat that it can make, or none if that comes after its last.
fn running_until(last_week: Week, order: Order, today: Date) -> Cage? {
  first_week = max(weeks.week_of(order.stocked_on), weeks.next_boat(today))
  if last_week < first_week { return none }
  Cage { order, fish: order.fish, first_week, last_week, shed: Shed {} }
}

pub fn Cage.shoal(self) -> Shoal {
  // The plan's claims use this too. It has the latest count, and not the one that was ordered for.
  claim result.stocked_on == @order.stocked_on and result.fish == @fish
  claim result.eaten == @eaten and result.sizes == @sizes

  Shoal { stocked_on: @order.stocked_on, fish: @fish, eaten: @eaten, sizes: @sizes }
}

pub fn Cage.ledger(self) -> Ledger {
  claim identical(result.shoal, @shoal())
  claim result.first_week == @first_week and result.stocktakes == @stocktakes
  claim result.shed == (@shed else Shed {}) and result.is_fed_as_shown == (@shed is none)

  Ledger {
    shoal: @shoal(),
    first_week: @first_week,
    shed: @shed else Shed {},
    stocktakes: @stocktakes,
    is_fed_as_shown: @shed is none,
  }
}

fn Cage.basis(self) -> Basis { Basis { ledger: @ledger(), gone: @gone } }

// The first week that isn't settled.
pub fn Cage.open_week(self) -> Week { @first_week + @settled.size }

// Where the week is in the plan, or none if it's outside the order.
pub fn Cage.place_of(self, week: Week) -> Size? {
  if @first_week <= week <= @last_week { week - @first_week } else { none }
}

pub fn Cage.loaded(self) -> List<Delivery> {
  // The store's rules protect the weeks that this returns, so it mustn't miss one.
  claim every delivery in @settled { result.has(delivery) == (delivery.status is :loaded(_)) }

  @settled.filter(it => it.status is :loaded(_))
}

pub fn Cage.missed(self) -> List<Delivery> {
  // The store's rules protect these too.
  claim every delivery in @settled { result.has(delivery) == (delivery.status is :missed(_)) }

  @settled.filter(it => it.status is :missed(_))
}

// Every week of the order.
pub fn Cage.plan(self, feed: FeedTable, this_week: Week) -> List<Delivery> {
  claim result.size == @last_week - @first_week + 1
  claim every i, delivery in result {
    delivery.week == @first_week + i
      and if i < @settled.size {
        delivery == @settled[i]
      } else {
        planner.is_kept_or_worked_out(delivery, result[..i], @basis(), feed)
          and delivery.status == if delivery.week < this_week { :passed } else { :planned }
      }
  }

  // The store's rules protect the weeks that `past` returns, so it mustn't miss one.
  claim result[..@weeks_over(this_week)] == @past(feed, this_week)
  claim every i, delivery in result { (delivery.week < this_week) == (i < @weeks_over(this_week)) }
  claim result[..max(@settled.size, @weeks_over(this_week))]
    == @with_past_settled(feed, this_week).settled

  cage = @with_past_settled(feed, this_week)
  open_week = cage.open_week()
  plan =
    planner.extended(cage.settled, @basis(), feed, open_week, @last_week + 1 - open_week, :planned)
  prove every i in 0..cage.settled.size {
    plan[i] == cage.settled[i] and plan[..i] == cage.settled[..i]
  }

  plan
}

// How many of its weeks are over.
pub fn Cage.weeks_over(self, this_week: Week) -> Size {
  max(0, min(this_week, @last_week + 1) - @first_week)
}

// How many of its boats went before this day.
pub fn Cage.boats_gone(self, day: Date) -> Size {
  claim result <= @last_week + 1 - @first_week
  claim every week in @first_week..=@last_week {
    (weeks.monday_of(week) < day.day_number()) == (week < @first_week + result)
  }

  @weeks_over(weeks.next_boat(day))
}

// The weeks of the plan that are over, whether or not they've been saved.
pub fn Cage.past(self, feed: FeedTable, this_week: Week) -> List<Delivery> {
  @with_past_settled(feed, this_week).settled[..@weeks_over(this_week)]
}

pub fn Cage.is_over(self, today: Date) -> Bool { @last_week < weeks.week_of(today) }

pub fn Cage.check_running(self, today: Date) {
  if @is_over(today) {
    fail calls.invalid("This order has finished, so it can't be changed.")
  }
}

// Saves the weeks that are over as they stand.
pub fn Cage.with_past_settled(self, feed: FeedTable, this_week: Week) -> Cage {
  claim identical(result, Cage { ..self, settled: result.settled })
  claim result.open_week() == max(@open_week(), min(this_week, @last_week + 1))
  claim result.settled[..@settled.size] == @settled
  claim result.loaded() == @loaded() and result.missed() == @missed()
  claim every i in @settled.size..result.settled.size {
    result.settled[i].status is :passed
      and planner.is_kept_or_worked_out(result.settled[i], result.settled[..i], @basis(), feed)
  }

  // So neither the cage's name nor a last boat that's still to come makes any difference to them.
  claim result.settled == planner.extended(
    @settled,
    @basis(),
    feed,
    @open_week(),
    max(0, @weeks_over(this_week) - @settled.size),
    :passed,
  )

  count = max(0, @weeks_over(this_week) - @settled.size)
  settled = planner.extended(@settled, @basis(), feed, @open_week(), count, :passed)
  Cage { ..self, settled }
}

// Takes the marks off all but the first `kept` weeks. A boat that has gone stays as it went, and
// the sizes of later weeks follow the feed table again.
pub fn Cage.reopened(self, kept: Size, feed: FeedTable, today: Date) -> Cage {
  gone = @as_it_went(feed, today)
  free_week = if gone is some(boat) {
    max(@first_week + kept, boat.week + 1)
  } else {
    @first_week + kept
  }

  free_age = weeks.age_on_boat_day(@order.stocked_on, free_week)
  if @sizes.end_before(free_age) { return Cage { ..self, settled: @settled[..kept], gone } }
  saved = @with_snapshot(feed, today)
  Cage { ..saved, settled: @settled[..kept], sizes: saved.sizes.before(free_age) }
}

// The latest week that's settled is marked or over, so none is closed without a reason.
pub fn Cage.is_open_where_unmarked(self, this_week: Week) -> Bool {
  latest = @settled.last() else return true
  latest.status is :loaded(_) | :missed(_) or latest.week < this_week
}

pub fn Cage.with_report(self, report: Report, feed: FeedTable) -> Cage {
  require report.fish <= @order.fish

  claim succeeds == @takes_reports(report.on)

  claim if succeeds {
    spec saved = @with_snapshot(feed, report.on)
    @with_snapshot(feed, report.on) returns _
      and identical(result, Cage { ..saved, fish: report.fish, reports: result.reports })
      and result.reports == @reports + [report]
  }

  // A new count leaves every loaded week as it was, and every week that's still open follows it.
  claim if succeeds {
    result.fish == report.fish
      and result.settled[..@settled.size] == @settled
      and result.loaded() == @loaded()
      and result.missed() == @missed()
      and result.open_week() == max(@open_week(), weeks.week_of(report.on))
  }

  // Nor does it change what's been eaten or sent.
  claim if succeeds { result.has_snapshot(report.on) }
  claim if succeeds {
    spec week = weeks.week_of(report.on)
    result.shed_on_monday(feed, week) == @shed_on_monday(feed, week)
  }

  @check_running(report.on)
  if @reports.size >= max_reports {
    fail calls.invalid("This order can't take any more reports. End it, and place a new one.")
  }

  var cage = @with_snapshot(feed, report.on)
  cage.fish = report.fish
  cage.reports.push(report)
  cage
}

pub fn Cage.has_begun(self) -> Bool { not @loaded().is_empty() }

// Whether this week's boat has gone, and nobody has said if the cage's sacks were on it.
pub fn Cage.awaits_mark(self, feed: FeedTable, today: Date) -> Bool {
  // It's from Tuesday to Sunday, and the week has sacks and no mark.
  claim result == any it in @plan(feed, weeks.week_of(today)) {
    1 <= today.day_number() - weeks.monday_of(it.week) <= 6
      and it.status is not :loaded(_) | :missed(_)
      and any portion in it.portions { portion.sacks > 0 }
  }

  claim if result { @open_week() <= weeks.week_of(today) <= @last_week }

  this_week = weeks.week_of(today)
  @open_week() <= this_week <= @last_week and @plan(feed, this_week).any(it => it.is_late(today))
}

// This comes before a change that would take this week out of the order.
pub fn Cage.check_no_mark_awaited(self, feed: FeedTable, today: Date) {
  if @awaits_mark(feed, today) {
    fail calls.invalid("This week's boat has gone, so the depot has to mark that boat first.")
  }
}

// A new name or beach changes nothing else. A new date or count starts the order afresh.
pub fn Cage.with_order(self, order: Order, feed: FeedTable, today: Date) -> Cage {
  spec is_renamed = order.stocked_on == @order.stocked_on and order.fish == @order.fish
  spec has_boat_left =
    max(today.day_number(), order.stocked_on.day_number() - 6) <= weeks.monday_of(@last_week)

  // Only a new date is held to the feed table. A new count just needs a boat to go on.
  spec may_start_afresh = (every it in @settled { it.status is not :loaded(_) })
    and (if order.stocked_on == @order.stocked_on {
      has_boat_left
    } else {
      may_order(order, feed, today)
    })
    and not @awaits_mark(feed, today)
  claim succeeds == (@is_running(today) and (is_renamed or may_start_afresh))
  claim if succeeds { result.order == order and result.loaded() == @loaded() }
  claim if succeeds {
    if is_renamed {
      identical(result, Cage { ..self, order })
    } else {
      spec (first_week, last_week) = (result.first_week, result.last_week)
      identical(result, Cage { order, fish: order.fish, first_week, last_week, shed: Shed {} })
        and first_week >= weeks.next_boat(today)
    }
  }

  // A correction does what the farmer asked, and no more. Only a new date moves the last boat.
  claim if succeeds and not is_renamed {
    result.fish == order.fish
      and weeks.monday_of(result.first_week)
        < max(order.stocked_on.day_number() - 6, today.day_number()) + 7
  }

  claim if succeeds and order.stocked_on == @order.stocked_on { result.last_week == @last_week }

  @check_running(today)
  if order.stocked_on == @order.stocked_on and order.fish == @order.fish {
    return Cage { ..self, order }
  }

  if @has_begun() {
    fail calls.invalid("Sacks have been loaded, so the date and the first count can't be changed.")
  }

  afresh = if order.stocked_on == @order.stocked_on {
    running_until(@last_week, order, today)
      else fail calls.invalid("This order's last boat has gone. Choose a later one first.")
  } else {
    Cage(order, feed, today)
  }

  @check_no_mark_awaited(feed, today)
  afresh
}

// The last boat can't come before a week that's settled or over.
pub fn Cage.earliest_end(self, today: Date) -> Week {
  max(@first_week, max(@open_week(), weeks.week_of(today)) - 1)
}

pub fn Cage.latest_end(self) -> Week {
  weeks.week_of_age(@order.stocked_on, feed_table.max_weeks * 7 - 1)
}

pub fn Cage.with_last_week(self, last_week: Week, feed: FeedTable, today: Date) -> Cage {
  // No week that's settled or over is cut off, and the last boat goes within 60 weeks of stocking.
  claim succeeds
    == (@is_running(today)
      and last_week >= @first_week + max(@settled.size - 1, 0)
      and today.day_number() <= weeks.monday_of(last_week + 1) + 6
      and weeks.monday_of(last_week) < @order.stocked_on.day_number() + 60 * 7
      and (last_week >= weeks.week_of(today) or not @awaits_mark(feed, today)))
  claim if succeeds { identical(result, Cage { ..self, last_week }) }

  @check_running(today)
  if last_week < @earliest_end(today) {
    earliest = weeks.boat_day(@earliest_end(today))
    fail calls.invalid("The last boat can't be earlier than the one on {earliest}.")
  }

  if last_week > @latest_end() {
    fail calls.invalid("An order ends within {feed_table.max_weeks} weeks of stocking.")
  }

  if last_week < weeks.week_of(today) { @check_no_mark_awaited(feed, today) }
  Cage { ..self, last_week }
}

// Whether these orders would feed a cage of one name in the same week.
pub fn Cage.clashes_with(self, other: Cage) -> Bool {
  @first_week <= other.last_week
    and other.first_week <= @last_week
    and names.as_read(@order.name) == names.as_read(other.order.name)
}

// Whether this has the same name as it had, and no more weeks. It then makes no new clash, so
// orders that were saved with one can still be run and ended.
pub fn Cage.stays_within(self, was: Cage) -> Bool {
  @order.name == was.order.name and was.first_week <= @first_week and @last_week <= was.last_week
}

// ## What the claims mean

// Stocking is at most 26 weeks away, and a boat goes before the fish outgrow the feed table.
spec fn may_order(order: Order, feed: FeedTable, today: Date) -> Bool {
  order.stocked_on.day_number() <= today.day_number() + 26 * 7
    and weeks.monday_of(weeks.next_boat(today)) <= last_day_fed(order, feed)
}

spec fn last_day_fed(order: Order, feed: FeedTable) -> Int {
  order.stocked_on.day_number() + feed.stages[feed.stages.size - 1].until_week * 7 - 1
}

// The Sunday after its last boat hasn't gone.
pub spec fn Cage.is_running(self, today: Date) -> Bool {
  today.day_number() <= weeks.monday_of(@last_week) + 6
}

pub spec fn Cage.takes_reports(self, today: Date) -> Bool {
  @is_running(today) and @reports.size < 2_000
}

// ## Lemmas

// Once a week is over, it reads the same on every later day.
pub proof fn time_keeps_the_past(cage: Cage, feed: FeedTable, this_week: Week, later_week: Week) {
  require this_week <= later_week
  require cage.past(feed, this_week) returns _ and cage.past(feed, later_week) returns _
  claim cage.past(feed, later_week)[..cage.weeks_over(this_week)] == cage.past(feed, this_week)

  spec then = cage.with_past_settled(feed, this_week).settled
  spec later = cage.with_past_settled(feed, later_week).settled
  planner.plans_agree(then, later, cage.settled.size, then.size, cage.basis(), feed)
}

// Saving the weeks that are over changes nothing that anyone sees.
pub proof fn settling_keeps_the_plan(cage: Cage, feed: FeedTable, this_week: Week) {
  require cage.plan(feed, this_week) returns _
  require cage.with_past_settled(feed, this_week).plan(feed, this_week) returns _
  claim cage.with_past_settled(feed, this_week).plan(feed, this_week) == cage.plan(feed, this_week)
}

// However an order's beach is changed, the cage has the same weeks, sacks and marks.
pub proof fn beach_keeps_the_plan(cage: Cage, beach: Beach, feed: FeedTable, today: Date) {
  spec order = Order { ..cage.order, beach }
  spec week = weeks.week_of(today)

  require cage.with_order(order, feed, today) returns _
  require cage.plan(feed, week) returns _
  require cage.with_order(order, feed, today).plan(feed, week) returns _

  claim cage.with_order(order, feed, today).plan(feed, week) == cage.plan(feed, week)
}
