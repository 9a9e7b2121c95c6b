// What one save may do to one cage. cage_rules.stet asks each of these of every cage that changed,
// in this order.
import time { Date }
import ../share/delivery { Status }
import ../share/feed_table { FeedTable }
import ../share/stocktake { Stocktake }
import ../share/weeks { Week }
import ./cage { Cage }
import ./leftovers { Shed }

// `was` is none for a new order, and `now` is none for one that's canceled. Each is read by the
// feed table of its own time.
pub data CageChange {
  was: read Cage?,
  now: read Cage?,
  old_feed: read FeedTable,
  feed: read FeedTable,
  today: Date,
}

fn CageChange.this_week(self) -> Week { weeks.week_of(@today) }

// Whether an order that had no sacks was canceled, or started afresh with another date or count.
fn CageChange.is_withdrawal(self) -> Bool {
  was = @was else return false
  if was.has_begun() { return false }
  now = @now else return true
  (was.order.stocked_on != now.order.stocked_on or was.order.fish != now.order.fish)
    and now.first_week >= weeks.next_boat(@today)
    and now.settled.is_empty()
}

// Whether one of these is the start of the other.
fn begin_alike<T: Equal>(a: [T], b: [T]) -> Bool {
  shared = min(a.size, b.size)
  a[..shared] == b[..shared]
}

// ## Who changes what

// Whether it has the same order, count and stocktakes, which are all that its farmer enters.
pub fn has_same_order(was: Cage, now: Cage) -> Bool {
  was.order == now.order
    and was.fish == now.fish
    and was.reports == now.reports
    and was.stocktakes == now.stocktakes
    and was.first_week == now.first_week
    and was.last_week == now.last_week
}

pub fn CageChange.keeps_loaded_weeks(self) -> Bool {
  (@was?.loaded() else []) == (@now?.loaded() else [])
}

// Whether it only adds one week to the end of those that are loaded, or takes one off. A change to
// a count, an order or the feed table is never such a change too.
pub fn CageChange.is_one_load_or_undo(self) -> Bool {
  was = @was else return false
  now = @now else return false
  (a, b) = (was.loaded(), now.loaded())
  @feed == @old_feed
    and has_same_order(was, now)
    and (a.size - b.size).abs() == 1
    and begin_alike(a, b)
}

pub fn CageChange.keeps_missed_weeks(self) -> Bool {
  (@was?.missed() else []) == (@now?.missed() else []) or @is_withdrawal()
}

// ## Stocktakes

pub fn CageChange.keeps_stocktakes(self) -> Bool {
  stocktakes(@was) == stocktakes(@now)
    or @is_stocktake()
    or (@is_withdrawal() and stocktakes(@now).is_empty())
}

// Whether it adds one stocktake, which is today's.
fn CageChange.is_stocktake(self) -> Bool {
  (a, b) = (stocktakes(@was), stocktakes(@now))
  b.size == a.size + 1 and b[a.size].on == @today and b[..a.size] == a
}

fn stocktakes(cage: read Cage?) -> [Stocktake] { (cage else return []).stocktakes.value }

// ## Weeks that are over, marked or closed

pub fn CageChange.keeps_past(self) -> Bool {
  week = @this_week()
  (@was?.past(@old_feed, week) else []) == (@now?.past(@feed, week) else []) or @is_withdrawal()
}

// Otherwise a new count would pass that week by. An older release could leave one closed, and such
// a cage can still be changed.
pub fn CageChange.closes_no_week_early(self) -> Bool {
  @keeps_true(cage => cage.is_open_where_unmarked(@this_week()))
}

// Whether it's true of the cage now, unless it was already false.
inline fn CageChange.keeps_true(self, holds: fn(Cage) -> Bool) -> Bool {
  now = @now else return true
  holds(now) or (@was is some(was) and not holds(was))
}

pub fn CageChange.keeps_settled_figures(self) -> Bool {
  was = @was else return true
  now = @now else return true
  begin_alike(was.settled, now.settled)
}

// ## What's been eaten, and what's left

// An order that has just been ended, or started afresh, no longer has this week's earlier days.
pub fn CageChange.keeps_eaten_days(self) -> Bool {
  eaten = (@now else return true).eaten_this_week(@feed, @today)
  eaten.is_empty() or @was?.eaten_this_week(@old_feed, @today) == eaten
}

// Otherwise a new count would pass that day by.
pub fn CageChange.saves_no_day_early(self) -> Bool {
  @keeps_true(
    cage => cage.eaten.all(it => it.age < time.days_between(cage.order.stocked_on, @today))
  )
}

pub fn CageChange.keeps_mondays_shed(self) -> Bool {
  week = @this_week()
  (@was?.shed_on_monday(@old_feed, week) else Shed {})
      == (@now?.shed_on_monday(@feed, week) else Shed {})
    or @is_withdrawal()
}

// Otherwise the leftovers would pass some days by.
pub fn CageChange.saves_no_shed_early(self) -> Bool {
  @keeps_true(cage => cage.shed is some(shed) and shed.weeks <= cage.weeks_over(@this_week()))
}

pub fn CageChange.keeps_sizes_to_come(self) -> Bool {
  was = @was else return true
  now = @now else return true
  begin_alike(
    was.sizes_to_come(@old_feed, @today).pellets,
    now.sizes_to_come(@feed, @today).pellets,
  )
}

// ## A boat that has gone

pub fn CageChange.drops_no_unmarked_boat(self) -> Bool {
  was = @was else return true
  (@now is some(now) and now.place_of(@this_week()) is not none)
    or not was.awaits_mark(@old_feed, @today)
}

// Other rules say when an order may lose this week.
pub fn CageChange.keeps_boat_as_it_went(self) -> Bool {
  went = (@now else return true).as_it_went(@feed, @today) else return true
  before = (@was else return false).as_it_went(@old_feed, @today) else return false
  before.fish == went.fish and before.portions == went.portions
}

// Otherwise a new count would pass that boat by.
pub fn CageChange.saves_no_boat_early(self) -> Bool {
  @keeps_true(cage => cage.has_only_gone_by(@today))
}

// The other rules keep those boats' sacks and figures. But they'd let a farmer withdraw an order in
// the same save as a stocktake, or mark a boat missed if they're staff.
pub fn CageChange.stocktake_keeps_marks(self) -> Bool {
  not @is_stocktake()
    or marks_on_gone_boats(@was, @old_feed, @today) == marks_on_gone_boats(@now, @feed, @today)
}

fn marks_on_gone_boats(saved: read Cage?, feed: FeedTable, today: Date) -> List<(Status, Moment?)> {
  cage = saved else return []
  cage.plan(feed, weeks.week_of(today))[..cage.boats_gone(today)]
    .map(it => (it.status, it.fixed_at))
}
