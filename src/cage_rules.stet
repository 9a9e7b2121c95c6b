// The rules that every save of a cage has to pass, in the groups that `State.rules` runs. They're
// inline so that their proofs reach the routes.
import time { Date }
import server/private_rows { Private }
import server/saved_state { Tx }
import ../share/feed_table { FeedTable }
import ../share/weeks
import ./cage { Cage }
import ./cage_change { CageChange }
import ./roles { Role }
import ./state { State, inside }

pub data Save { before: read State, after: read State, today: Date }

// Whether this is true of each cage that was added, edited or removed.
inline fn Save.each_cage(self, rule: fn(CageChange) -> Bool) -> Bool {
  @after.cages.all_changes(@before.cages, (_, was, now) => rule(CageChange {
    was: cage_in(was),
    now: cage_in(now),
    old_feed: @before.feed,
    feed: @after.feed,
    today: @today,
  }))
}

fn cage_in(stored: Private<Cage>?) -> read Cage? { inside(try stored) }

pub inline fn Save.check_who_changes_cages(self, edit tx: Tx) {
  is_staff = tx.role >= Role.staff.rank()

  kept_orders = tx.keeps_rule(
    "only its farmer changes a cage's order, count or stocktakes",
    @after.cages.all_changes(
      @before.cages,
      (_, was, now) => may_edit(tx.user_id, is_staff, was, now),
    ),
  )
  proved require kept_orders

  kept_loaded = tx.keeps_rule(
    "loaded weeks change only when staff mark one or undo it",
    @each_cage(it => it.keeps_loaded_weeks() or (is_staff and it.is_one_load_or_undo())),
  )
  proved require kept_loaded

  kept_missed = tx.keeps_rule(
    "only staff mark a boat missed, or undo that",
    is_staff or @each_cage(it => it.keeps_missed_weeks()),
  )
  proved require kept_missed
}

// Staff may edit another's cage, as a mark does, but not what its farmer has entered.
fn may_edit(user_id: Str, is_staff: Bool, was: Private<Cage>?, now: Private<Cage>?) -> Bool {
  match (was, now) {
    (some(old_row), some(new_row)) => new_row.owner == old_row.owner
      and (old_row.owner == user_id
        or (is_staff and cage_change.has_same_order(inside(old_row), inside(new_row))))
    (some(row), none) | (none, some(row)) => row.owner == user_id
    (none, none) => true
  }
}

pub inline fn Save.check_orders(self, edit tx: Tx) {
  kept_stocktakes = tx.keeps_rule(
    "a stocktake is for today, and then stays as it is",
    @each_cage(it => it.keeps_stocktakes()),
  )
  proved require kept_stocktakes

  tx.guard_rule(
    "a cage has one order at a time",
    @after.cages.all_changes(@before.cages, (id, was, now) => makes_no_clash(@after, id, was, now)),
  )
}

// A new feed table edits many cages at once, so this only looks at an order that has changed.
fn makes_no_clash(db: State, id: Str, was: Private<Cage>?, now: Private<Cage>?) -> Bool {
  row = now else return true
  if was is some(old_row) and inside(row).stays_within(inside(old_row)) { return true }
  others = db.cages.all_with_key(it => it.owner, row.owner).to_list()
  others.all(((other_id, other)) => other_id == id or not inside(row).clashes_with(inside(other)))
}

pub inline fn Save.check_settled_weeks(self, edit tx: Tx) {
  kept_past = tx.keeps_rule("a week that's over never changes", @each_cage(it => it.keeps_past()))
  proved require kept_past

  kept_weeks_open = tx.keeps_rule(
    "only a mark closes a week that isn't over",
    @each_cage(it => it.closes_no_week_early()),
  )
  proved require kept_weeks_open

  kept_settled = tx.keeps_rule(
    "a marked or closed week keeps its figures",
    @each_cage(it => it.keeps_settled_figures()),
  )
  proved require kept_settled
}

pub inline fn Save.check_leftovers(self, edit tx: Tx) {
  kept_eaten = tx.keeps_rule(
    "what was eaten earlier this week never changes",
    @each_cage(it => it.keeps_eaten_days()),
  )
  proved require kept_eaten

  kept_days_open = tx.keeps_rule(
    "a day is only saved as eaten once it's gone",
    @each_cage(it => it.saves_no_day_early()),
  )
  proved require kept_days_open

  kept_shed = tx.keeps_rule(
    "what was left when this week began never changes",
    @each_cage(it => it.keeps_mondays_shed()),
  )
  proved require kept_shed

  kept_shed_behind = tx.keeps_rule(
    "a cage has a shed, from a Monday that has come",
    @each_cage(it => it.saves_no_shed_early()),
  )
  proved require kept_shed_behind

  kept_sizes = tx.keeps_rule(
    "a marked or gone week keeps its pellet sizes",
    @each_cage(it => it.keeps_sizes_to_come()),
  )
  proved require kept_sizes
}

pub inline fn Save.check_gone_boats(self, edit tx: Tx) {
  kept_unmarked_boat = tx.keeps_rule(
    "an order keeps a boat that has gone unmarked",
    @each_cage(it => it.drops_no_unmarked_boat()),
  )
  proved require kept_unmarked_boat

  kept_boat_as_it_went = tx.keeps_rule(
    "a boat that has gone keeps its sacks and figures",
    @each_cage(it => it.keeps_boat_as_it_went()),
  )
  proved require kept_boat_as_it_went

  kept_boats_open = tx.keeps_rule(
    "a boat is only saved as gone once it has",
    @each_cage(it => it.saves_no_boat_early()),
  )
  proved require kept_boats_open

  tx.guard_rule(
    "a stocktake drops no boat that has gone, and changes no mark on one",
    @each_cage(it => it.stocktake_keeps_marks()),
  )
}

// Whatever isn't saved follows the feed table, even in a cage that this save didn't edit.
pub inline fn Save.check_new_table(self, edit tx: Tx) {
  kept_snapshots = tx.keeps_rule(
    "a new feed table changes no week that's over, and no snapshot of this one",
    @after.feed == @before.feed or reads_the_same_by(@after, @before.feed, @today),
  )
  proved require kept_snapshots
}

// Whether each cage has the same past and snapshot by the other table as by this State's.
fn reads_the_same_by(db: State, other: FeedTable, today: Date) -> Bool {
  claim if db.has_snapshots(today) { result }

  this_week = weeks.week_of(today)
  for row in db.cages.all().values() {
    cage = inside(row)
    if cage.past(other, this_week) != cage.past(db.feed, this_week) { return false }
    if cage.snapshot(other, today) != cage.snapshot(db.feed, today) { return false }
  }

  true
}
