// What the server saves, and the rules that it follows. Rows are held in memory, and each change is
// synced to a log on disk before the reply is sent.
import time { Date }
import server/members
import server/private_rows { Private }
import server/saved_state
import server/store
import ../share/feed_table { FeedTable }
import ../share/weeks { Week }
import ./cage { Cage }
import ./cage_change { CageChange }
import ./roles { Role }
import ./upgrade

// A form shows the message that follows each `where`.
pub type UserName = Text
  where not it.is_blank() and it.char_count() <= 100, "Enter a name of up to 100 characters."

pub data CageIndexes { owner: store.Index<Text>, last_week: store.Index<Week> }

pub CageIndexes is store.Indexes<Text, Private<Cage>> {
  fn add_keys(edit self, _id: Text, stored: Private<Cage>) {
    @owner.add(stored.owner)
    @last_week.add(stored.read_for_index(@last_week).last_week)
  }
}

pub type State {
  // By user id. Show these to others, and not email addresses.
  pub names: store.Table<Text, UserName> = store.Table(),
  pub feed: FeedTable = feed_table.typical(),

  // The ids of the farmers whose accounts are disabled, with when. Their orders are on hold.
  pub on_hold: store.Table<Text, Moment> = store.Table(),

  // By id. Each is its farmer's, and access.stet says who may look inside.
  pub cages: store.Table<Text, Private<Cage>, store.InMemory, CageIndexes> = store.Table(),
}

pub State is store.Tables

pub const database = saved_state.Database<State>.new()

// Users sign in with an email address that they've shown is theirs. Their session is in a cookie.
pub const store_options: saved_state.Options = saved_state.Options {
  members: members.Options {
    token_transport: :cookie,
    names: :confirmed_emails,
    // So that an admin who leaves can be removed by another. Any admin can then demote or disable
    // the rest, so say that in your README.
    top_role: Role.admin.rank(),
  },
}

pub State is saved_state.Stored {
  keeps_members = true
  keeps_jobs = true
  staff_role = Role.staff.rank()  // The lowest rank for an export that takes `Staff`.

  // This runs after every change, whichever mutation, job or sign-up made it. If a rule is broken,
  // nothing is saved.
  fn rules(before: State, after: State, edit tx: saved_state.Tx) {
    State { names, feed, on_hold, cages } = after
    (is_staff, today) = (tx.role >= Role.staff.rank(), weeks.today(tx.now))
    save = Save { before, after, today }

    // A start's upgrade is made for nobody, and has a rule of its own.
    if upgrade.is_all_that_changed(before, after, today) { return }

    // ## Who changes what

    only_own_name = names.all_changes(before.names, (member_id, _, _) => member_id == tx.user_id)
    tx.guard_rule("only staff can set someone else's name", only_own_name or is_staff)

    kept_feed = tx.keeps_rule("only staff change the feed table", feed == before.feed or is_staff)
    proved require kept_feed

    same_holds = on_hold.all_changes(before.on_hold, (_, _, _) => false)
    kept_holds = tx.keeps_rule("only staff put a farmer's orders on hold", same_holds or is_staff)
    proved require kept_holds

    kept_orders = tx.keeps_rule(
      "only its farmer changes a cage's order, count or stocktakes",
      cages.all_changes(before.cages, (_, was, now) => may_edit(tx.user_id, is_staff, was, now)),
    )
    proved require kept_orders

    kept_loaded = tx.keeps_rule(
      "loaded weeks change only when staff mark one or undo it",
      save.each_cage(it => it.keeps_loaded_weeks() or (is_staff and it.is_one_load_or_undo())),
    )
    proved require kept_loaded

    kept_missed = tx.keeps_rule(
      "only staff mark a boat missed, or undo that",
      is_staff or save.each_cage(it => it.keeps_missed_weeks()),
    )
    proved require kept_missed

    // ## Stocktakes

    kept_stocktakes = tx.keeps_rule(
      "a stocktake is for today, and then stays as it is",
      save.each_cage(it => it.keeps_stocktakes()),
    )
    proved require kept_stocktakes

    // ## Weeks that are over, marked or closed

    kept_past =
      tx.keeps_rule("a week that's over never changes", save.each_cage(it => it.keeps_past()))
    proved require kept_past

    kept_weeks_open = tx.keeps_rule(
      "only a mark closes a week that isn't over",
      save.each_cage(it => it.closes_no_week_early()),
    )
    proved require kept_weeks_open

    kept_settled = tx.keeps_rule(
      "a marked or closed week keeps its figures",
      save.each_cage(it => it.keeps_settled_figures()),
    )
    proved require kept_settled

    // ## What's been eaten, and what's left

    kept_eaten = tx.keeps_rule(
      "what was eaten earlier this week never changes",
      save.each_cage(it => it.keeps_eaten_days()),
    )
    proved require kept_eaten

    kept_days_open = tx.keeps_rule(
      "a day is only saved as eaten once it's gone",
      save.each_cage(it => it.saves_no_day_early()),
    )
    proved require kept_days_open

    kept_shed = tx.keeps_rule(
      "what was left when this week began never changes",
      save.each_cage(it => it.keeps_mondays_shed()),
    )
    proved require kept_shed

    kept_shed_behind = tx.keeps_rule(
      "a cage has a shed, from a Monday that has come",
      save.each_cage(it => it.saves_no_shed_early()),
    )
    proved require kept_shed_behind

    kept_sizes = tx.keeps_rule(
      "a marked or gone week keeps its pellet sizes",
      save.each_cage(it => it.keeps_sizes_to_come()),
    )
    proved require kept_sizes

    // ## A boat that has gone

    kept_unmarked_boat = tx.keeps_rule(
      "an order keeps a boat that has gone unmarked",
      save.each_cage(it => it.drops_no_unmarked_boat()),
    )
    proved require kept_unmarked_boat

    tx.guard_rule(
      "a stocktake changes no boat that has gone",
      save.each_cage(it => it.is_no_stocktake_or_keeps_boats()),
    )

    kept_boat_as_it_went = tx.keeps_rule(
      "a boat that has gone keeps its sacks and figures",
      save.each_cage(it => it.keeps_boat_as_it_went()),
    )
    proved require kept_boat_as_it_went

    kept_boats_open = tx.keeps_rule(
      "a boat is only saved as gone once it has",
      save.each_cage(it => it.saves_no_boat_early()),
    )
    proved require kept_boats_open

    // ## A new feed table, which reaches even a cage that this save didn't edit

    this_week = weeks.week_of(today)
    table_spares_past = feed == before.feed or cages.all().values().all(row => {
      inside(row).past(before.feed, this_week) == inside(row).past(feed, this_week)
    })

    table_kept_past =
      tx.keeps_rule("a new feed table changes no week that's over", table_spares_past)
    proved require table_kept_past

    table_kept_eaten = tx.keeps_rule(
      "a new feed table changes no day that's gone",
      feed == before.feed or after.has_eaten_the_same_by(before.feed, today),
    )
    proved require table_kept_eaten

    table_kept_stock = tx.keeps_rule(
      "a new feed table changes no leftovers or marked sizes",
      feed == before.feed or after.has_the_same_stock_by(before.feed, today),
    )
    proved require table_kept_stock

    table_kept_boat = tx.keeps_rule(
      "a new feed table changes no boat that has gone",
      feed == before.feed or after.has_the_same_boat_by(before.feed, today),
    )
    proved require table_kept_boat

    // ## One farmer's orders

    tx.guard_rule(
      "a cage has one order at a time",
      cages.all_changes(before.cages, (id, was, now) => after.makes_no_clash(id, was, now)),
    )
  }
}

// All that one change does to the State.
data Save { before: read State, after: read State, today: Date }

// Whether this is true of each cage that was added, edited or removed.
inline fn Save.each_cage(self, rule: fn(CageChange) -> Bool) -> Bool {
  @after.cages.all_changes(@before.cages, (_, was, now) => rule(CageChange {
    was: cage_in(was),
    now: cage_in(now),
    old_feed: @before.feed,
    feed: @after.feed,
    today: @today,
  }))
}

// Staff may edit another's cage, as a mark does, but not what its farmer has entered.
fn may_edit(user_id: Str, is_staff: Bool, was: Private<Cage>?, now: Private<Cage>?) -> Bool {
  match (was, now) {
    (some(old_row), some(new_row)) => new_row.owner == old_row.owner
      and (old_row.owner == user_id
        or (is_staff and cage_change.has_same_order(inside(old_row), inside(new_row))))
    (some(row), none) | (none, some(row)) => row.owner == user_id
    (none, none) => true
  }
}

// A new feed table edits many cages at once, so this only looks at an order that has changed.
fn State.makes_no_clash(self, id: Str, was: Private<Cage>?, now: Private<Cage>?) -> Bool {
  row = now else return true
  if was is some(old_row) and inside(row).stays_within(inside(old_row)) { return true }
  others = @cages.all_with_key(it => it.owner, row.owner).to_list()
  others.all(((other_id, other)) => other_id == id or not inside(row).clashes_with(inside(other)))
}

// Its claims spare each caller the proof that a cage reads back as it was saved.
pub fn State.put_cage(edit self, id: Str, farmer_id: Str, take cage: Cage) {
  claim identical(self, State { ..old self, cages: @cages })
    and @cages.differs_only_at(old @cages, id)
  claim @is_farmer_of(farmer_id, id) and @cage(id) is some(saved) and identical(saved, old cage)

  @cages.put(id, Private(farmer_id, cage))
}

// This is only for the rules and the upgrade. The claim in main.stet keeps any route from calling
// it.
pub fn inside(stored: Private<Cage>) -> read Cage {
  stored.read(private_rows.read_as(stored.owner)) else panic("its owner can read it")
}

fn cage_in(stored: Private<Cage>?) -> read Cage? { inside(try stored) }

// How a claim looks inside a saved cage.
pub spec fn State.cage(self, id: Str) -> Cage? { inside(try @cages.row(id)) }

pub spec fn State.is_farmer_of(self, user_id: Str, id: Str) -> Bool {
  @cages.row(id) is some(stored) and stored.owner == user_id
}

pub spec fn State.is_on_hold(self, id: Str) -> Bool {
  @cages.row(id) is some(stored) and @on_hold.row(stored.owner) is not none
}

// This cage has been saved in place of the one that had its id, for the same farmer.
pub spec fn State.has_replaced(self, before: State, id: Str, cage: Cage) -> Bool {
  @cages.differs_only_at(before.cages, id)
    and @cage(id) is some(saved)
    and identical(saved, cage)
    and @cages.row(id)?.owner == before.cages.row(id)?.owner
}

// Whether this week's boat took the same for every cage by the other table as by this State's.
fn State.has_the_same_boat_by(self, other: FeedTable, today: Date) -> Bool {
  claim if @has_saved_days_gone(today) { result }

  for row in @cages.all().values() {
    cage = inside(row)
    if cage.as_it_went(other, today) != cage.as_it_went(@feed, today) { return false }
  }

  true
}

// Whether every cage has eaten the same this week by the other table as by this State's.
fn State.has_eaten_the_same_by(self, other: FeedTable, today: Date) -> Bool {
  claim if @has_saved_days_gone(today) { result }

  for row in @cages.all().values() {
    cage = inside(row)
    if cage.eaten_this_week(other, today) != cage.eaten_this_week(@feed, today) { return false }
  }

  true
}

pub spec fn State.has_saved_days_gone(self, today: Date) -> Bool {
  every id: Text {
    if @cage(id) is some(cage) {
      cage.are_days_gone(cage.eaten, today) and cage.has_stock_saved(today)
    }
  }
}

// Whether every cage began this week with the same leftovers, and has the same sizes to come, by
// the other table as by this State's.
fn State.has_the_same_stock_by(self, other: FeedTable, today: Date) -> Bool {
  claim if @has_saved_days_gone(today) { result }

  this_week = weeks.week_of(today)
  for row in @cages.all().values() {
    cage = inside(row)
    if cage.shed_on_monday(other, this_week) != cage.shed_on_monday(@feed, this_week) {
      return false
    }

    if cage.sizes_to_come(other, today) != cage.sizes_to_come(@feed, today) { return false }
  }

  true
}

// A row that changes in no other way than this passes every rule about whose it is and what's
// loaded.
pub spec fn has_same_order_and_loads(was: Private<Cage>?, now: Private<Cage>?) -> Bool {
  (some(old_row), some(new_row)) = (was, now) else return was is none and now is none
  old_row.owner == new_row.owner
    and cage_change.has_same_order(inside(old_row), inside(new_row))
    and inside(old_row).loaded() == inside(new_row).loaded()
}
