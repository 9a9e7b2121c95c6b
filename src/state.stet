// What the server saves, and the rules that it follows. Rows are held in memory, and each change is
// synced to a log on disk before the reply is sent.
import time { Date }
import server/members
import server/private_rows { Private }
import server/saved_state
import server/store
import ../share/delivery { Delivery }
import ../share/feed_table { FeedTable, Pellet }
import ../share/weeks { Week }
import ./cage { Cage }
import ./planner { Feeding, Shed, Stocktakes }
import ./roles { Role }
import ./upgrade

// A form shows the message that follows each `where`.
pub type UserName = Text
  where not it.is_blank() and it.char_count() <= 100, "Enter a name of up to 100 characters."

pub data CageIndexes { owner: store.Index<Text>, last_week: store.Index<Week> }

pub CageIndexes is store.Indexes<Text, Private<Cage>> {
  fn add_keys(edit self, _id: Text, stored: Private<Cage>) {
    @owner.add(stored.owner)
    @last_week.add(stored.read_for_index(@last_week).last_week)
  }
}

pub type State {
  // By user id. Show these to others, and not email addresses.
  pub names: store.Table<Text, UserName> = store.Table(),
  pub feed: FeedTable = feed_table.typical(),

  // The ids of the farmers whose accounts are disabled, with when. Their orders are on hold.
  pub on_hold: store.Table<Text, Moment> = store.Table(),

  // By id. Each is its farmer's, and access.stet says who may look inside.
  pub cages: store.Table<Text, Private<Cage>, store.InMemory, CageIndexes> = store.Table(),
}

pub State is store.Tables

pub const database = saved_state.Database<State>.new()

// Users sign in with an email address that they've shown is theirs. Their session is in a cookie.
pub const store_options: saved_state.Options = saved_state.Options {
  members: members.Options {
    token_transport: :cookie,
    names: :confirmed_emails,
    // So that an admin who leaves can be removed by another. Any admin can then demote or disable
    // the rest, so say that in your README.
    top_role: Role.admin.rank(),
  },
}

pub State is saved_state.Stored {
  keeps_members = true
  keeps_jobs = true
  staff_role = Role.staff.rank()  // The lowest rank for an export that takes `Staff`.

  // This runs after every change, whichever mutation, job or sign-up made it. If a rule is broken,
  // nothing is saved.
  fn rules(before: State, after: State, edit tx: saved_state.Tx) {
    State { names, feed, on_hold, cages } = after
    (is_staff, today) = (tx.role >= Role.staff.rank(), weeks.today(tx.now))

    // A start's upgrade is made for nobody, and has a rule of its own.
    if upgrade.is_all_that_changed(before, after, today) { return }

    only_own_name = names.all_changes(before.names, (member_id, _, _) => member_id == tx.user_id)
    tx.guard_rule("only staff can set someone else's name", only_own_name or is_staff)

    kept_feed = tx.keeps_rule("only staff change the feed table", feed == before.feed or is_staff)
    proved require kept_feed

    same_holds = on_hold.all_changes(before.on_hold, (_, _, _) => false)
    kept_holds = tx.keeps_rule("only staff put a farmer's orders on hold", same_holds or is_staff)
    proved require kept_holds

    only_own_orders = cages.all_changes(before.cages, (_, was, now) => match (was, now) {
      (some(old_row), some(new_row)) => new_row.owner == old_row.owner
        and (old_row.owner == tx.user_id or (is_staff and has_same_order(old_row, new_row)))
      (some(row), none) | (none, some(row)) => row.owner == tx.user_id
      (none, none) => true
    })

    kept_orders =
      tx.keeps_rule("only its farmer changes a cage's order, count or stocktakes", only_own_orders)
    proved require kept_orders

    stocktakes_stay = cages.all_changes(before.cages, (_, was, now) => {
      stocktakes(was) == stocktakes(now)
        or has_one_more_stocktake(was, now, today)
        or (is_withdrawn(was, now, today) and stocktakes(now).is_empty())
    })

    kept_stocktakes =
      tx.keeps_rule("a stocktake is for today, and then stays as it is", stocktakes_stay)
    proved require kept_stocktakes

    // A change to a count, an order or the feed table is never a change to what's been loaded.
    loaded_weeks_stay = cages.all_changes(before.cages, (_, was, now) => {
      loaded_weeks(was) == loaded_weeks(now)
        or (is_staff and feed == before.feed and is_one_mark(was, now))
    })

    kept_loaded =
      tx.keeps_rule("loaded weeks change only when staff mark one or undo it", loaded_weeks_stay)
    proved require kept_loaded

    missed_weeks_stay = cages.all_changes(before.cages, (_, was, now) => {
      is_staff or missed_weeks(was) == missed_weeks(now) or is_withdrawn(was, now, today)
    })

    kept_missed = tx.keeps_rule("only staff mark a boat missed, or undo that", missed_weeks_stay)
    proved require kept_missed

    this_week = weeks.week_of(today)
    past_stays = cages.all_changes(before.cages, (_, was, now) => {
      past_weeks(was, before.feed, this_week) == past_weeks(now, feed, this_week)
        or is_withdrawn(was, now, today)
    })

    kept_past = tx.keeps_rule("a week that's over never changes", past_stays)
    proved require kept_past

    // A week that isn't saved follows the feed table, even in a cage that this change didn't edit.
    table_spares_past = feed == before.feed or cages.all().values().all(row => {
      inside(row).past(before.feed, this_week) == inside(row).past(feed, this_week)
    })

    kept_table = tx.keeps_rule("a new feed table changes no week that's over", table_spares_past)
    proved require kept_table

    // An order that has just been ended, or started afresh, no longer has this week's earlier days.
    eaten_stays = cages.all_changes(before.cages, (_, was, now) => {
      eaten = eaten_this_week(now, feed, today)
      eaten.is_empty() or eaten == eaten_this_week(was, before.feed, today)
    })

    kept_eaten = tx.keeps_rule("what was eaten earlier this week never changes", eaten_stays)
    proved require kept_eaten

    table_spares_eaten = feed == before.feed or after.has_eaten_the_same_by(before.feed, today)
    kept_days = tx.keeps_rule("a new feed table changes no day that's gone", table_spares_eaten)
    proved require kept_days

    // Otherwise a new count would pass that day by.
    days_stay_open = cages.all_changes(before.cages, (_, was, now) => {
      has_eaten_only_before(now, today) or not has_eaten_only_before(was, today)
    })

    kept_ahead = tx.keeps_rule("a day is only saved as eaten once it's gone", days_stay_open)
    proved require kept_ahead

    // Otherwise a new count would pass that week by. An older release could leave one closed, and
    // such a cage can still be changed.
    open_weeks_stay = cages.all_changes(before.cages, (_, was, now) => {
      is_open_where_unmarked(now, this_week) or not is_open_where_unmarked(was, this_week)
    })

    kept_open = tx.keeps_rule("only a mark closes a week that isn't over", open_weeks_stay)
    proved require kept_open

    settled_weeks_stay = cages.all_changes(before.cages, (_, was, now) => {
      begin_alike(settled_weeks(was), settled_weeks(now))
    })

    kept_settled = tx.keeps_rule("a marked or closed week keeps its figures", settled_weeks_stay)
    proved require kept_settled

    sheds_stay = cages.all_changes(before.cages, (_, was, now) => {
      shed_on_monday(was, before.feed, this_week) == shed_on_monday(now, feed, this_week)
        or is_withdrawn(was, now, today)
    })

    kept_sheds = tx.keeps_rule("what was left when this week began never changes", sheds_stay)
    proved require kept_sheds

    // Otherwise the leftovers would pass some days by.
    sheds_stay_behind = cages.all_changes(before.cages, (_, was, now) => {
      has_shed_by(now, this_week) or not has_shed_by(was, this_week)
    })

    kept_behind = tx.keeps_rule("a cage has a shed, from a Monday that has come", sheds_stay_behind)
    proved require kept_behind

    sizes_stay = cages.all_changes(before.cages, (_, was, now) => {
      begin_alike(sizes_to_come(was, before.feed, today), sizes_to_come(now, feed, today))
    })

    kept_sizes = tx.keeps_rule("a marked or gone week keeps its pellet sizes", sizes_stay)
    proved require kept_sizes

    table_spares_stock = feed == before.feed or after.has_the_same_stock_by(before.feed, today)
    kept_stock =
      tx.keeps_rule("a new feed table changes no leftovers or marked sizes", table_spares_stock)
    proved require kept_stock

    gone_boats_stay = cages.all_changes(before.cages, (_, was, now) => {
      old_row = was else return true
      (now is some(row) and inside(row).place_of(this_week) is not none)
        or not inside(old_row).awaits_mark(before.feed, today)
    })

    kept_gone = tx.keeps_rule("an order keeps a boat that has gone unmarked", gone_boats_stay)
    proved require kept_gone

    counts_spare_gone_boats = cages.all_changes(before.cages, (_, was, now) => {
      not has_one_more_stocktake(was, now, today)
        or gone_boats(was, before.feed, today) == gone_boats(now, feed, today)
    })

    tx.guard_rule("a stocktake changes no boat that has gone", counts_spare_gone_boats)

    sacks_stay = cages.all_changes(before.cages, (_, was, now) => {
      went_alike(as_it_went(was, before.feed, today), as_it_went(now, feed, today))
    })

    kept_sacks = tx.keeps_rule("a boat that has gone keeps its sacks and figures", sacks_stay)
    proved require kept_sacks

    table_spares_boat = feed == before.feed or after.has_the_same_boat_by(before.feed, today)
    kept_boat = tx.keeps_rule("a new feed table changes no boat that has gone", table_spares_boat)
    proved require kept_boat

    // Otherwise a new count would pass that boat by.
    boats_stay_open = cages.all_changes(before.cages, (_, was, now) => {
      has_only_gone_by(now, today) or not has_only_gone_by(was, today)
    })

    kept_to_go = tx.keeps_rule("a boat is only saved as gone once it has", boats_stay_open)
    proved require kept_to_go

    // A new feed table edits many cages at once, so this only looks at an order that has changed.
    one_order_each = cages.all_changes(before.cages, (id, was, now) => {
      row = now else return true
      if was is some(old_row) and inside(row).stays_within(inside(old_row)) { return true }
      others = cages.all_with_key(it => it.owner, row.owner).to_list()
      others.all(
        ((other_id, other)) => other_id == id or not inside(row).clashes_with(inside(other))
      )
    })

    tx.guard_rule("a cage has one order at a time", one_order_each)
  }
}

// Its claims spare each caller the proof that a cage reads back as it was saved.
pub fn State.put_cage(edit self, id: Str, farmer_id: Str, take cage: Cage) {
  claim identical(self, State { ..old self, cages: @cages })
    and @cages.differs_only_at(old @cages, id)
  claim @is_farmer_of(farmer_id, id) and @cage(id) is some(saved) and identical(saved, old cage)

  @cages.put(id, Private(farmer_id, cage))
}

// This is only for the rules and the upgrade. The claim in main.stet keeps any route from calling
// it.
pub fn inside(stored: Private<Cage>) -> Cage {
  stored.read(private_rows.read_as(stored.owner)) else panic("its owner can read it")
}

// How a claim looks inside a saved cage.
pub spec fn State.cage(self, id: Str) -> Cage? { inside(try @cages.row(id)) }

pub spec fn State.is_farmer_of(self, user_id: Str, id: Str) -> Bool {
  @cages.row(id) is some(stored) and stored.owner == user_id
}

pub spec fn State.is_on_hold(self, id: Str) -> Bool {
  @cages.row(id) is some(stored) and @on_hold.row(stored.owner) is not none
}

// This cage has been saved in place of the one that had its id, for the same farmer.
pub spec fn State.has_replaced(self, before: State, id: Str, cage: Cage) -> Bool {
  @cages.differs_only_at(before.cages, id)
    and @cage(id) is some(saved)
    and identical(saved, cage)
    and @cages.row(id)?.owner == before.cages.row(id)?.owner
}

fn has_same_order(was: Private<Cage>, now: Private<Cage>) -> Bool {
  (a, b) = (inside(was), inside(now))
  a.order == b.order
    and a.fish == b.fish
    and a.reports == b.reports
    and a.stocktakes == b.stocktakes
    and a.first_week == b.first_week
    and a.last_week == b.last_week
}

fn stocktakes(stored: Private<Cage>?) -> Stocktakes {
  if stored is some(row) { inside(row).stocktakes } else { Frozen.of([]) }
}

fn has_one_more_stocktake(was: Private<Cage>?, now: Private<Cage>?, today: Date) -> Bool {
  (a, b) = (stocktakes(was), stocktakes(now))
  b.size == a.size + 1 and b.value[a.size].on == today and b.value[..a.size] == a.value
}

fn gone_boats(stored: Private<Cage>?, feed: FeedTable, today: Date) -> List<Delivery> {
  cage = inside(stored else return [])
  cage.plan(feed, weeks.week_of(today))[..cage.boats_gone(today)]
}

fn as_it_went(stored: Private<Cage>?, feed: FeedTable, today: Date) -> Delivery? {
  inside(try stored).as_it_went(feed, today)
}

fn has_only_gone_by(stored: Private<Cage>?, today: Date) -> Bool {
  inside(stored else return true).has_only_gone_by(today)
}

// Other rules say when an order may lose this week.
fn went_alike(was: Delivery?, now: Delivery?) -> Bool {
  went = now else return true
  was is some(before) and before.fish == went.fish and before.portions == went.portions
}

// Whether this week's boat took the same for every cage by the other table as by this State's.
fn State.has_the_same_boat_by(self, other: FeedTable, today: Date) -> Bool {
  claim if @has_saved_days_gone(today) { result }

  for row in @cages.all().values() {
    cage = inside(row)
    if cage.as_it_went(other, today) != cage.as_it_went(@feed, today) { return false }
  }

  true
}

// Whether one of these is the start of the other.
fn begin_alike<T: Equal>(a: [T], b: [T]) -> Bool {
  shared = min(a.size, b.size)
  a[..shared] == b[..shared]
}

fn settled_weeks(stored: Private<Cage>?) -> List<Delivery> {
  if stored is some(row) { inside(row).settled } else { [] }
}

fn loaded_weeks(stored: Private<Cage>?) -> List<Delivery> {
  if stored is some(row) { inside(row).loaded() } else { [] }
}

fn missed_weeks(stored: Private<Cage>?) -> List<Delivery> {
  if stored is some(row) { inside(row).missed() } else { [] }
}

fn past_weeks(stored: Private<Cage>?, feed: FeedTable, this_week: Week) -> List<Delivery> {
  if stored is some(row) { inside(row).past(feed, this_week) } else { [] }
}

fn eaten_this_week(stored: Private<Cage>?, feed: FeedTable, today: Date) -> List<Feeding> {
  if stored is some(row) { inside(row).eaten_this_week(feed, today) } else { [] }
}

// Whether every cage has eaten the same this week by the other table as by this State's.
fn State.has_eaten_the_same_by(self, other: FeedTable, today: Date) -> Bool {
  claim if @has_saved_days_gone(today) { result }

  for row in @cages.all().values() {
    cage = inside(row)
    if cage.eaten_this_week(other, today) != cage.eaten_this_week(@feed, today) { return false }
  }

  true
}

pub spec fn State.has_saved_days_gone(self, today: Date) -> Bool {
  every id: Text {
    if @cage(id) is some(cage) {
      cage.are_days_gone(cage.eaten, today) and cage.has_stock_saved(today)
    }
  }
}

fn shed_on_monday(stored: Private<Cage>?, feed: FeedTable, this_week: Week) -> Shed {
  if stored is some(row) { inside(row).shed_on_monday(feed, this_week) } else { Shed {} }
}

fn has_shed_by(stored: Private<Cage>?, this_week: Week) -> Bool {
  cage = inside(stored else return true)
  cage.shed is some(shed) and shed.weeks <= cage.weeks_over(this_week)
}

fn sizes_to_come(stored: Private<Cage>?, feed: FeedTable, today: Date) -> List<Pellet> {
  if stored is some(row) { inside(row).sizes_to_come(feed, today).pellets } else { [] }
}

// Whether every cage began this week with the same leftovers, and has the same sizes to come, by
// the other table as by this State's.
fn State.has_the_same_stock_by(self, other: FeedTable, today: Date) -> Bool {
  claim if @has_saved_days_gone(today) { result }

  this_week = weeks.week_of(today)
  for row in @cages.all().values() {
    cage = inside(row)
    if cage.shed_on_monday(other, this_week) != cage.shed_on_monday(@feed, this_week) {
      return false
    }

    if cage.sizes_to_come(other, today) != cage.sizes_to_come(@feed, today) { return false }
  }

  true
}

fn has_eaten_only_before(stored: Private<Cage>?, today: Date) -> Bool {
  cage = inside(stored else return true)
  cage.eaten.all(it => it.age < time.days_between(cage.order.stocked_on, today))
}

fn is_open_where_unmarked(stored: Private<Cage>?, this_week: Week) -> Bool {
  row = stored else return true
  inside(row).is_open_where_unmarked(this_week)
}

// Whether an order that had no sacks was canceled, or started afresh with another date or count.
fn is_withdrawn(was: Private<Cage>?, now: Private<Cage>?, today: Date) -> Bool {
  old_row = was else return false
  if not loaded_weeks(was).is_empty() { return false }
  new_row = now else return true
  (a, b) = (inside(old_row), inside(new_row))
  (a.order.stocked_on != b.order.stocked_on or a.order.fish != b.order.fish)
    and b.first_week >= weeks.next_boat(today)
    and b.settled.is_empty()
}

// Whether one week was added to the end of those that are loaded, or taken off it.
fn is_one_mark(was: Private<Cage>?, now: Private<Cage>?) -> Bool {
  (some(old_row), some(new_row)) = (was, now) else return false
  (a, b) = (loaded_weeks(was), loaded_weeks(now))
  has_same_order(old_row, new_row) and (a.size - b.size).abs() == 1 and begin_alike(a, b)
}

// A row that changes in no other way than this passes every rule about whose it is and what's
// loaded.
pub spec fn has_same_order_and_loads(was: Private<Cage>?, now: Private<Cage>?) -> Bool {
  (some(old_row), some(new_row)) = (was, now) else return was is none and now is none
  old_row.owner == new_row.owner
    and has_same_order(old_row, new_row)
    and loaded_weeks(was) == loaded_weeks(now)
}
