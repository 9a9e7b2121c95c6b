// What the server saves, and the rules that it follows. Rows are held in memory, and each change is
// synced to a log on disk before the reply is sent.
import time { Date }
import server/members
import server/private_rows { Private }
import server/saved_state
import server/store
import ../share/feed_table { FeedTable }
import ../share/weeks { Week }
import ./cage { Cage }
import ./cage_change
import ./roles { Role }
import ./cage_rules { Save }
import ./upgrade

// A form shows the message that follows each `where`.
pub type UserName = Text
  where not it.is_blank() and it.char_count() <= 100, "Enter a name of up to 100 characters."

pub data CageIndexes { owner: store.Index<Text>, last_week: store.Index<Week> }

pub CageIndexes is store.Indexes<Text, Private<Cage>> {
  fn add_keys(edit self, _id: Text, stored: Private<Cage>) {
    @owner.add(stored.owner)
    @last_week.add(stored.read_for_index(@last_week).last_week)
  }
}

pub type State {
  // By user id. Show these to others, and not email addresses.
  pub names: store.Table<Text, UserName> = store.Table(),
  pub feed: FeedTable = feed_table.typical(),

  // The ids of the farmers whose accounts are disabled, with when. Their orders are on hold.
  pub on_hold: store.Table<Text, Moment> = store.Table(),

  // By id. Each is its farmer's, and access.stet says who may look inside.
  pub cages: store.Table<Text, Private<Cage>, store.InMemory, CageIndexes> = store.Table(),
}

pub State is store.Tables

pub const database = saved_state.Database<State>.new()

// Users sign in with an email address that they've shown is theirs. Their session is in a cookie.
pub const store_options: saved_state.Options = saved_state.Options {
  members: members.Options {
    token_transport: :cookie,
    names: :confirmed_emails,
    // So that an admin who leaves can be removed by another. Any admin can then demote or disable
    // the rest, so say that in your README.
    top_role: Role.admin.rank(),
  },
}

pub State is saved_state.Stored {
  keeps_members = true
  keeps_jobs = true
  staff_role = Role.staff.rank()  // The lowest rank for an export that takes `Staff`.

  // This runs after every change, whichever mutation, job or sign-up made it. If a rule is broken,
  // nothing is saved. A `keeps_rule` is also proved of every route, and a `guard_rule` is only
  // checked. The rules on cages are in cage_rules.stet.
  fn rules(before: State, after: State, edit tx: saved_state.Tx) {
    State { names, feed, on_hold, cages: _ } = after
    (is_staff, today) = (tx.role >= Role.staff.rank(), weeks.today(tx.now))

    // A start's upgrade is made for nobody, and has a rule of its own.
    if upgrade.is_all_that_changed(before, after, today) { return }

    only_own_name = names.all_changes(before.names, (member_id, _, _) => member_id == tx.user_id)
    tx.guard_rule("only staff can set someone else's name", only_own_name or is_staff)

    kept_feed = tx.keeps_rule("only staff change the feed table", feed == before.feed or is_staff)
    proved require kept_feed

    same_holds = on_hold.all_changes(before.on_hold, (_, _, _) => false)
    kept_holds = tx.keeps_rule("only staff put a farmer's orders on hold", same_holds or is_staff)
    proved require kept_holds

    // The prover only carries these groups' rules to the routes because there's a `keeps_rule`
    // above.
    save = Save { before, after, today }
    save.check_who_changes_cages(edit tx)
    save.check_orders(edit tx)
    save.check_settled_weeks(edit tx)
    save.check_leftovers(edit tx)
    save.check_gone_boats(edit tx)
    save.check_new_table(edit tx)
  }
}

// Its claims spare each caller the proof that a cage reads back as it was saved.
pub fn State.put_cage(edit self, id: Str, farmer_id: Str, take cage: Cage) {
  claim identical(self, State { ..old self, cages: @cages })
    and @cages.differs_only_at(old @cages, id)
  claim @is_farmer_of(farmer_id, id) and @cage(id) is some(saved) and identical(saved, old cage)

  @cages.put(id, Private(farmer_id, cage))
}

// This is only for the rules and the upgrade. The claim in main.stet keeps any route from calling
// it.
pub fn inside(stored: Private<Cage>) -> read Cage {
  stored.read(private_rows.read_as(stored.owner)) else panic("its owner can read it")
}

// How a claim looks inside a saved cage.
pub spec fn State.cage(self, id: Str) -> Cage? { inside(try @cages.row(id)) }

pub spec fn State.is_farmer_of(self, user_id: Str, id: Str) -> Bool {
  @cages.row(id) is some(stored) and stored.owner == user_id
}

pub spec fn State.is_on_hold(self, id: Str) -> Bool {
  @cages.row(id) is some(stored) and @on_hold.row(stored.owner) is not none
}

// This cage has been saved in place of the one that had its id, for the same farmer.
pub spec fn State.has_replaced(self, before: State, id: Str, cage: Cage) -> Bool {
  @cages.differs_only_at(before.cages, id)
    and @cage(id) is some(saved)
    and identical(saved, cage)
    and @cages.row(id)?.owner == before.cages.row(id)?.owner
}

pub spec fn State.has_snapshots(self, today: Date) -> Bool {
  every id: Text {
    if @cage(id) is some(cage) { cage.has_snapshot(today) }
  }
}

// A row that changes in no other way than this passes every rule about whose it is and what's
// loaded.
pub spec fn has_same_order_and_loads(was: Private<Cage>?, now: Private<Cage>?) -> Bool {
  (some(old_row), some(new_row)) = (was, now) else return was is none and now is none
  old_row.owner == new_row.owner
    and cage_change.has_same_order(inside(old_row), inside(new_row))
    and inside(old_row).loaded() == inside(new_row).loaded()
}
