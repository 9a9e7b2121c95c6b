// These tests break each rule in `State.rules` on purpose. The mutations never do, so nothing else
// would notice if a rule were weakened or removed.

import calls { Edit, Seen }
import tasks
import server/backend
import ../share/delivery { Mark }
import ../share/order { Order }
import ../share/stocktake { Entry }
import ./counts
import ./leftovers { Shed, Stock }
import ./loading
import ./orders
import ./stocktaking
import ./testing/samples { cage_called, day }

// The cages are Ann's, unless a test says otherwise.
table Caller   | id: Str | role: Role {
  ann          | "ann"   | :farmer
  ann_as_staff | "ann"   | :staff
  bo           | "bo"    | :farmer
  sam          | "sam"   | :staff
  nobody       | ""      | :farmer
}

const allowed = "allowed"

// The name of the first rule that this change breaks, or else `allowed`. `after` has to be made
// from a copy of `before`.
fn verdict(before: State, after: State, by: Caller, at: Moment) -> Text {
  var tx = saved_state.fake_tx(by.id, at, by.role.rank())
  saved_state.run_rules(before, after, edit tx)
  tx.broken_rule?.text() else allowed
}

// With no cage, it removes that one.
fn State.with_cage(self, id: Str, cage: Cage?, farmer_id: Str = "ann") -> State {
  var db = copy self
  if cage is some(saved) {
    db.cages.put(id, Private(farmer_id, saved))
  } else {
    db.cages.remove(id)
  }

  db
}

fn State.with_table(self, change: fn(edit FeedTable)) -> State {
  var db = copy self
  change(edit db.feed)
  db
}

fn State.saved(self, id: Str) -> Cage { inside(@cages.get(id) else panic("it's there")) }

fn holding(cage: Cage?) -> State { State {}.with_cage("1", cage) }

// One has had nothing, and the other has been loaded once.
fn two_cages() -> State {
  holding(cage_called("North")).with_cage("loaded", loaded_once(cage_called("East")))
}

fn loaded_once(cage: Cage) -> Cage { marked_once(cage, :loaded) }

fn missed_once(cage: Cage) -> Cage { marked_once(cage, :missed) }

fn marked_once(cage: Cage, outcome: loading.Outcome) -> Cage {
  (week, mark) = (cage.open_week(), Mark { by: "Sam", at: Moment.epoch() })
  loading.mark(cage, feed_table.typical(), weeks.boat_day(week), week, outcome, mark) catch _ {
    panic("every week of these cages needs sacks")
  }
}

fn snapshot_on(date: Str, cage: Cage) -> Cage {
  cage.with_snapshot(feed_table.typical(), day(date))
}

fn long_before() -> Moment { Moment.epoch() }

fn first_monday() -> Moment { day("2027-03-01").start_of_day() }

fn thursday() -> Moment { day("2027-03-04").start_of_day() }

// The weeks of 1 and 8 March are over by then.
fn third_monday() -> Moment { day("2027-03-15").start_of_day() }

// ## Who changes what

const farmer_rule = "only its farmer changes a cage's order, count or stocktakes"
const loaded_rule = "loaded weeks change only when staff mark one or undo it"
const missed_rule = "only staff mark a boat missed, or undo that"

test "only staff can set someone else's name" {
  var before = two_cages(), after = copy before
  after.names.put("ann", "Ann")
  expect verdict(before, after, each(:ann, :sam), long_before()) == allowed
  expect verdict(before, after, :bo, long_before()) == "only staff can set someone else's name"
}

test "only staff change the feed table" {
  before = two_cages()
  after = before.with_table(it => { it.sack_kg = 20 })
  expect verdict(before, after, :ann, long_before()) == "only staff change the feed table"
  expect verdict(before, after, :sam, long_before()) == allowed
}

test "only staff put a farmer's orders on hold" {
  var before = two_cages(), after = copy before
  after.on_hold.put("ann", long_before())
  expect verdict(before, after, :bo, long_before()) == "only staff put a farmer's orders on hold"
  expect verdict(before, after, :sam, long_before()) == allowed
}

test "only its farmer changes a cage's order or count" {
  (db, north, at) = (two_cages(), cage_called("North"), long_before())
  changed = each(
    Cage { ..north, fish: 10 },
    Cage { ..north, last_week: north.last_week + 1 },
    cage_called("South"),
  )
  expect verdict(db, db.with_cage("1", changed), :ann, at) == allowed
  expect verdict(db, db.with_cage("1", changed), each(:bo, :sam), at) == farmer_rule
  expect verdict(db, db.with_cage("1", none), :sam, at) == farmer_rule
  expect verdict(db, db.with_cage("1", north, farmer_id: "sam"), :sam, at) == farmer_rule
  expect verdict(db, db.with_cage("2", north, farmer_id: "bo"), :ann, at) == farmer_rule
}

test "loaded weeks change only when staff mark one or undo it" {
  (db, east, at) = (two_cages(), cage_called("East"), long_before())
  once = loaded_once(east)
  expect verdict(db, db.with_cage("loaded", Cage { ..once, fish: 10 }), :ann, at) == allowed
  for marked_or_undone in [loaded_once(once), copy east] {
    after = db.with_cage("loaded", marked_or_undone)
    expect verdict(db, after, :sam, at) == allowed and verdict(db, after, :ann, at) == loaded_rule
    recounted = db.with_cage("loaded", Cage { ..marked_or_undone, fish: 10 })
    expect verdict(db, recounted, :ann_as_staff, at) == loaded_rule
    expect verdict(db, after.with_table(it => { it.sack_kg = 20 }), :sam, at) == loaded_rule
  }

  rewritten = Cage { ..loaded_once(Cage { ..east, fish: 10 }), fish: east.fish }
  expect verdict(db, db.with_cage("loaded", each(copy rewritten, loaded_once(rewritten))), :sam, at)
    == loaded_rule
  expect verdict(db, db.with_cage("loaded", none), each(:ann, :ann_as_staff), at) == loaded_rule
}

test "a farmer can't mark a boat missed or undo that, but can still cancel" {
  (north, at) = (cage_called("North"), first_monday())
  missed = missed_once(north)
  undone = loading.undo(missed, feed_table.typical(), north.first_week, day("2027-03-01"))
  (db, now) = each((holding(north), copy missed), (holding(missed), copy undone))
  expect verdict(db, db.with_cage("1", now), :ann, at) == missed_rule
  expect verdict(db, db.with_cage("1", now), :ann_as_staff, at) == allowed
  expect verdict(db, db.with_cage("1", none), :ann, at) == allowed
}

type Marking = unmarked | loaded | missed | missed_by_ann | closed | missed_then_loaded

fn marked_as(cage: Cage, marking: Marking) -> Cage {
  var missed = missed_once(cage)
  match marking {
    :unmarked => return cage
    :loaded => return loaded_once(cage)
    :missed_then_loaded => return loaded_once(missed)
    :missed => {}
    :missed_by_ann => missed.settled[0].status = :missed(Mark { by: "Ann", at: Moment.epoch() })
    :closed => missed.settled[0].status = :passed
  }

  missed
}

test "a farmer changes no mark, except by withdrawing an order that has had no sacks" {
  (north, from, to) = (cage_called("North"), each(Marking.all), each(Marking.all))
  (was, has_sacks) = (marked_as(north, from), from is :loaded | :missed_then_loaded)
  (db, empty, at) = (holding(was), State {}, first_monday())

  // A week that an older release left closed has no mark, so reopening it undoes none.
  is_same = from == to or (from is :closed and to is :unmarked)
  expect (verdict(db, db.with_cage("1", marked_as(north, to)), :ann, at) == allowed) == is_same
  expect (verdict(db, db.with_cage("1", none), :ann, at) == allowed) == (not has_sacks)
  expect (verdict(empty, empty.with_cage("1", was), :ann, at) == allowed) == (from is :unmarked)

  fewer = Order { ..north.order, fish: 40_000 }
  afresh = marked_as(Cage(fewer, feed_table.typical(), fewer.stocked_on), to)
  expect (verdict(db, db.with_cage("1", afresh), :ann, at) == allowed)
    == (to is :unmarked and not has_sacks)
}

test "an order that starts afresh doesn't get back the boat that it missed" {
  order = Order { ..cage_called("North").order, stocked_on: day("2027-03-04") }
  north = Cage(order, feed_table.typical(), day("2027-03-01"))
  same_boat = Cage { ..north, order: Order { ..order, fish: 40_000 }, fish: 40_000 }
  db = holding(missed_once(north))
  expect verdict(db, db.with_cage("1", same_boat), :ann, first_monday() + 24h) == missed_rule
}

// ## Orders and stocktakes

const clash_rule = "a cage has one order at a time"

test "a cage has one order at a time" {
  (db, north, at) = (two_cages(), cage_called(" NORTH"), long_before())
  after_harvest = Cage { ..north, first_week: north.last_week + 1, last_week: north.last_week + 9 }
  too_soon = Cage { ..after_harvest, first_week: north.last_week }
  expect verdict(db, db.with_cage("2", too_soon), :ann, at) == clash_rule
  expect verdict(db, db.with_cage("2", after_harvest), :ann, at) == allowed
  expect verdict(db, db.with_cage("2", north, farmer_id: "bo"), :bo, at) == allowed
}

test "an order isn't renamed or moved into another's weeks" {
  (north, week) = (cage_called("North"), cage_called("North").last_week)
  (from, to) = each(
    (cage_called("South"), copy north),
    (
      Cage { ..north, first_week: week + 1, last_week: week + 9 },
      Cage { ..north, first_week: week, last_week: week + 9 },
    ),
    (
      Cage { ..north, first_week: week - 40, last_week: week - 30 },
      Cage { ..north, first_week: week - 40, last_week: week - 27 },
    ),
  )
  db = holding(north).with_cage("2", from)
  expect verdict(db, db.with_cage("2", to), :ann, long_before()) == clash_rule
}

test "saved orders that clash take reports and marks, and can be ended or renamed" {
  (north, twin) = (cage_called("North 1"), cage_called("North  1"))
  (ann, now, last_week) = (backend.fake_user("ann"), first_monday(), twin.last_week)
  var before = holding(north).with_cage("2", twin), db = before.with_cage("2", loaded_once(twin))
  expect verdict(before, db, :sam, now) == allowed

  before = copy db
  counts.report_loss(ann, edit db, now, "2", 10)
  expect verdict(before, db, :ann, now) == allowed

  before = copy db
  moved = Order { ..twin.order, beach: "Dunga" }
  _ = orders.correct(ann, edit db, now, "2", Edit.of(twin.order, moved))
  _ = orders.set_last_boat(ann, edit db, now, "2", Edit.of(last_week, last_week - 1))
  expect verdict(before, db, :ann, now) == allowed

  later = Edit.of(last_week - 1, last_week)
  expect orders.set_last_boat(ann, edit db, now, "2", later) fails calls.CallError(e)
    and e.message.contains("already have an order")

  before = copy db
  _ = orders.correct(ann, edit db, now, "2", Edit.of(moved, Order { ..moved, name: "North 2" }))
  expect verdict(before, db, :ann, now) == allowed
}

fn counted_on(date: Str, cage: Cage) -> Cage {
  entries = [Entry { pellet: 1.0, kg: 40.0 }]
  stocktaking.record(cage, feed_table.typical(), day(date), day(date).start_of_day(), entries)
}

test "only its farmer makes a cage's stocktake" {
  db = two_cages()
  after = db.with_cage("1", counted_on("2027-03-04", cage_called("North")))
  expect verdict(db, after, each(:ann, :ann_as_staff), thursday()) == allowed
  expect verdict(db, after, each(:bo, :sam), thursday()) == farmer_rule
}

test "a stocktake isn't dated another day, edited or removed, unless the order is withdrawn" {
  counted = counted_on("2027-03-01", cage_called("North"))
  var edited = counted.stocktakes.value
  edited[0].findings[0].found_mg = 0
  fewer = Order { ..counted.order, fish: 10 }
  afresh = Cage(fewer, feed_table.typical(), day("2027-03-01"))
  changed = each(
    counted_on("2027-02-28", counted),
    counted_on("2027-03-02", counted),
    Cage { ..counted, stocktakes: Frozen.of(edited) },
    counted_on("2027-03-01", Cage { ..counted, stocktakes: Frozen.of(edited) }),
    cage_called("North"),
    Cage { ..afresh, stocktakes: Frozen.of(edited) },
  )
  (db, at) = (holding(counted), first_monday())
  expect verdict(db, db.with_cage("1", changed), :ann, at)
    == "a stocktake is for today, and then stays as it is"
  expect verdict(db, db.with_cage("1", afresh), :ann, at) == allowed
  expect verdict(db, db.with_cage("1", none), :ann, at) == allowed
}

// ## Weeks that are over, marked or closed

const past_rule = "a week that's over never changes"

fn settled(cage: Cage) -> Cage {
  cage.with_past_settled(feed_table.typical(), weeks.week_of(day("2027-03-15")))
}

test "a new count has to come with the weeks that are over saved" {
  (db, id, at) = (two_cages(), each("1", "loaded"), third_monday())
  recounted = Cage { ..db.saved(id), fish: 10 }
  expect verdict(db, db.with_cage(id, recounted), :ann, at) == past_rule
  expect verdict(db, db.with_cage(id, settled(recounted)), :ann, at) == past_rule
  saved_first = Cage { ..snapshot_on("2027-03-15", db.saved(id)), fish: 10 }
  expect verdict(db, db.with_cage(id, saved_first), :ann, at) == allowed
}

test "a week is over from midnight on the lake" {
  db = holding(cage_called("North"))
  after = db.with_cage("1", loaded_once(cage_called("North")))
  midnight = day("2027-03-07").start_of_day() + 21h
  expect verdict(db, after, :ann_as_staff, midnight - 1ms) == allowed
  expect verdict(db, after, :ann_as_staff, midnight) == past_rule
}

test "a week that's over isn't cut off, added, loaded or unloaded" {
  (db, at) = (two_cages(), third_monday())
  (north, east) = (cage_called("North"), cage_called("East"))
  expect verdict(db, db.with_cage("1", Cage { ..north, last_week: north.first_week + 1 }), :ann, at)
    == allowed
  expect verdict(db, db.with_cage("1", Cage { ..north, last_week: north.first_week }), :ann, at)
    == past_rule
  expect verdict(db, db.with_cage("2", cage_called("South")), :ann, at) == past_rule

  late = each(loaded_once(loaded_once(east)), copy east)
  expect verdict(db, db.with_cage("loaded", late), :sam, at) == past_rule
}

test "an order loses its past only by being canceled, or started afresh with a new date or count" {
  (db, north, at) = (two_cages(), cage_called("North"), third_monday())
  later = Cage { ..north, first_week: north.first_week + 2 }
  fewer = Order { ..north.order, fish: 10 }
  expect verdict(db, db.with_cage("1", none), :ann, at) == allowed
  expect verdict(db, db.with_cage("1", Cage { ..later, order: fewer, fish: 10 }), :ann, at)
    == allowed
  expect verdict(db, db.with_cage("1", later), :ann, at) == past_rule
  expect verdict(db, db.with_cage("1", Cage { ..north, order: fewer, fish: 10 }), :ann, at)
    == past_rule
}

test "only a mark closes a week that isn't over" {
  db = two_cages()
  after = db.with_cage("1", settled(cage_called("North")))
  expect verdict(db, after, :ann, third_monday()) == allowed
  expect verdict(db, after, :ann, third_monday() - 24h)
    == "only a mark closes a week that isn't over"
}

// ## What's been eaten, and what's left

test "a new count has to come with this week's earlier days saved, and no later one" {
  (db, north) = (two_cages(), cage_called("North"))
  days_rule = "what was eaten earlier this week never changes"
  (saved, expected) = each(
    (copy north, days_rule),
    (snapshot_on("2027-03-03", north), days_rule),
    (snapshot_on("2027-03-04", north), allowed),
    (snapshot_on("2027-03-05", north), "a day is only saved as eaten once it's gone"),
  )
  expect verdict(db, db.with_cage("1", Cage { ..saved, fish: 10 }), :ann, thursday()) == expected
}

test "a new count has to come with Monday's leftovers saved, as they were" {
  (db, shed_rule) = (two_cages(), "what was left when this week began never changes")
  saved = snapshot_on("2027-03-15", db.saved("loaded"))
  (changed, expected) = each(
    (Cage { ..settled(db.saved("loaded")), fish: 10 }, shed_rule),
    (Cage { ..saved, shed: Shed { weeks: 2, stocks: [Stock { pellet: 1.0, mg: 1 }] } }, shed_rule),
    (Cage { ..saved, shed: none }, "a cage has a shed, from a Monday that has come"),
  )
  expect verdict(db, db.with_cage("loaded", changed), :ann, third_monday()) == expected
}

test "a loaded week's days keep their sizes, whether the cage changes or the table does" {
  db = two_cages()
  var east = snapshot_on("2027-03-01", db.saved("loaded"))
  resized = db.with_table(it => { it.stages[0].pellet = 2.0 })
  expect verdict(db, resized, :sam, first_monday()) == table_rule
  expect verdict(db, resized.with_cage("loaded", east), :sam, first_monday()) == allowed

  east.sizes.pellets[6] = 2.0
  expect verdict(db, db.with_cage("loaded", east), :ann, thursday())
    == "a marked or gone week keeps its pellet sizes"
}

// ## A boat that has gone

const sacks_rule = "a boat that has gone keeps its sacks and figures"

test "an order keeps a boat that has gone unmarked, from Tuesday to Sunday" {
  (north, days) = (cage_called("North"), each(7..=13))
  order = Order { ..north.order, fish: 10 }
  dropped: Cage? = each(
    none,
    Cage { ..north, last_week: north.first_week },
    Cage { ..north, order, fish: 10, first_week: north.first_week + 2 },
  )
  db = holding(north)
  expect verdict(db, db.with_cage("1", dropped), :ann, first_monday() + 24h * days)
    == if days == 7 { allowed } else { "an order keeps a boat that has gone unmarked" }
}

test "a new count or feed table has to come with the boat that has gone saved" {
  (db, north, at) = (two_cages(), cage_called("North"), thursday())
  saved = snapshot_on("2027-03-04", north)
  expect verdict(db, db.with_cage("1", Cage { ..north, eaten: saved.eaten, fish: 10 }), :ann, at)
    == sacks_rule

  heavier = db.with_table(it => { it.sack_kg = 50 })
  expect verdict(db, heavier, :sam, at) == table_rule
  expect verdict(db, heavier.with_cage("1", saved), :sam, at) == allowed
}

test "no order is put on a boat that has gone" {
  db = two_cages()
  order = Order { ..cage_called("South").order, stocked_on: day("2027-03-04") }
  south = Cage(order, feed_table.typical(), day("2027-03-01"))
  expect verdict(db, db.with_cage("2", south), :ann, thursday()) == sacks_rule
}

test "a boat is only saved as gone from Tuesday" {
  (db, north) = (two_cages(), cage_called("North"))
  after = db.with_cage("1", Cage { ..north, gone: snapshot_on("2027-03-04", north).gone })
  expect verdict(db, after, :ann, first_monday()) == "a boat is only saved as gone once it has"
  expect verdict(db, after, :ann, first_monday() + 24h) == allowed
}

test "a stocktake doesn't come with a change to a boat that has gone" {
  north = cage_called("North")
  (db, counted) = (holding(north), counted_on("2027-03-04", north))
  expect verdict(db, db.with_cage("1", counted), :ann, thursday()) == allowed
  replanned = Cage { ..counted, fish: 10, sizes: north.sizes, gone: none }
  expect verdict(db, db.with_cage("1", replanned), :ann, thursday()) == sacks_rule
}

test "a stocktake doesn't come with a mark on a boat that has gone, or with dropping one" {
  marks_rule = "a stocktake drops no boat that has gone, and changes no mark on one"
  north = cage_called("North")
  afresh = Cage(Order { ..north.order, fish: 10 }, feed_table.typical(), day("2027-03-04"))
  (db, now, expected) = each(
    (holding(north), loaded_once(north), loaded_rule),
    (holding(north), missed_once(north), marks_rule),
    (holding(missed_once(north)), copy afresh, marks_rule),
  )
  expect verdict(db, db.with_cage("1", now), :ann_as_staff, thursday()) == allowed
  counted = counted_on("2027-03-04", now)
  expect verdict(db, db.with_cage("1", counted), :ann_as_staff, thursday()) == expected
}

// ## A new feed table

const table_rule = "a new feed table changes no week that's over, and no snapshot of this one"

test "a new feed table has to come with every cage's past saved" {
  saved: List<Text> = each([], ["1"], ["loaded"], ["1", "loaded"])
  db = two_cages()
  var after = db.with_table(it => { it.sack_kg = 20 })
  for id in saved { after = after.with_cage(id, settled(db.saved(id))) }
  expect verdict(db, after, :sam, third_monday())
    == if saved.size < 2 { table_rule } else { allowed }
}

test "a new feed table has to come with every cage's earlier days saved" {
  saved: List<Text> = each([], ["1"], ["loaded"], ["1", "loaded"])
  db = two_cages()
  var after = db.with_table(it => { it.stages[0].grams = 0.10 })
  for id in saved {
    after = after.with_cage(id, snapshot_on("2027-03-04", db.saved(id)))
  }

  expect verdict(db, after, :sam, thursday()) == if saved.size < 2 { table_rule } else { allowed }
}

type Part = shed | eaten | sizes | gone

// Each new table here only reaches the part that's left out.
test "a new feed table has to come with each part of the snapshot saved" {
  (east, left_out) = (loaded_once(cage_called("East")), each(Part.all))
  whole = snapshot_on("2027-03-11", east)
  partial = match left_out {
    :shed => Cage { ..whole, shed: east.shed }
    :eaten => Cage { ..whole, eaten: [] }
    :sizes => Cage { ..whole, sizes: east.sizes }
    :gone => Cage { ..whole, sizes: east.sizes, gone: none }
  }

  (db, expected) = each((holding(whole), allowed), (holding(partial), table_rule))
  after = db.with_table(it => match left_out {
    :shed | :eaten => it.stages[0].grams = 0.10
    :sizes => it.stages[0].pellet = 2.0
    :gone => it.sack_kg = 50
  })

  expect verdict(db, after, :sam, thursday() + 24h * 7) == expected
}

// ## The upgrade

test "a start gives an older release's cages their sheds, and may change nothing else" {
  north = cage_called("North")
  db = holding(north)
    .with_cage("2", Cage { ..loaded_once(cage_called("East")), fish: 10, shed: none })
  var after = copy db
  upgrade.upgrade_cages(edit after, ["1", "2"], day("2027-03-04"))
  upgraded = after.saved("2")
  expect upgraded.shed == Shed {} and after.saved("1") == north
  expect verdict(db, after, :nobody, thursday()) == allowed

  with_more = each(
    after.with_cage("1", missed_once(north)),
    after.with_cage("2", Cage { ..upgraded, fish: 9 }),
    after.with_cage("2", upgraded, farmer_id: "bo"),
  )
  expect verdict(db, with_more, :nobody, thursday()) == farmer_rule
}

// ## A farmer with a long history

// A farmer can have 200 orders running, and so 10,000 in a year if each has only one boat.
fn year_of_orders() -> State {
  var db = State {}
  for number in 0..10_000 {
    cage = cage_called("Cage {number}")
    week = cage.first_week + number / 200
    db.cages.insert("{number}", Private("ann", Cage { ..cage, first_week: week, last_week: week }))
  }

  db
}

test "a new feed table is checked within the server's time limit, after a year of orders" {
  set_time_limit(2m)
  (before, today) = (year_of_orders(), day("2028-03-06"))
  var after = copy before
  for id in before.cages.all().keys() {
    after.cages.put(id, Private("ann", before.saved(id).with_snapshot(before.feed, today)))
  }

  after.feed.sack_kg = 20
  expect tasks.isolated(limits: tasks.Limits { cpu: :total(10s) }, () => {
    verdict(before, after, :sam, today.start_of_day()) == allowed
  })
}

type Change = reorder | rename | move_last_boat | report_loss | settle_all | recount_all

// Ann's latest order is "9999", which has only that day's boat.
fn make_change(edit db: State, edit tx: saved_state.Tx, change: Change) {
  (ann, now, today) = (backend.fake_user("ann"), tx.now, weeks.today(tx.now))
  latest = db.saved("9999")
  match change {
    :reorder => {
      orders.cancel(ann, edit db, now, "9999", Seen.of(latest.order))
      _ = orders.place(ann, edit db, edit tx, now, Order { ..latest.order, stocked_on: today })
    }
    :rename => {
      renamed = Order { ..latest.order, name: "Reef" }
      _ = orders.correct(ann, edit db, now, "9999", Edit.of(latest.order, renamed))
    }
    :move_last_boat => {
      later = Edit.of(latest.last_week, latest.last_week + 1)
      _ = orders.set_last_boat(ann, edit db, now, "9999", later)
    }
    :report_loss => counts.report_loss(ann, edit db, now, "9999", 1)
    :settle_all | :recount_all => for id in db.cages.all().keys() {
      var cage = db.saved(id).with_snapshot(db.feed, today)
      if change is :recount_all { cage.fish -= 1 }
      db.cages.put(id, Private("ann", cage))
    }
  }
}

// Everyone's saves wait for a change, so it may read a farmer's orders a few times, but not once
// for each of them. A test counts CPU time in steps, so it's the same on any machine.
test "a change to one of 10,000 orders, or to them all, is made and checked in two seconds" {
  set_time_limit(2m)
  (before, change) = (year_of_orders(), each(Change.all))
  expect tasks.isolated(limits: tasks.Limits { cpu: :total(2s) }, () => {
    var after = copy before, tx = saved_state.fake_tx("ann", day("2028-02-07").start_of_day())
    make_change(edit after, edit tx, change)
    verdict(before, after, :ann, tx.now) == allowed
  })
}
