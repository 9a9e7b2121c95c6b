// These tests break each rule in `State.rules` on purpose. The mutations never do, so nothing else
// would notice if a rule were weakened or removed.

import calls { Edit, Seen }
import tasks
import server/backend
import ../share/delivery { Mark }
import ../share/order { Order }
import ../share/stocktake { Entry }
import ./counts
import ./leftovers { Shed, Stock }
import ./loading
import ./orders
import ./stocktaking
import ./testing/samples { cage_called, day }

fn loaded_once(cage: Cage) -> Cage {
  mark = Mark { by: "Sam", at: Moment.epoch() }
  week = cage.open_week()
  loading.mark(cage, feed_table.typical(), weeks.boat_day(week), week, :loaded, mark) catch _ {
    panic("every week of these cages needs sacks")
  }
}

// Returns whether the rules let `user_id` make this edit, starting from a State in which Ann has
// a cage that's had nothing, and one that's been loaded once.
fn is_allowed(user_id: Str, role: Int = 0, make_edit: fn(edit State)) -> Bool {
  broken_rule(user_id, role, Moment.epoch(), make_edit) is none
}

fn broken_rule(user_id: Str, role: Int, now: Moment, make_edit: fn(edit State)) -> Text? {
  var before = State {}
  before.cages.insert("1", Private("ann", cage_called("North")))
  before.cages.insert("loaded", Private("ann", loaded_once(cage_called("East"))))
  var after = copy before, tx = saved_state.fake_tx(user_id, now, role)
  make_edit(edit after)
  saved_state.run_rules(before, after, edit tx)
  tx.broken_rule.map(rule => Text(rule.text()))  // That's the rule's message, or else its name.
}

test "only staff can set someone else's name" {
  expect is_allowed("ann", current => current.names.put("ann", "Ann"))
  expect not is_allowed("bo", current => current.names.put("ann", "Ann"))
  expect is_allowed("bo", Role.staff.rank(), current => current.names.put("ann", "Ann"))
}

test "only staff change the feed table" {
  expect not is_allowed("ann", current => { current.feed.sack_kg = 20 })
  expect is_allowed("sam", Role.staff.rank(), current => { current.feed.sack_kg = 20 })
}

test "only staff put a farmer's orders on hold" {
  expect not is_allowed("bo", current => current.on_hold.put("ann", Moment.epoch()))
  expect is_allowed("sam", Role.staff.rank(), current => current.on_hold.put("ann", Moment.epoch()))
}

test "only its farmer changes a cage's order or count" {
  (north, staff) = (cage_called("North"), Role.staff.rank())
  changed = each(
    Cage { ..north, fish: 10 },
    Cage { ..north, last_week: north.last_week + 1 },
    cage_called("South"),
  )
  expect is_allowed("ann", current => current.cages.put("1", Private("ann", changed)))
  expect not is_allowed(
    "bo",
    each(0, staff),
    current => current.cages.put("1", Private("ann", changed)),
  )
  expect not is_allowed("bo", staff, current => current.cages.remove("1"))
  expect not is_allowed("bo", staff, current => current.cages.put("1", Private("bo", north)))
  expect not is_allowed("ann", current => current.cages.put("2", Private("bo", north)))
}

test "a cage has one order at a time" {
  north = cage_called(" NORTH")
  after_harvest = Cage { ..north, first_week: north.last_week + 1, last_week: north.last_week + 9 }
  too_soon = Cage { ..after_harvest, first_week: north.last_week }
  expect not is_allowed("ann", current => current.cages.put("2", Private("ann", too_soon)))
  expect is_allowed("ann", current => current.cages.put("2", Private("ann", after_harvest)))
  expect is_allowed("bo", current => current.cages.put("2", Private("bo", north)))
}

test "an order isn't renamed or moved into another's weeks" {
  (north, week) = (cage_called("North"), cage_called("North").last_week)
  (from, to) = each(
    (cage_called("South"), copy north),
    (
      Cage { ..north, first_week: week + 1, last_week: week + 9 },
      Cage { ..north, first_week: week, last_week: week + 9 },
    ),
    (
      Cage { ..north, first_week: week - 40, last_week: week - 30 },
      Cage { ..north, first_week: week - 40, last_week: week - 27 },
    ),
  )
  var before = State {}
  before.cages.insert("1", Private("ann", north))
  before.cages.insert("2", Private("ann", from))
  var after = copy before, tx = saved_state.fake_tx("ann", Moment.epoch())
  after.cages.put("2", Private("ann", to))
  saved_state.run_rules(before, after, edit tx)
  expect tx.broken_rule?.text() == "a cage has one order at a time"
}

test "saved orders that clash take reports and marks, and can be ended or renamed" {
  (north, twin) = (cage_called("North 1"), cage_called("North  1"))
  (ann, now, last_week) = (backend.fake_user("ann"), first_monday(), twin.last_week)
  var db = State {}
  db.cages.insert("1", Private("ann", north))
  db.cages.insert("2", Private("ann", twin))

  save(edit db, "sam", :staff, it => it.cages.put("2", Private("ann", loaded_once(twin))))
  save(edit db, "ann", :farmer, it => counts.report_loss(ann, edit it, now, "2", 10))
  moved = Order { ..twin.order, beach: "Dunga" }
  save(edit db, "ann", :farmer, it => {
    _ = orders.correct(ann, edit it, now, "2", Edit.of(twin.order, moved))
    _ = orders.set_last_boat(ann, edit it, now, "2", Edit.of(last_week, last_week - 1))
  })

  expect orders.set_last_boat(
    ann,
    edit db,
    now,
    "2",
    Edit.of(last_week - 1, last_week),
  ) fails calls.CallError(e) and e.message.contains("already have an order")
  save(edit db, "ann", :farmer, it => {
    _ = orders.correct(ann, edit it, now, "2", Edit.of(moved, Order { ..moved, name: "North 2" }))
  })
}

// Makes a change on the first Monday, which has to pass the rules.
fn save<E>(edit db: State, user_id: Str, role: Role, change: fn(edit State) fails E) {
  before = copy db
  var tx = saved_state.fake_tx(user_id, first_monday(), role.rank())
  change(edit db)
  saved_state.run_rules(before, db, edit tx)
  expect tx.broken_rule is none
}

fn may_save(user_id: Str, role: Int, cage: Cage) -> Bool {
  is_allowed(user_id, role, current => current.cages.put("loaded", Private("ann", cage)))
}

test "loaded weeks change only when staff mark one or undo it" {
  (east, staff) = (cage_called("East"), Role.staff.rank())
  once = loaded_once(east)
  expect may_save("ann", 0, Cage { ..once, fish: 10 })
  for marked_or_undone in [loaded_once(once), copy east] {
    expect may_save("sam", staff, marked_or_undone) and not may_save("ann", 0, marked_or_undone)
    expect not may_save("ann", staff, Cage { ..marked_or_undone, fish: 10 })
    expect not is_allowed("sam", staff, current => {
      current.cages.put("loaded", Private("ann", marked_or_undone))
      current.feed.sack_kg = 20
    })
  }

  rewritten = Cage { ..loaded_once(Cage { ..east, fish: 10 }), fish: east.fish }
  expect not may_save("sam", staff, each(copy rewritten, loaded_once(rewritten)))
  expect not is_allowed("ann", each(0, staff), current => current.cages.remove("loaded"))
}

// ## A missed boat

fn first_monday() -> Moment { day("2027-03-01").start_of_day() }

fn missed_once(cage: Cage) -> Cage {
  (week, mark) = (cage.open_week(), Mark { by: "Sam", at: Moment.epoch() })
  loading.mark(cage, feed_table.typical(), weeks.boat_day(week), week, :missed, mark)
}

// The rule that Ann, with this role, would break by replacing her cage or removing it.
fn rule_against_change(was: Cage?, cage: Cage?, now: Moment, role: Role = :farmer) -> Text? {
  var before = State {}
  if was is some(saved) { before.cages.insert("1", Private("ann", saved)) }
  var after = copy before, tx = saved_state.fake_tx("ann", now, role.rank())
  if cage is some(changed) {
    after.cages.put("1", Private("ann", changed))
  } else {
    after.cages.remove("1")
  }

  saved_state.run_rules(before, after, edit tx)
  tx.broken_rule.map(rule => Text(rule.text()))
}

const missed_rule = "only staff mark a boat missed, or undo that"

test "a farmer can't mark a boat missed or undo that, but can still cancel" {
  north = cage_called("North")
  missed = missed_once(north)
  undone = loading.undo(missed, feed_table.typical(), north.first_week, day("2027-03-01"))
  (was, now) = each((copy north, copy missed), (copy missed, copy undone))
  expect rule_against_change(was, now, first_monday()) == missed_rule
  expect rule_against_change(was, now, first_monday(), role: :staff) is none
  expect rule_against_change(missed, none, first_monday()) is none
}

type Marking = unmarked | loaded | missed | missed_by_ann | closed | missed_then_loaded

fn marked_as(cage: Cage, marking: Marking) -> Cage {
  var missed = missed_once(cage)
  match marking {
    :unmarked => return cage
    :loaded => return loaded_once(cage)
    :missed_then_loaded => return loaded_once(missed)
    :missed => {}
    :missed_by_ann => missed.settled[0].status = :missed(Mark { by: "Ann", at: Moment.epoch() })
    :closed => missed.settled[0].status = :passed
  }

  missed
}

test "a farmer changes no mark, except by withdrawing an order that has had no sacks" {
  (north, from, to) = (cage_called("North"), each(Marking.all), each(Marking.all))
  (was, has_sacks) = (marked_as(north, from), from is :loaded | :missed_then_loaded)

  // A week that an older release left closed has no mark, so reopening it undoes none.
  is_same = from == to or (from is :closed and to is :unmarked)
  expect (rule_against_change(was, marked_as(north, to), first_monday()) is none) == is_same
  expect (rule_against_change(was, none, first_monday()) is none) == (not has_sacks)
  expect (rule_against_change(none, was, first_monday()) is none) == (from is :unmarked)

  fewer = Order { ..north.order, fish: 40_000 }
  afresh = marked_as(Cage(fewer, feed_table.typical(), fewer.stocked_on), to)
  expect (rule_against_change(was, afresh, first_monday()) is none)
    == (to is :unmarked and not has_sacks)
}

test "an order that starts afresh doesn't get back the boat that it missed" {
  order = Order { ..cage_called("North").order, stocked_on: day("2027-03-04") }
  north = Cage(order, feed_table.typical(), day("2027-03-01"))
  same_boat = Cage { ..north, order: Order { ..order, fish: 40_000 }, fish: 40_000 }
  expect rule_against_change(missed_once(north), same_boat, first_monday() + 24h) == missed_rule
}

// ## Two weeks on

// The weeks of 1 and 8 March are over, and only East's first is saved.
fn third_monday() -> Moment { day("2027-03-15").start_of_day() }

fn settled(cage: Cage) -> Cage {
  cage.with_past_settled(feed_table.typical(), weeks.week_of(day("2027-03-15")))
}

fn rule_against(id: Str, cage: Cage, now: Moment = third_monday()) -> Text? {
  broken_rule("ann", 0, now, current => current.cages.put(id, Private("ann", cage)))
}

const past_rule = "a week that's over never changes"
const table_rule = "a new feed table changes no week that's over, and no snapshot of this one"

test "a new count has to come with the weeks that are over saved" {
  (id, cage) = each(("1", cage_called("North")), ("loaded", loaded_once(cage_called("East"))))
  expect rule_against(id, Cage { ..cage, fish: 10 }) == past_rule
  expect rule_against(id, settled(Cage { ..cage, fish: 10 })) == past_rule
  expect rule_against(id, Cage { ..fed_until("2027-03-15", cage), fish: 10 }) is none
}

test "a new count has to come with Monday's leftovers saved, as they were" {
  (east, shed_rule) =
    (loaded_once(cage_called("East")), "what was left when this week began never changes")
  expect rule_against("loaded", Cage { ..settled(east), fish: 10 }) == shed_rule
  saved = fed_until("2027-03-15", east)
  shed = Shed { weeks: 2, stocks: [Stock { pellet: 1.0, mg: 1 }] }
  expect rule_against("loaded", Cage { ..saved, shed }) == shed_rule
  expect rule_against("loaded", Cage { ..saved, shed: none })
    == "a cage has a shed, from a Monday that has come"
}

test "a week is over from midnight on the lake" {
  (north, loaded) = (cage_called("North"), loaded_once(cage_called("North")))
  midnight = day("2027-03-07").start_of_day() + 21h
  expect rule_against_change(north, loaded, midnight - 1ms, role: :staff) is none
  expect rule_against_change(north, loaded, midnight, role: :staff) == past_rule
}

test "a week that's over isn't cut off, added, loaded or unloaded" {
  (north, east) = (cage_called("North"), cage_called("East"))
  expect rule_against("1", Cage { ..north, last_week: north.first_week + 1 }) is none
  expect rule_against("1", Cage { ..north, last_week: north.first_week }) == past_rule
  expect rule_against("2", cage_called("South")) == past_rule

  late = each(loaded_once(loaded_once(east)), copy east)
  expect broken_rule(
    "sam",
    Role.staff.rank(),
    third_monday(),
    current => current.cages.put("loaded", Private("ann", late)),
  ) == past_rule
}

test "an order loses its past only by being canceled, or started afresh with a new date or count" {
  north = cage_called("North")
  afresh = Cage { ..north, first_week: north.first_week + 2 }
  fewer = Order { ..north.order, fish: 10 }
  expect broken_rule("ann", 0, third_monday(), current => current.cages.remove("1")) is none
  expect rule_against("1", Cage { ..afresh, order: fewer, fish: 10 }) is none
  expect rule_against("1", afresh) == past_rule
  expect rule_against("1", Cage { ..north, order: fewer, fish: 10 }) == past_rule
}

test "a new feed table has to come with every cage's past saved" {
  saved: List<Text> = each([], ["1"], ["loaded"], ["1", "loaded"])
  broken = broken_rule("sam", Role.staff.rank(), third_monday(), current => {
    for id in saved {
      cage = inside(current.cages.get(id) else panic("it's there"))
      current.cages.put(id, Private("ann", settled(cage)))
    }

    current.feed.sack_kg = 20
  })

  expect (broken else "none") == if saved.size < 2 { table_rule } else { "none" }
}

test "only a mark closes a week that isn't over" {
  closed = settled(cage_called("North"))
  expect rule_against("1", closed) is none
  expect rule_against("1", closed, now: third_monday() - 24h)
    == "only a mark closes a week that isn't over"
}

// ## On the Thursday of the first week

fn thursday() -> Moment { day("2027-03-04").start_of_day() }

fn fed_until(date: Str, cage: Cage) -> Cage { cage.with_snapshot(feed_table.typical(), day(date)) }

test "an order keeps a boat that has gone unmarked, from Tuesday to Sunday" {
  (north, days) = (cage_called("North"), each(7..=13))
  order = Order { ..north.order, fish: 10 }
  dropped: Cage? = each(
    none,
    Cage { ..north, last_week: north.first_week },
    Cage { ..north, order, fish: 10, first_week: north.first_week + 2 },
  )
  expect (rule_against_change(north, dropped, first_monday() + 24h * days) else "none")
    == if days == 7 { "none" } else { "an order keeps a boat that has gone unmarked" }
}

test "a new count has to come with this week's earlier days saved, and no later one" {
  (north, days_rule) = (cage_called("North"), "what was eaten earlier this week never changes")
  expect rule_against("1", Cage { ..north, fish: 10 }, now: thursday()) == days_rule
  for (date, broken) in [
    ("2027-03-03", some(days_rule)),
    ("2027-03-04", none),
    ("2027-03-05", some("a day is only saved as eaten once it's gone")),
  ] {
    expect rule_against("1", Cage { ..fed_until(date, north), fish: 10 }, now: thursday()) == broken
  }
}

type Left = nothing | shed | eaten | sizes | gone

test "a new feed table has to come with each part of the snapshot saved" {
  (east, left_out) = (loaded_once(cage_called("East")), each(Left.all))
  var cage = fed_until("2027-03-11", east)
  match left_out {
    :nothing => {}
    :shed => cage.shed = east.shed
    :eaten => cage.eaten = []
    :sizes => cage.sizes = east.sizes
    :gone => (cage.sizes, cage.gone) = (east.sizes, none)
  }

  var before = State {}
  before.cages.insert("1", Private("ann", cage))
  var after = copy before, tx = saved_state.fake_tx("sam", thursday() + 24h * 7, Role.staff.rank())
  match left_out {
    :shed | :eaten => after.feed.stages[0].grams = 0.10
    :sizes | :nothing => after.feed.stages[0].pellet = 2.0
    :gone => after.feed.sack_kg = 50
  }

  saved_state.run_rules(before, after, edit tx)
  expect (tx.broken_rule?.text() else "none")
    == if left_out is :nothing { "none" } else { table_rule }
}

test "a new feed table has to come with every cage's earlier days saved" {
  saved: List<Text> = each([], ["1"], ["loaded"], ["1", "loaded"])
  broken = broken_rule("sam", Role.staff.rank(), thursday(), current => {
    for id in saved {
      cage = inside(current.cages.get(id) else panic("it's there"))
      current.cages.put(id, Private("ann", fed_until("2027-03-04", cage)))
    }

    current.feed.stages[0].grams = 0.10
  })

  expect (broken else "none") == if saved.size < 2 { table_rule } else { "none" }
}

test "a loaded week's days keep their sizes, whether the cage changes or the table does" {
  var east = fed_until("2027-03-01", loaded_once(cage_called("East")))
  is_saved = each(false, true)
  broken = broken_rule("sam", Role.staff.rank(), first_monday(), current => {
    if is_saved { current.cages.put("loaded", Private("ann", east)) }
    current.feed.stages[0].pellet = 2.0
  })

  expect (broken else "none") == if is_saved { "none" } else { table_rule }
  east.sizes.pellets[6] = 2.0
  expect rule_against("loaded", east, now: thursday())
    == "a marked or gone week keeps its pellet sizes"
}

test "a new count or feed table has to come with the boat that has gone saved" {
  (north, saved) = (cage_called("North"), fed_until("2027-03-04", cage_called("North")))
  expect rule_against("1", Cage { ..north, eaten: saved.eaten, fish: 10 }, now: thursday())
    == "a boat that has gone keeps its sacks and figures"

  is_saved = each(false, true)
  broken = broken_rule("sam", Role.staff.rank(), thursday(), current => {
    if is_saved { current.cages.put("1", Private("ann", saved)) }
    current.feed.sack_kg = 50
  })

  expect (broken else "none") == if is_saved { "none" } else { table_rule }
}

test "a boat is only saved as gone from Tuesday" {
  north = cage_called("North")
  saved = Cage { ..north, gone: fed_until("2027-03-04", north).gone }
  expect rule_against("1", saved, now: first_monday()) == "a boat is only saved as gone once it has"
  expect rule_against("1", saved, now: first_monday() + 24h) is none
}

test "no order is put on a boat that has gone" {
  order = Order { ..cage_called("South").order, stocked_on: day("2027-03-04") }
  expect rule_against("2", Cage(order, feed_table.typical(), day("2027-03-01")), now: thursday())
    == "a boat that has gone keeps its sacks and figures"
}

test "a start gives an older release's cages their sheds, and may change nothing else" {
  var before = State {}
  before.cages.insert("1", Private("ann", cage_called("North")))
  before.cages.insert("2", Private("ann", Cage {
    ..loaded_once(cage_called("East")),
    fish: 10,
    shed: none,
  }))

  var after = copy before, tx = saved_state.fake_tx("", thursday())
  upgrade.upgrade_cages(edit after, ["1", "2"], day("2027-03-04"))
  upgraded = inside(after.cages.get("2") else panic("it's there"))
  expect upgraded.shed == Shed {} and after.cages.get("1").map(inside) == cage_called("North")

  more: (Text, Private<Cage>)? = each(
    none,
    ("1", Private("ann", missed_once(cage_called("North")))),
    ("2", Private("ann", Cage { ..upgraded, fish: 9 })),
    ("2", Private("bo", upgraded)),
  )
  if more is some((id, row)) { after.cages.put(id, row) }
  saved_state.run_rules(before, after, edit tx)
  expect (tx.broken_rule is none) == (more is none)
}

// ## Stocktakes

fn counted_on(date: Str, cage: Cage) -> Cage {
  entries = [Entry { pellet: 1.0, kg: 40.0 }]
  stocktaking.record(cage, feed_table.typical(), day(date), day(date).start_of_day(), entries)
}

test "only its farmer makes a cage's stocktake" {
  counted = Private("ann", counted_on("2027-03-04", cage_called("North")))
  (user_id, role) = (each("ann", "bo"), each(0, Role.staff.rank()))
  broken = broken_rule(user_id, role, thursday(), current => current.cages.put("1", counted))
  expect (broken else "none")
    == if user_id == "ann" {
      "none"
    } else {
      "only its farmer changes a cage's order, count or stocktakes"
    }
}

test "a stocktake isn't dated another day, edited or removed, unless the order is withdrawn" {
  counted = counted_on("2027-03-01", cage_called("North"))
  var edited = counted.stocktakes.value
  edited[0].findings[0].found_mg = 0
  fewer = Order { ..counted.order, fish: 10 }
  afresh = Cage(fewer, feed_table.typical(), day("2027-03-01"))
  changed = each(
    counted_on("2027-02-28", counted),
    counted_on("2027-03-02", counted),
    Cage { ..counted, stocktakes: Frozen.of(edited) },
    counted_on("2027-03-01", Cage { ..counted, stocktakes: Frozen.of(edited) }),
    cage_called("North"),
    Cage { ..afresh, stocktakes: Frozen.of(edited) },
  )
  expect rule_against_change(counted, changed, first_monday())
    == "a stocktake is for today, and then stays as it is"
  expect rule_against_change(counted, afresh, first_monday()) is none
  expect rule_against_change(counted, none, first_monday()) is none
}

test "a stocktake doesn't come with a change to a boat that has gone" {
  north = cage_called("North")
  counted = counted_on("2027-03-04", north)
  expect rule_against_change(north, counted, thursday()) is none
  expect rule_against_change(
    north,
    Cage { ..counted, fish: 10, sizes: north.sizes, gone: none },
    thursday(),
  ) == "a boat that has gone keeps its sacks and figures"
}

test "a stocktake doesn't come with a mark on a boat that has gone, or with dropping one" {
  rule = "a stocktake drops no boat that has gone, and changes no mark on one"
  north = cage_called("North")
  missed = missed_once(north)
  fewer = Order { ..north.order, fish: 10 }
  (was, now) = each(
    (copy north, loaded_once(north)),
    (copy north, copy missed),
    (copy missed, Cage(fewer, feed_table.typical(), day("2027-03-04"))),
  )
  expect rule_against_change(was, now, thursday(), role: :staff) is none
  expect rule_against_change(was, counted_on("2027-03-04", now), thursday(), role: :staff)
    == if now.has_begun() {
      "loaded weeks change only when staff mark one or undo it"
    } else {
      rule
    }
}

// ## A farmer with a long history

// A farmer can have 200 orders running, and so 10,000 in a year if each has only one boat.
fn year_of_orders() -> State {
  var db = State {}
  for number in 0..10_000 {
    cage = cage_called("Cage {number}")
    week = cage.first_week + number / 200
    db.cages.insert("{number}", Private("ann", Cage { ..cage, first_week: week, last_week: week }))
  }

  db
}

test "a new feed table is checked within the server's time limit, after a year of orders" {
  set_time_limit(2m)
  (before, today) = (year_of_orders(), day("2028-03-06"))
  var after = copy before
  for id in before.cages.all().keys() {
    cage = inside(before.cages.get(id) else panic("it's there"))
    after.cages.put(id, Private("ann", cage.with_snapshot(before.feed, today)))
  }

  after.feed.sack_kg = 20
  expect tasks.isolated(limits: tasks.Limits { cpu: :total(10s) }, () => {
    var tx = saved_state.fake_tx("sam", today.start_of_day(), Role.staff.rank())
    saved_state.run_rules(before, after, edit tx)
    tx.broken_rule is none
  })
}

type Change = reorder | rename | move_last_boat | report_loss | settle_all | recount_all

// Ann's latest order is "9999", which has only that day's boat.
fn make_change(edit db: State, edit tx: saved_state.Tx, change: Change) {
  (ann, now, today) = (backend.fake_user("ann"), tx.now, weeks.today(tx.now))
  latest = inside(db.cages.get("9999") else panic("it's there"))
  match change {
    :reorder => {
      orders.cancel(ann, edit db, now, "9999", Seen.of(latest.order))
      _ = orders.place(ann, edit db, edit tx, now, Order { ..latest.order, stocked_on: today })
    }
    :rename => {
      renamed = Order { ..latest.order, name: "Reef" }
      _ = orders.correct(ann, edit db, now, "9999", Edit.of(latest.order, renamed))
    }
    :move_last_boat => {
      later = Edit.of(latest.last_week, latest.last_week + 1)
      _ = orders.set_last_boat(ann, edit db, now, "9999", later)
    }
    :report_loss => counts.report_loss(ann, edit db, now, "9999", 1)
    :settle_all | :recount_all => for id in db.cages.all().keys() {
      saved = inside(db.cages.get(id) else panic("it's there"))
      var cage = saved.with_snapshot(db.feed, today)
      if change is :recount_all { cage.fish -= 1 }
      db.cages.put(id, Private("ann", cage))
    }
  }
}

// Everyone's saves wait for a change, so it may read a farmer's orders a few times, but not once
// for each of them. A test counts CPU time in steps, so it's the same on any machine.
test "a change to one of 10,000 orders, or to them all, is made and checked in two seconds" {
  set_time_limit(2m)
  (before, change) = (year_of_orders(), each(Change.all))
  expect tasks.isolated(limits: tasks.Limits { cpu: :total(2s) }, () => {
    var after = copy before, tx = saved_state.fake_tx("ann", day("2028-02-07").start_of_day())
    make_change(edit after, edit tx, change)
    saved_state.run_rules(before, after, edit tx)
    tx.broken_rule is none
  })
}
