// These tests break each rule in `State.rules` on purpose. The mutations never do, so nothing else
// would notice if a rule were weakened or removed.

import ../share/delivery { Mark }
import ../share/order { Order }
import ./loading
import ./planner { day }

fn cage_called(name: Str) -> Cage {
  order = Order { name, beach: "", stocked_on: day("2027-03-01"), fish: 50_000 }
  Cage(order, feed_table.typical(), order.stocked_on) catch _ { panic("that's a good order") }
}

fn loaded_once(cage: Cage) -> Cage {
  mark = Mark { by: "Sam", at: Moment.epoch() }
  week = cage.open_week()
  loading.mark(cage, feed_table.typical(), weeks.boat_day(week), week, :loaded, mark) catch _ {
    panic("every week of these cages needs sacks")
  }
}

// Returns whether the rules let `user_id` make this edit, starting from a State in which Ann has
// a cage that's had nothing, and one that's been loaded once.
fn is_allowed(user_id: Str, role: Int = 0, make_edit: fn(edit State)) -> Bool {
  var before = State {}
  before.cages.insert("1", Private("ann", cage_called("North")))
  before.cages.insert("loaded", Private("ann", loaded_once(cage_called("East"))))
  var after = copy before, tx = saved_state.fake_tx(user_id, Moment.epoch(), role)
  make_edit(edit after)
  saved_state.run_rules(before, after, edit tx)
  tx.broken_rule is none  // It's an Error, whose text() is the rule's message, or else its name.
}

test "only staff can set someone else's name" {
  expect is_allowed("ann", current => current.names.put("ann", "Ann"))
  expect not is_allowed("bo", current => current.names.put("ann", "Ann"))
  expect is_allowed("bo", Role.staff.rank(), current => current.names.put("ann", "Ann"))
}

test "only staff change the feed table" {
  expect not is_allowed("ann", current => { current.feed.sack_kg = 20 })
  expect is_allowed("sam", Role.staff.rank(), current => { current.feed.sack_kg = 20 })
}

test "only staff put a farmer's orders on hold" {
  expect not is_allowed("bo", current => current.on_hold.put("ann", Moment.epoch()))
  expect is_allowed("sam", Role.staff.rank(), current => current.on_hold.put("ann", Moment.epoch()))
}

test "only its farmer changes a cage's order or count" {
  (north, staff) = (cage_called("North"), Role.staff.rank())
  changed = each(
    Cage { ..north, fish: 10 },
    Cage { ..north, last_week: north.last_week + 1 },
    cage_called("South"),
  )
  expect is_allowed("ann", current => current.cages.put("1", Private("ann", changed)))
  expect not is_allowed(
    "bo",
    each(0, staff),
    current => current.cages.put("1", Private("ann", changed)),
  )
  expect not is_allowed("bo", staff, current => current.cages.remove("1"))
  expect not is_allowed("bo", staff, current => current.cages.put("1", Private("bo", north)))
  expect not is_allowed("ann", current => current.cages.put("2", Private("bo", north)))
}

test "a cage has one order at a time" {
  north = cage_called(" NORTH")
  after_harvest = Cage { ..north, first_week: north.last_week + 1, last_week: north.last_week + 9 }
  too_soon = Cage { ..after_harvest, first_week: north.last_week }
  expect not is_allowed("ann", current => current.cages.put("2", Private("ann", too_soon)))
  expect is_allowed("ann", current => current.cages.put("2", Private("ann", after_harvest)))
  expect is_allowed("bo", current => current.cages.put("2", Private("bo", north)))
}

fn may_save(user_id: Str, role: Int, cage: Cage) -> Bool {
  is_allowed(user_id, role, current => current.cages.put("loaded", Private("ann", cage)))
}

test "loaded weeks change only when staff mark one or undo it" {
  (east, staff) = (cage_called("East"), Role.staff.rank())
  once = loaded_once(east)
  expect may_save("ann", 0, Cage { ..once, fish: 10 })
  for marked_or_undone in [loaded_once(once), copy east] {
    expect may_save("sam", staff, marked_or_undone) and not may_save("ann", 0, marked_or_undone)
    expect not may_save("ann", staff, Cage { ..marked_or_undone, fish: 10 })
    expect not is_allowed("sam", staff, current => {
      current.cages.put("loaded", Private("ann", marked_or_undone))
      current.feed.sack_kg = 20
    })
  }

  rewritten = Cage { ..loaded_once(Cage { ..east, fish: 10 }), fish: east.fish }
  expect not may_save("sam", staff, each(copy rewritten, loaded_once(rewritten)))
  expect not is_allowed("ann", each(0, staff), current => current.cages.remove("loaded"))
}
