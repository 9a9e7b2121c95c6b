// Weights are of 4 mm, and the fish eat 90 kg of it a day, unless a test says otherwise.
import calls { Edit }
import tasks
import test_tabs { css }
import server/scenarios { TestClient, becomes_true, kill, start, wait }
import ../share/feed_table { Pellet }
import ../share/order { Order }
import ../share/stocktake { FoundKg }
import ./boats
import ./cage
import ./cages
import ./counts
import ./depot
import ./feed
import ./main { play }
import ./orders
import ./testing/farm { Farm, change_table, line_of, load, sacks_of, seen_on }
import ./testing/samples { day, like_north, north, order_for, summary }
import ./testing/screens { on_hand_shown, shortages_shown, table_row }
import ./testing/users { joined, signed_in }

with scenarios

// Another of Ann's cages.
fn Farm.second(self, order: Order) -> Farm {
  Farm { ..self, id: @ann.send(Server.orders.place(order)) }
}

fn Farm.load(self, date: Str) { load(@sam, @id, date) }

fn Farm.undo(self, date: Str) { @sam.send(Server.boats.undo(seen_on(@sam, @id, date))) }

fn Farm.enter(self, kg: FoundKg, pellet: Pellet = 4.0) { @enter_all([Entry { pellet, kg }]) }

fn Farm.enter_all(self, entries: List<Entry>) {
  @ann.send(Server.stocktakes.record(@id, @ann.send(Server.feed.today()), entries))
}

// Its portions, as "pellet: ration - leftovers -> sacks", in grams.
fn Farm.week(self, date: Str) -> Text {
  plan = @ann.send(Server.cages.one(@id)).plan
  summary(plan[weeks.week_of(day(date)) - plan[0].week]).join(", ")
}

// In grams, as are the shortages.
fn Farm.on_hand(self) -> List<Text> {
  stocks = @ann.send(Server.cages.one(@id)).on_hand
  stocks.filter(it => it.mg > 0).map(it => "{it.pellet}: {it.mg / 1000}")
}

fn Farm.shortages(self) -> List<Text> {
  shortages = @ann.send(Server.cages.one(@id)).shortages
  shortages.map(it => "{weeks.boat_day(it.week)} {it.pellet}: {it.mg / 1000}")
}

test "a stocktake replaces what was on hand, down or up, and the next boat follows" {
  play(() => {
    farm = Farm(north())
    farm.load("2027-03-01")
    wait(24h * 3)
    expect farm.on_hand() == ["4.0: 380000"]
      and farm.week("2027-03-08") == "4.0: 630000 - 20000 -> 25"
    farm.enter(280.0)
    expect farm.shortages() == ["2027-03-01 4.0: 80000"]
    expect farm.week("2027-03-01") == "4.0: 630000 - 0 -> 26"
    expect farm.week("2027-03-08") == "4.0: 630000 - 0 -> 26"

    farm.enter(500.0)
    expect farm.shortages().is_empty() and farm.week("2027-03-08") == "4.0: 630000 - 140000 -> 20"
    expect line_of(farm.sam, farm.id, "2027-03-08").delivery.sacks() == 20
    expect farm.sam.send(Server.depot.forecast()).boats[1].sacks.map(it => it.sacks) == [20]
    wait(24h)
    kill()
    start([])
    expect farm.on_hand() == ["4.0: 410000"]
  })
}

test "a Monday's stocktake is what that week carries over, while the week is open" {
  play(() => {
    farm = Farm(north())
    seen = seen_on(farm.sam, farm.id, "2027-03-01")
    expect farm.week("2027-03-22") == "4.5: 728000 - 0 -> 30"
    farm.enter_all([Entry { pellet: 4.0, kg: 200.0 }, Entry { pellet: 4.5, kg: 100.0 }])
    expect farm.week("2027-03-01") == "4.0: 630000 - 200000 -> 18"
    expect farm.sam.send(Server.boats.mark(seen, :loaded)) fails e
      and e.message.contains("changed since")
    expect farm.week("2027-03-22") == "4.5: 728000 - 100000 -> 26"

    loaded = farm.second(like_north("South"))
    loaded.load("2027-03-01")
    loaded.enter(200.0)
    expect loaded.week("2027-03-01") == "4.0: 630000 - 0 -> 26"
    expect loaded.week("2027-03-08") == "4.0: 630000 - 220000 -> 17"
    has_gone = each(false, true)
    if has_gone {
      wait(24h)
      expect loaded.on_hand() == ["4.0: 760000"]
    }

    loaded.undo("2027-03-01")
    expect loaded.week("2027-03-01")
      == if has_gone { "4.0: 630000 - 0 -> 26" } else { "4.0: 630000 - 200000 -> 18" }
  })
}

test "a midweek stocktake includes whatever that week's boat brought, however it's marked" {
  play(() => {
    farm = Farm(north())
    wait(24h * 2)
    expect farm.on_hand() == ["4.0: 470000"]
    farm.enter(500.0)
    expect line_of(farm.sam, farm.id, "2027-03-01").delivery.sacks() == 26
    next_week = "4.0: 630000 - 50000 -> 24"
    expect farm.week("2027-03-08") == next_week
    for outcome in [boats.Outcome.loaded, :missed] {
      farm.sam.send(Server.boats.mark(seen_on(farm.sam, farm.id, "2027-03-01"), outcome))
      expect farm.week("2027-03-08") == next_week and farm.on_hand() == ["4.0: 500000"]
      farm.undo("2027-03-01")
      expect farm.week("2027-03-08") == next_week
    }

    wait(24h * 5)
    expect farm.week("2027-03-08") == next_week
  })
}

test "a stocktake goes through two loaded weeks, and the second follows it once it's undone" {
  play(() => {
    farm = Farm(north())
    farm.load("2027-03-01")
    wait(24h)
    farm.load("2027-03-08")
    wait(24h)
    expect farm.on_hand() == ["4.0: 470000"]
    loaded = copy farm.ann.send(Server.cages.one(farm.id)).plan[..2]
    farm.enter(100.0)
    expect farm.shortages() == ["2027-03-01 4.0: 350000", "2027-03-08 4.0: 5000"]
    expect farm.ann.send(Server.cages.one(farm.id)).plan[..2] == loaded
    expect farm.week("2027-03-15") == "4.0: 630000 - 0 -> 26"

    farm.undo("2027-03-08")
    expect farm.shortages() == ["2027-03-01 4.0: 350000"]
    expect sacks_of(farm.ann, farm.id, 3) == [26, 26, 25]
  })
}

type LossComes = just_before | just_after | on_friday

test "a loss slows the use of what was found, from the day that it's reported" {
  play(() => {
    (farm, loss) = (Farm(north()), each(LossComes.all))
    farm.load("2027-03-01")
    wait(24h * 2)
    if loss is :just_before { farm.ann.send(Server.counts.report_loss(farm.id, 5_000)) }
    farm.enter(600.0)
    if loss is :on_friday { wait(24h * 2) }
    if loss is not :just_before { farm.ann.send(Server.counts.report_loss(farm.id, 5_000)) }
    expect farm.week("2027-03-08")
      == if loss is :on_friday { "4.0: 472500 - 217500 -> 11" } else { "4.0: 472500 - 262500 -> 9" }
  })
}

test "a boat that has gone with no sacks gets none, though a stocktake leaves its week short" {
  play(() => {
    farm = Farm(north())
    farm.load("2027-03-01")
    wait(24h)
    farm.ann.send(Server.counts.report_loss(farm.id, 15_000))
    wait(24h * 8)
    expect farm.on_hand() == ["4.0: 380000"] and sacks_of(farm.ann, farm.id, 3) == [26, 0, 0]
    farm.enter(50.0)
    expect farm.shortages() == ["2027-03-08 4.0: 62500"]
    expect farm.sam.send(Server.boats.boat(day("2027-03-08"))).lines.is_empty()
    expect sacks_of(farm.ann, farm.id, 3) == [26, 0, 7]
    farm.load("2027-03-15")
    wait(24h * 12)
    expect farm.on_hand() == ["4.0: 17500"]
  })
}

test "feed that's there before the first boat is drawn on, until the order starts afresh" {
  play(() => {
    wait(24h * 2)
    farm = Farm(north())
    farm.enter(400.0)
    expect farm.shortages() == ["2027-03-01 4.0: 50000"]
    farm.enter(600.0)
    expect farm.shortages().is_empty() and farm.week("2027-03-08") == "4.0: 630000 - 150000 -> 20"

    moved = Order { ..north(), beach: "Ogal" }
    _ = farm.ann.send(Server.orders.correct(farm.id, Edit.of(north(), moved)))
    expect farm.on_hand() == ["4.0: 600000"]
    _ = farm.ann.send(Server.orders.correct(farm.id, Edit.of(moved, Order {
      ..moved,
      fish: 20_500,
    })))

    expect farm.on_hand().is_empty() and sacks_of(farm.ann, farm.id, 1) == [26]
    expect farm.ann.send(Server.stocktakes.of_cage(farm.id)).is_empty()
  })
}

test "a loss or a new table before the first boat doesn't put back what was eaten" {
  play(() => {
    wait(24h * 2)
    farm = Farm(north())
    farm.enter(600.0)
    wait(24h * 2)
    farm.ann.send(Server.counts.report_loss(farm.id, 10_000))

    // They've eaten 90 kg on each of two days, and eat 45 on the next three.
    expect farm.week("2027-03-08") == "4.0: 315000 - 285000 -> 2"
    wait(24h * 4)
    change_table(farm.sam, typed => { typed.stages[7].grams = 9.00 })

    // That week now takes 585 kg, and its boat has gone with 50.
    expect farm.week("2027-03-08") == "4.0: 315000 - 285000 -> 2"
    expect farm.on_hand() == ["4.0: 290000"] and farm.shortages() == ["2027-03-08 4.0: 250000"]
  })
}

test "feed that's there before stocking waits for the fish" {
  play(() => {
    farm = Farm(order_for("North", "2027-03-15", fish: 10_000))
    farm.enter(30.0, pellet: 1.0)
    wait(24h * each(0, 9, 14))
    expect farm.on_hand() == ["1.0: 30000"]
    expect farm.week("2027-03-15") == "1.0: 21000 - 30000 -> 0"
    expect farm.week("2027-03-22") == "1.0: 21000 - 9000 -> 1"
  })
}

test "a missed week with a stocktake is short of a size that wasn't counted, too" {
  play(() => {
    // They eat 90 kg of 4 mm until Wednesday, and then 104 kg of 4.5 mm.
    farm = Farm(order_for("North", "2026-09-17", fish: 20_000))
    farm.sam.send(Server.boats.mark(seen_on(farm.sam, farm.id, "2027-03-01"), :missed))
    wait(24h)
    expect farm.shortages().is_empty()
    farm.enter(100.0)
    expect farm.shortages() == ["2027-03-01 4.0: 80000", "2027-03-01 4.5: 416000"]
  })
}

test "a size that has left the table can be counted while any is on hand" {
  play(() => {
    farm = Farm(north())
    farm.enter(40.0, pellet: 3.0)
    wait(24h * 8)
    change_table(farm.sam, typed => typed.stages.retain(stage => stage.pellet != 3.0))
    expect farm.on_hand().has("3.0: 40000")
    farm.enter(0.0, pellet: 3.0)
    expect farm.enter(1.0, pellet: 3.0) fails e and e.message.contains("no 3.0 mm feed")
  })
}

// ## What's refused

fn Farm.post_kg(self, kg: Str) -> Int {
  entries = `[{"pellet": "4.0", "kg": "KG"}]`.replace("KG", kg)
  body = "\{\"id\": \"{@id}\", \"opened_on\": \"2027-03-01\", \"entries\": {entries}}"
  @ann.post("/_calls/stocktakes/record", body).status()
}

test "a weight is from 0 to 100,000 kg, in tenths" {
  play(() => {
    farm = Farm(north())
    expect ["0", "100000", "0.1"].map(kg => farm.post_kg(kg)) == [200, 200, 200]
    expect ["-1", "0.05", "100000.1"].map(kg => farm.post_kg(kg)) == [400, 400, 400]
    expect farm.ann.send(Server.stocktakes.of_cage(farm.id)).map(it => it.findings[0].found_mg)
      == [0, 100_000_000_000, 100_000]
  })
}

test "a stocktake is refused whole if it's blank, or has another size or the same one twice" {
  play(() => {
    (farm, fifty) = (Farm(north()), Entry { pellet: 4.0, kg: 50.0 })
    (entries, reason): (List<Entry>, Str) = each(
      ([], "at least one size"),
      ([Entry { pellet: 4.0, kg: none }, Entry { pellet: 4.5, kg: none }], "at least one size"),
      ([copy fifty, Entry { pellet: 7.0, kg: 50.0 }], "no 7.0 mm feed"),
      ([copy fifty, copy fifty], "each size once"),
    )
    expect farm.enter_all(entries) fails e and e.message.contains(reason)
    expect farm.ann.send(Server.stocktakes.of_cage(farm.id)).is_empty()
      and farm.on_hand().is_empty()
  })
}

test "only its farmer makes a cage's stocktake, on the form's own day, while the order runs" {
  play(() => {
    (farm, bo) = (Farm(north()), joined("bo"))
    entries: List<Entry> = [Entry { pellet: 4.0, kg: 50.0 }]
    mondays = Server.stocktakes.record(farm.id, day("2027-03-01"), entries)
    expect farm.sam.send(mondays) fails e and e.kind is :forbidden
    expect bo.send(Server.stocktakes.record("nothing", day("2027-03-01"), entries)) fails unknown
      and bo.send(mondays) fails e
      and e == unknown
    expect bo.send(Server.stocktakes.of_cage("nothing")) fails unknown
      and bo.send(Server.stocktakes.of_cage(farm.id)) fails e
      and e == unknown

    // That's just after midnight on the lake, and still Monday in UTC.
    wait(12h)
    expect farm.ann.send(mondays) fails e and e.message.contains("opened on another day")
    wait(24h * 48)
    later = Farm { ..farm, ann: signed_in("ann") }
    expect later.ann.send(Server.feed.today()) == day("2027-04-19")
    expect later.enter(50.0) fails e and e.message.contains("has finished")
    expect later.ann.send(Server.stocktakes.of_cage(farm.id)).is_empty()
  })
}

test "an order takes 2,000 stocktakes" {
  (feed, today) = (feed_table.typical(), day("2027-03-01"))
  entries = [Entry { pellet: 4.0, kg: 50.0 }]
  var full =
    stocktaking.record(cage.Cage(north(), feed, today), feed, today, Moment.epoch(), entries)
  full.stocktakes = Frozen.of(List.filled(1_999, full.stocktakes.value[0]))
  full = stocktaking.record(full, feed, today, Moment.epoch(), entries)
  expect stocktaking.record(full, feed, today, Moment.epoch(), entries) fails e
    and e.message.contains("any more stocktakes")
}

// ## At the same time

test "when a stocktake and a load race, the week is loaded as the staff saw it or not at all" {
  play(() => {
    simulate(only: [], () => {
      farm = Farm(north())
      seen = seen_on(farm.sam, farm.id, "2027-03-01")
      counting =
        Server.stocktakes.record(farm.id, day("2027-03-01"), [Entry { pellet: 4.0, kg: 200.0 }])
      replies = tasks.map_index(2, i => {
        if i == 0 {
          farm.sam.post_call(Server.boats.mark(seen, :loaded))
        } else {
          farm.ann.post_call(counting)
        }
      })

      expect replies[1].status() == 200
      expect sacks_of(farm.ann, farm.id, 2)
        == if replies[0].status() == 200 { [26, 17] } else { [18, 25] }
    })
  })
}

test "a stocktake is saved once, even if the server crashes or its disk fails" {
  play(() => {
    farm = Farm(north())
    counting =
      Server.stocktakes.record(farm.id, day("2027-03-01"), [Entry { pellet: 4.0, kg: 200.0 }])
    same_call = farm.ann.with_header("idempotency-key", "first-stocktake")
    _ = simulate(() => same_call.post_call(counting))
    same_call.send(counting)
    expect farm.ann.send(Server.stocktakes.of_cage(farm.id)).size == 1
  })
}

// ## Through the page

const four_mm = "4 mm, in kg"

test "a farmer counts from the card and from the page, and staff see both stocktakes"
    with test_tabs {
  play(() => {
    farm = Farm(north())
    farm.load("2027-03-01")
    wait(24h * 3)
    tab = farm.ann.open_tab("/")
    tab.click("Stocktake for North")
    expect tab.texts(css("dialog .sizes > div")) == [
      "1 mm, in kg Expected 0.0 kg",
      "2 mm, in kg Expected 0.0 kg",
      "3 mm, in kg Expected 0.0 kg",
      "4 mm, in kg Expected 380.0 kg",
      "4.5 mm, in kg Expected 0.0 kg",
    ]
    tab.type(four_mm, "280")
    tab.click("Save the stocktake")
    expect shortages_shown(farm.ann, farm.id) == ["The week of 1 March is 80.0 kg of 4 mm short."]
    expect on_hand_shown(farm.ann, farm.id) == ["280.0 kg of 4 mm"]

    tab.click("North")
    tab.click("Stocktake for North")
    expect tab.value(four_mm) == ""
    tab.type(four_mm, "500")
    tab.type("4.5 mm, in kg", "12.5")
    tab.click("Save the stocktake")
    expect tab.texts(css(".on-hand > div")) == ["500.0 kg of 4 mm", "12.5 kg of 4.5 mm"]
    expect table_row(tab, 1) == "1 Mar | 26 | 4 mm | Loaded | 20,000 | 630.0 kg | 0.0 kg | 20.0 kg"
    expect table_row(tab, 2)
      == "8 Mar | 20 | 4 mm | Not loaded yet | 20,000 | 630.0 kg | 140.0 kg | 10.0 kg"
    expect tab.texts(css(".carry-over li")) == [
      "8 March carries over 140.0 kg of 4 mm, where 1 March shows 20.0 kg left, because of the stocktake on 4 Mar 2027.",
    ]
    listed: List<Text> = [
      "4 mm: 280.0 kg expected, 500.0 kg found 4.5 mm: 0.0 kg expected, 12.5 kg found 4 Mar 2027",
      "4 mm: 380.0 kg expected, 280.0 kg found 4 Mar 2027",
    ]
    expect tab.texts(css(".stocktakes li")) == listed
    at_depot = farm.sam.open_tab("/cages/{farm.id}")
    expect at_depot.texts(css(".stocktakes li")) == listed
    expect not at_depot.is_visible("Stocktake for North")
  })
}

test "the form says which boat and feeding to leave out" with test_tabs {
  play(() => {
    (stocked_on, days, boats): (Str, Int, List<Text>) = each(
      ("2026-10-05", 0, ["Leave out today's boat, even if it has already come."]),
      (
        "2026-10-05",
        1,
        [
          "Include whatever the boat of Monday 1 March brought.",
          "Leave out any sacks for the boat of Monday 8 March.",
        ],
      ),
      ("2027-03-08", 2, ["Leave out any sacks for the boat of Monday 8 March."]),
      ("2027-03-15", 0, ["Leave out any sacks for the boat of Monday 15 March."]),
    )
    farm = Farm(order_for("North", stocked_on))
    wait(24h * days)
    tab = farm.ann.open_tab("/")
    tab.click("Stocktake for North")
    expect tab.texts(css("dialog li"))[0].starts_with("Count before today's feeding.")
    expect tab.texts(css("dialog li"))[1..] == boats
  })
}

test "the form says what's wrong with a weight, and saves none of the others" with test_tabs {
  play(() => {
    farm = Farm(north())
    tab = farm.ann.open_tab("/")
    tab.click("Stocktake for North")
    tab.click("Save the stocktake")
    expect tab.is_visible("Enter what you found of at least one size.")
    tab.type("3 mm, in kg", "50")
    for typed in ["-1", "0.05", "100000.1", "lots"] {
      tab.type(four_mm, typed)
      tab.click("Save the stocktake")
      expect tab.count(css(".field-error")) == 1
    }

    expect farm.ann.send(Server.stocktakes.of_cage(farm.id)).is_empty()
    tab.type(four_mm, "100,000")
    tab.click("Save the stocktake")
    expect farm.on_hand() == ["3.0: 50000", "4.0: 100000000"]
  })
}

test "a form from Monday is refused on Tuesday, even if the screen behind it has moved on"
    with test_tabs {
  play(() => {
    farm = Farm(north())
    wait(11h + 55m)
    tab = farm.ann.open_tab("/")
    tab.click("Stocktake for North")
    tab.type(four_mm, "200")
    wait(10m)
    if each(false, true) {
      farm.load("2027-03-01")
      expect becomes_true(15s, () => tab.screen().contains("560.0 kg"))
    }

    tab.click("Save the stocktake")
    expect tab.has_text(css("dialog"), "This form was opened on another day.")
    expect farm.ann.send(Server.stocktakes.of_cage(farm.id)).is_empty()
    if each(false, true) { tab.reload() } else { tab.click("Cancel") }
    tab.click("Stocktake for North")
    expect tab.value(four_mm) == "" and tab.is_visible("Expected 560.0 kg")
    tab.type(four_mm, "500")
    tab.click("Save the stocktake")
    expect farm.on_hand() == ["4.0: 500000"]
  })
}

// For each week that doesn't carry over what the last one shows as left, the reason that's given.
fn Farm.reasons(self) -> List<Text> {
  tab = @ann.open_tab("/cages/{@id}")
  lines = tab.texts(css(".carry-over li"))
  counted = lines.count(line => line.contains("stocktake"))
  expect tab.screen().contains("A stocktake replaced") == (counted > 0)
  expect tab.screen().contains("A new count or feed table came") == (counted < lines.size)
  tab.close()
  lines.map(
    line => "{line.cut_text(" carries").0}: {line.cut_text("stocktake on ").1 else "count"}"
  )
}

test "a Monday's stocktake is the reason for the week that was open when it came" with test_tabs {
  play(() => {
    (farm, is_loaded_first) = (Farm(north()), each(false, true))
    farm.load("2027-03-01")
    wait(24h * 7)
    if is_loaded_first { farm.load("2027-03-08") }
    farm.enter(200.0)
    if not is_loaded_first { farm.load("2027-03-08") }
    expect farm.reasons()
      == if is_loaded_first { ["15 March: 8 Mar 2027."] } else { ["8 March: 8 Mar 2027."] }
  })
}

test "a stocktake is still the reason once the mark that came before it is undone" with test_tabs {
  play(() => {
    farm = Farm(north())
    farm.load("2027-03-01")
    farm.enter(200.0)
    wait(24h)
    for _ in 0..2 {
      farm.undo("2027-03-01")
      expect farm.reasons() == ["8 March: 1 Mar 2027."]
      farm.load("2027-03-01")
      expect farm.reasons() == ["8 March: 1 Mar 2027."]
    }
  })
}

test "a loss isn't put down to a stocktake that made no difference to that week" with test_tabs {
  play(() => {
    farm = Farm(north())
    farm.load("2027-03-01")
    wait(24h)
    farm.ann.send(Server.counts.report_loss(farm.id, 5_000))
    farm.enter_all([Entry { pellet: 4.0, kg: 560.0 }, Entry { pellet: 3.0, kg: 9.0 }])
    expect farm.reasons() == ["8 March: count"]
    farm.load("2027-03-08")
    wait(24h)
    farm.enter(600.0)
    expect farm.reasons() == ["8 March: count", "15 March: 3 Mar 2027."]
  })
}

test "a stocktake that found an unmarked boat's sacks is the reason once that week ends"
    with test_tabs {
  play(() => {
    farm = Farm(north())
    wait(24h * 2)
    farm.enter(470.0)
    expect farm.reasons().is_empty()
    wait(24h * 5)
    expect farm.reasons() == ["8 March: 3 Mar 2027."]
  })
}
