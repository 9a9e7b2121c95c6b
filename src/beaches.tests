import calls { Edit }
import test_tabs { BrowserTab, css, role }
import server/scenarios { TestClient, becomes_true, wait }
import ../share/order { Order }
import ./boats
import ./cages
import ./counts
import ./main { play }
import ./orders
import ./people
import ./testing/farm { load, seen_on }
import ./testing/samples { order_for }
import ./testing/screens { figures }
import ./testing/users { invited, joined, signed_in }

fn respelled(typed: [Text]) -> List<Text> { as_listed(typed).map(it => it.spelling) }

expect respelled([]).is_empty()
expect respelled(["dunga", "Ogal", "Dunga", "dunga"]) == ["dunga", "Ogal", "dunga", "dunga"]
expect respelled(["dunga", "Dunga"]) == ["Dunga", "Dunga"]
expect respelled(["\u{200b}", "\u{200b}", "", " \u{ad}"]) == ["", "", "", ""]

expect in_order(["", "Pier 10", "Usenge", "\u{200b}ogal", "\u{c9}ko", "eko", "Pier  2", "asat"])
  == ["asat", "eko", "\u{c9}ko", "\u{200b}ogal", "Pier  2", "Pier 10", "Usenge", ""]

expect in_order(["Dung\u{e1}", "dunga"]) == ["dunga", "Dung\u{e1}"]

// Each spelling is given its beach by hand, so that the model doesn't share the code's matching.
table Typed  | text: Str           | beach: Str {
  capital    | "Dunga"             | "dunga"
  small      | "dunga"             | "dunga"
  shouted    | "DUNGA"             | "dunga"
  hyphenated | "Dun\u{ad}ga"       | "dunga"
  accented   | "Dung\u{e1}"        | "dungb"
  combining  | "Dunga\u{301}"      | "dungb"
  short      | "mbita"             | "mbita"
  long       | "Mbita Point"       | "mbita point"
  spaced     | "mbita \u{a0}point" | "mbita point"
  blank      | ""                  | ""
  invisible  | "\u{200b}"          | ""
}

fn modeled_spelling(cage: Typed, list: [Typed]) -> Text {
  if cage.beach.is_empty() { return "" }
  rivals = list.filter(it => it.beach == cage.beach)
  rivals.sorted_by(rival => (-list.count(it => it == rival), rival.text.bytes))[0].text
}

test "each beach on a list gets its commonest spelling" (list: List<Typed>) {
  expect respelled(list.map(it => Text(it.text))) == list.map(it => modeled_spelling(it, list))
}

test "each beach is offered once, in order, and a blank never is" (list: List<Typed>) {
  named = list.filter(it => not it.beach.is_empty()).sorted_by(it => it.beach)
  expect to_offer(list.map(it => Text(it.text)))
    == Set.of(named.map(it => modeled_spelling(it, list))).into_list()
}

// ## Through the page

// It gets 13 sacks of 4 mm on 1 March.
fn like_b(name: Str, beach: Str) -> Order {
  order_for(name, "2026-10-05", fish: 10_000, beach: beach)
}

fn place(farmer: TestClient, order: Order) -> Text { farmer.send(Server.orders.place(order)) }

fn move_to(farmer: TestClient, id: Str, beach: Str) {
  order = farmer.send(Server.cages.one(id)).order
  _ = farmer.send(Server.orders.correct(id, Edit.of(order, Order { ..order, beach })))
}

// Ann has A and B, and Bo has C, D and E.
type FiveCages { ann: TestClient, bo: TestClient, bo_id: Text, staff: TestClient, ids: List<Text> }

fn FiveCages.new() -> FiveCages {
  (ann, (bo, bo_id)) = (joined("ann"), invited("bo"))
  ids: List<Text> = [
    place(ann, order_for("A", "2026-10-05", fish: 20_000, beach: "Dunga")),
    place(ann, like_b("B", "dunga")),
    place(bo, order_for("C", "2026-09-17", fish: 20_000, beach: "Dunga")),
    place(bo, order_for("D", "2027-03-01", fish: 10_000, beach: "Ogal")),
    place(bo, like_b("E", "")),
  ]

  FiveCages { ann, bo, bo_id, staff: signed_in("admin"), ids }
}

// Each cage on a boat's list or the depot's, with its beach.
fn listed(tab: BrowserTab) -> List<Text> {
  cells = "tbody tr:has(a) td"
  (cages, beaches) =
    (tab.texts(css("{cells}:nth-child(1)")), tab.texts(css("{cells}:nth-child(3)")))
  List.filled_by(cages.size, at => "{cages[at]}: {beaches[at]}")
}

test "the lists show, sort and filter a beach under one spelling, and a card keeps its own"
    with scenarios, test_tabs {
  play(() => {
    depot = FiveCages()
    tab = depot.staff.open_tab(each("/boats", "/cages"))
    expect listed(tab) == ["A: Dunga", "B: Dunga", "C: Dunga", "D: Ogal", "E: "]
    tab.click("Filter by Beach")
    expect tab.texts(css("label:has([type=checkbox])")) == ["Dunga 3", "Ogal 1"]
    tab.click("Dunga")
    expect listed(tab) == ["A: Dunga", "B: Dunga", "C: Dunga"]

    farmers_tab = depot.ann.open_tab("/")
    expect farmers_tab.texts(css(".cage hgroup p")) == ["Week 22 · Dunga", "Week 22 · dunga"]
    farmers_tab.click("B")
    expect farmers_tab.is_visible("dunga · Stocking date 5 Oct 2026")
  })
}

test "each list goes by its own cages, and a search doesn't change a spelling"
    with scenarios, test_tabs {
  play(() => {
    ann = joined("ann")
    for name in ["A", "B"] {
      _ = place(ann, order_for(name, "2027-03-08", beach: "dunga"))
    }

    _ = place(ann, like_b("Reef", "Dunga"))
    _ = place(ann, like_b("Zed", "\u{200b}"))
    tab = signed_in("admin").open_tab("/boats")
    expect listed(tab) == ["Reef: Dunga", "Zed: "]
    tab.visit(each("/boats?day=2027-03-08", "/cages"))
    expect listed(tab) == ["A: dunga", "B: dunga", "Reef: dunga", "Zed: "]
    tab.type("Search", "reef Dunga")
    expect becomes_true(2s, () => listed(tab) == ["Reef: dunga"])
  })
}

test "a beach stays chosen in the filter when its spelling changes" with scenarios, test_tabs {
  play(() => {
    depot = FiveCages()
    tab = depot.staff.open_tab(each("/boats", "/cages"))
    tab.click("Filter by Beach")
    tab.click("Dunga")
    move_to(depot.ann, depot.ids[0], "dunga")
    expect becomes_true(15s, () => listed(tab) == ["A: dunga", "B: dunga", "C: dunga"])
  })
}

// ## Sacks by beach

fn by_beach(tab: BrowserTab) -> List<Text> {
  tab.texts(css(".by-beach tbody td")).chunks(2).map(cells => cells.join(": "))
}

const on_first_boat: List<Text> = [
  "Dunga: 50 sacks of 4 mm, 0 loaded 17 sacks of 4.5 mm, 0 loaded",
  "Ogal: 1 sack of 1 mm, 0 loaded",
  "No beach: 13 sacks of 4 mm, 0 loaded",
]

test "a boat shows each beach's sacks, whatever the search or filter" with scenarios, test_tabs {
  play(() => {
    tab = FiveCages().staff.open_tab("/boats")
    expect by_beach(tab) == on_first_boat and figures(tab)[0] == "81 sacks"
    tab.click("Filter by Beach")
    tab.click("Dunga")
    expect listed(tab).size == 3 and by_beach(tab) == on_first_boat
    tab.type("Search", "bo")
    expect becomes_true(2s, () => listed(tab) == ["C: Dunga"])
    expect by_beach(tab) == on_first_boat
    tab.set_printing(true)
    expect by_beach(tab) == on_first_boat and tab.is_visible("Sacks by beach")
  })
}

test "a beach's sacks follow marks and losses, and one with none is left out"
    with scenarios, test_tabs {
  play(() => {
    depot = FiveCages()
    load(depot.staff, depot.ids[0], "2027-03-01")
    depot.staff.send(Server.boats.mark(seen_on(depot.staff, depot.ids[3], "2027-03-01"), :missed))
    depot.ann.send(Server.counts.report_loss(depot.ids[1], 5_000))
    expect by_beach(depot.staff.open_tab("/boats")) == [
      "Dunga: 44 sacks of 4 mm, 26 loaded 17 sacks of 4.5 mm, 0 loaded",
      "No beach: 13 sacks of 4 mm, 0 loaded",
    ]
  })
}

test "a hold takes cages out of a beach, and a new spelling changes no sacks or marks"
    with scenarios, test_tabs {
  play(() => {
    depot = FiveCages()
    depot.staff.send(Server.people.set_disabled(depot.bo_id, true))
    expect by_beach(depot.staff.open_tab("/boats")) == ["Dunga: 39 sacks of 4 mm, 0 loaded"]
    load(depot.staff, depot.ids[0], "2027-03-01")
    plans = depot.ann.send(Server.cages.mine()).map(it => it.plan)
    move_to(depot.ann, depot.ids[0], "DUNGA")
    expect by_beach(depot.staff.open_tab("/boats")) == ["DUNGA: 39 sacks of 4 mm, 26 loaded"]
    expect depot.ann.send(Server.cages.mine()).map(it => it.plan) == plans
  })
}

test "spaces don't make a new beach, but another word does" with scenarios, test_tabs {
  play(() => {
    ann = joined("ann")
    for at, beach in ["Mbita Point", "Mbita Point", "mbita  point", "mbita"] {
      _ = place(ann, like_b("Cage {at}", beach))
    }

    expect by_beach(signed_in("admin").open_tab("/boats"))
      == ["mbita: 13 sacks of 4 mm, 0 loaded", "Mbita Point: 39 sacks of 4 mm, 0 loaded"]
  })
}

test "blank and invisible beaches come last, apart from one that's typed as No beach"
    with scenarios, test_tabs {
  play(() => {
    ann = joined("ann")
    for at, beach in ["\u{200b}", "", "Usenge", "No beach"] {
      _ = place(ann, like_b("Cage {at}", beach))
    }

    expect by_beach(signed_in("admin").open_tab("/boats")) == [
      "No beach: 13 sacks of 4 mm, 0 loaded",
      "Usenge: 13 sacks of 4 mm, 0 loaded",
      "No beach: 26 sacks of 4 mm, 0 loaded",
    ]
  })
}

test "a boat shows all of its beaches, however many" with scenarios, test_tabs {
  play(() => {
    ann = joined("ann")
    for number in 1..=120 { _ = place(ann, like_b("Cage {number}", "Pier {number}")) }
    expect by_beach(signed_in("admin").open_tab("/boats"))
      == List.filled_by(120, at => "Pier {at + 1}: 13 sacks of 4 mm, 0 loaded")
  })
}

test "the sacks by beach fit the screen and the paper, and loading a cage moves no line"
    with scenarios, test_tabs {
  set_time_limit(2m)
  play(() => {
    depot = FiveCages()
    move_to(depot.bo, depot.ids[3], "W".repeat(40))
    tab = depot.staff.open_tab("/boats")
    width = each(320, 390, 720, 1280)
    tab.resize(width, 1200)
    for is_printing in [true, false] {
      tab.set_printing(is_printing)
      boxes = tab.bounding_boxes(css(".beach-name > *, .beach-sacks > *"))
      expect boxes.size == 7 and boxes.all(it => it.x >= 0.0 and it.x + it.width <= F64(width))
    }

    height = tab.bounding_box(css(".by-beach")).height
    tab.click("Mark loaded: ann's A")
    expect tab.bounding_box(css(".by-beach")).height == height
  })
}

// ## Picking a beach

fn suggested(person: TestClient, address: Str) -> List<Text> {
  tab = person.open_tab(address)
  tab.click("Beach")
  found = tab.texts(css("[role=option]"))
  tab.close()
  found
}

test "staff are offered the whole depot's beaches, and a farmer only their own"
    with scenarios, test_tabs {
  play(() => {
    depot = FiveCages()
    expect suggested(depot.staff, "/order") == ["Dunga", "Ogal"]
    expect suggested(depot.bo, "/order") == ["Dunga", "Ogal"]
    expect suggested(depot.ann, "/order") == ["Dunga"]
    expect suggested(joined("cy"), "/order").is_empty()

    // An order that's on hold isn't finished.
    depot.staff.send(Server.people.set_disabled(depot.bo_id, true))
    expect suggested(invited("sam", :staff).0, "/order") == ["Dunga", "Ogal"]
  })
}

test "both forms suggest the beaches of unfinished orders, and take any other"
    with scenarios, test_tabs {
  play(() => {
    ann = joined("ann")
    expect suggested(ann, "/order").is_empty()
    id = place(ann, like_b("A", "Ogal"))
    for at, beach in ["dunga", "Dunga", ""] { _ = place(ann, like_b("Cage {at}", beach)) }
    _ = place(ann, order_for("Old", "2026-08-18", fish: 10_000, beach: "Asat"))
    forms: List<Text> = ["/order", "/cages/{id}/change"]
    for form in forms { expect suggested(ann, form) == ["Asat", "Dunga", "Ogal"] }

    tab = ann.open_tab("/order")
    tab.type("Cage name", "New")
    tab.type("Beach", "Usenge")
    tab.type("Stocking date", "2026-10-05")
    tab.type("Fish in the cage", "10000")
    tab.click("Place the order")
    expect tab.is_visible("Usenge · Stocking date 5 Oct 2026")
    tab.close()

    wait(24h * 6)
    expect suggested(ann, "/order") == ["Asat", "Dunga", "Ogal", "Usenge"]
    wait(24h)
    for form in forms { expect suggested(ann, form) == ["Dunga", "Ogal", "Usenge"] }
    expect suggested(signed_in("admin"), "/order") == ["Dunga", "Ogal", "Usenge"]
  })
}

test "typing narrows the suggestions, and what's picked, typed or cleared is saved"
    with scenarios, test_tabs {
  play(() => {
    ann = joined("ann")
    _ = place(ann, like_b("A", "Mbita Point"))
    id = place(ann, like_b("B", "Ogal"))
    tab = ann.open_tab("/cages/{id}/change")
    expect tab.value("Beach") == "Ogal"
    tab.type("Beach", "mbita  p")
    expect tab.texts(css("[role=option]")) == ["Mbita Point"]
    saved = each("Mbita Point", "mbita  p", "")
    if saved == "Mbita Point" { tab.click(role(:option, saved)) }
    if saved.is_empty() { tab.type("Beach", "") }
    expect tab.count(css("[role=option]")) == match saved {
      "" => 2
      "Mbita Point" => 0
      else => 1
    }

    tab.press_in("Beach", "enter")
    expect tab.address() == "/cages/{id}" and ann.send(Server.cages.one(id)).order.beach == saved
  })
}

test "a beach can be picked with the keys" with scenarios, test_tabs {
  play(() => {
    tab = FiveCages().bo.open_tab("/order")
    for key in ["arrowdown", "arrowdown", "enter"] { tab.press_in("Beach", key) }
    expect tab.value("Beach") == "Ogal" and not tab.is_visible(role(:option, "Dunga"))
  })
}

test "a typed beach is still there after a reload, and is refused at its field if it's too long"
    with scenarios, test_tabs {
  play(() => {
    tab = joined("ann").open_tab("/order")
    tab.type("Cage name", "North")
    tab.type("Beach", "a".repeat(41))
    tab.type("Fish in the cage", "5000")
    tab.reload()
    expect tab.value("Cage name") == "North" and tab.value("Beach") == "a".repeat(41)
    tab.click("Place the order")
    expect tab.is_visible("Keep the beach's name to 40 characters.") and tab.is_focused("Beach")
  })
}
