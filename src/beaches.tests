import calls { Edit }
import test_tabs { BrowserTab, css }
import server/scenarios { TestClient, becomes_true }
import ../share/order { Order }
import ./account { joined, signed_in }
import ./main { play }
import ./orders { order_for }
import ./people { invited }
import ./cages

expect respelled([]).is_empty()
expect respelled(["dunga", "Ogal", "Dunga", "dunga"]) == ["dunga", "Ogal", "dunga", "dunga"]
expect respelled(["dunga", "Dunga"]) == ["Dunga", "Dunga"]
expect respelled(["\u{200b}", "\u{200b}", "", " \u{ad}"]) == ["", "", "", ""]

// Each spelling is given its beach by hand, so that the model doesn't share the code's matching.
table Typed  | text: Str           | beach: Str {
  capital    | "Dunga"             | "dunga"
  small      | "dunga"             | "dunga"
  shouted    | "DUNGA"             | "dunga"
  hyphenated | "Dun\u{ad}ga"       | "dunga"
  accented   | "Dung\u{e1}"        | "dungb"
  combining  | "Dunga\u{301}"      | "dungb"
  short      | "mbita"             | "mbita"
  long       | "Mbita Point"       | "mbita point"
  spaced     | "mbita \u{a0}point" | "mbita point"
  blank      | ""                  | ""
  invisible  | "\u{200b}"          | ""
}

fn modeled_spelling(cage: Typed, list: [Typed]) -> Text {
  if cage.beach.is_empty() { return "" }
  rivals = list.filter(it => it.beach == cage.beach)
  rivals.sorted_by(rival => (-list.count(it => it == rival), rival.text.bytes))[0].text
}

test "each beach on a list gets its commonest spelling" (list: List<Typed>) {
  expect respelled(list.map(it => Text(it.text))) == list.map(it => modeled_spelling(it, list))
}

// ## Through the page

// It gets 13 sacks of 4 mm on 1 March.
fn like_b(name: Str, beach: Str) -> Order {
  order_for(name, "2026-10-05", fish: 10_000, beach: beach)
}

fn place(farmer: TestClient, order: Order) -> Text { farmer.send(Server.orders.place(order)) }

fn move_to(farmer: TestClient, id: Str, beach: Str) {
  order = farmer.send(Server.cages.one(id)).order
  _ = farmer.send(Server.orders.correct(id, Edit.of(order, Order { ..order, beach })))
}

// Ann has A and B, and Bo has C, D and E.
type FiveCages { ann: TestClient, bo: TestClient, bo_id: Text, staff: TestClient, ids: List<Text> }

fn FiveCages.new() -> FiveCages {
  (ann, (bo, bo_id)) = (joined("ann"), invited("bo"))
  ids: List<Text> = [
    place(ann, order_for("A", "2026-10-05", fish: 20_000, beach: "Dunga")),
    place(ann, like_b("B", "dunga")),
    place(bo, order_for("C", "2026-09-17", fish: 20_000, beach: "Dunga")),
    place(bo, order_for("D", "2027-03-01", fish: 10_000, beach: "Ogal")),
    place(bo, like_b("E", "")),
  ]

  FiveCages { ann, bo, bo_id, staff: signed_in("admin"), ids }
}

// Each cage on a boat's list or the depot's, with its beach.
fn listed(tab: BrowserTab) -> List<Text> {
  cells = "tbody tr:has(a) td"
  (cages, beaches) =
    (tab.texts(css("{cells}:nth-child(1)")), tab.texts(css("{cells}:nth-child(3)")))
  List.filled_by(cages.size, at => "{cages[at]}: {beaches[at]}")
}

test "the lists show, sort and filter a beach under one spelling, and a card keeps its own"
    with scenarios, test_tabs {
  play(() => {
    depot = FiveCages()
    tab = depot.staff.open_tab(each("/boats", "/cages"))
    expect listed(tab) == ["A: Dunga", "B: Dunga", "C: Dunga", "D: Ogal", "E: "]
    tab.click("Filter by Beach")
    expect tab.texts(css("label:has([type=checkbox])")) == ["Dunga 3", "Ogal 1"]
    tab.click("Dunga")
    expect listed(tab) == ["A: Dunga", "B: Dunga", "C: Dunga"]

    farmers_tab = depot.ann.open_tab("/")
    expect farmers_tab.texts(css(".cage hgroup p")) == ["Week 22 · Dunga", "Week 22 · dunga"]
    farmers_tab.click("B")
    expect farmers_tab.is_visible("dunga · Stocking date 5 Oct 2026")
  })
}

test "each list goes by its own cages, and a search doesn't change a spelling"
    with scenarios, test_tabs {
  play(() => {
    ann = joined("ann")
    for name in ["A", "B"] {
      _ = place(ann, order_for(name, "2027-03-08", beach: "dunga"))
    }

    _ = place(ann, like_b("Reef", "Dunga"))
    _ = place(ann, like_b("Zed", "\u{200b}"))
    tab = signed_in("admin").open_tab("/boats")
    expect listed(tab) == ["Reef: Dunga", "Zed: "]
    tab.visit(each("/boats?day=2027-03-08", "/cages"))
    expect listed(tab) == ["A: dunga", "B: dunga", "Reef: dunga", "Zed: "]
    tab.type("Search", "reef Dunga")
    expect becomes_true(2s, () => listed(tab) == ["Reef: dunga"])
  })
}

test "a beach stays chosen in the filter when its spelling changes" with scenarios, test_tabs {
  play(() => {
    depot = FiveCages()
    tab = depot.staff.open_tab(each("/boats", "/cages"))
    tab.click("Filter by Beach")
    tab.click("Dunga")
    move_to(depot.ann, depot.ids[0], "dunga")
    expect becomes_true(15s, () => listed(tab) == ["A: dunga", "B: dunga", "C: dunga"])
  })
}
