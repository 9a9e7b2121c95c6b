import tasks
import test_tabs { css }
import server/scenarios { TestClient, becomes_true, kill, start, wait }
import ./cages
import ./counts
import ./main { play }
import ./orders
import ./testing/farm { Farm, line_of, load, sacks_of, seen_on }
import ./testing/samples { nursery, order_for }
import ./testing/screens { figures, table_row }
import ./testing/users { invited, joined, signed_in }

with scenarios

test "of two staff who load a cage at once, the second is told who did" {
  play(() => {
    id = joined("ann").send(Server.orders.place(nursery()))
    clerks = [invited("sam", :staff).0, invited("sue", :staff).0]
    seen = seen_on(clerks[0], id, "2027-03-01")
    replies = tasks.map_index(2, i => clerks[i].post_call(Server.boats.mark(seen, :loaded)))
    expect replies.count(reply => reply.status() == 200) == 1
    expect replies.count(reply => reply.contains("has already marked those sacks loaded")) == 1
  })
}

test "a farmer can't see the boat, or mark or unmark even their own sacks" {
  play(() => {
    Farm { ann, sam, id } = Farm(nursery())
    expect ann.send(Server.boats.boat(none)) fails e and e.kind is :forbidden
    expect ann.send(Server.boats.mark(seen_on(sam, id, "2027-03-01"), :loaded)) fails e
      and e.kind is :forbidden
    load(sam, id, "2027-03-01")
    expect ann.send(Server.boats.undo(seen_on(sam, id, "2027-03-01"))) fails e
      and e.kind is :forbidden
  })
}

test "weeks are loaded in order, no earlier than the next boat, and not once they're over" {
  play(() => {
    Farm { sam, id, .. } = Farm(nursery())
    expect load(sam, id, "2027-03-08") fails e and e.message.contains("too early")
    wait(24h)
    expect load(sam, id, "2027-03-08") fails e
      and e.message.contains("First mark this cage's previous boat")
    expect sam.send(Server.boats.mark(seen_on(sam, id, "2027-03-08"), :missed)) fails e
      and e.message.contains("hasn't gone yet")
    left_open = seen_on(sam, id, "2027-03-01")
    wait(24h * 6)
    expect sam.send(Server.boats.mark(left_open, :loaded)) fails e
      and e.message == "That week is closed."
    load(sam, id, "2027-03-08")
    expect sacks_of(sam, id, 4) == [0, 2, 4, 3]
  })
}

test "a missed boat leaves no leftovers, and the next can then be loaded" {
  play(() => {
    Farm { sam, id, .. } = Farm(nursery())
    wait(24h)
    sam.send(Server.boats.mark(seen_on(sam, id, "2027-03-01"), :missed))
    expect sacks_of(sam, id, 4) == [0, 2, 4, 3]
    load(sam, id, "2027-03-08")
  })
}

test "a week that needs no sacks doesn't hold up the next" {
  play(() => {
    Farm { sam, id, .. } = Farm(order_for("North"))
    load(sam, id, "2027-03-01")
    wait(24h * 8)
    load(sam, id, "2027-03-15")
    expect sacks_of(sam, id, 4) == [1, 0, 1, 1]
  })
}

test "undoing a mark reopens the week before it, which was closed for its leftovers" {
  play(() => {
    Farm { ann, sam, id } = Farm(order_for("North", fish: 10_000))
    ann.send(Server.counts.report_loss(id, 5_000))
    load(sam, id, "2027-03-01")
    wait(24h * 8)
    unmarked = ann.send(Server.cages.one(id))
    load(sam, id, "2027-03-15")
    sam.send(Server.boats.undo(seen_on(sam, id, "2027-03-15")))
    after_undo = ann.send(Server.cages.one(id))

    // The second boat has gone with no sacks, so nothing is left for the third week's 42 kg.
    ann.send(Server.counts.recount(id, Seen.of(5_000), 10_000))
    expect sacks_of(ann, id, 3) == [1, 0, 2]
    expect ann.send(Server.cages.one(id)).plan[..3].map(it => it.fish) == [5_000, 5_000, 10_000]
    expect after_undo == unmarked
  })
}

test "undoing a mark doesn't reopen the week before it once that's over" {
  play(() => {
    Farm { ann, sam, id } = Farm(order_for("North", fish: 10_000))
    ann.send(Server.counts.report_loss(id, 5_000))
    load(sam, id, "2027-03-01")
    wait(24h * 8)
    load(sam, id, "2027-03-15")
    ann.send(Server.counts.recount(id, Seen.of(5_000), 10_000))
    wait(24h * 6)
    sam.send(Server.boats.undo(seen_on(sam, id, "2027-03-15")))
    expect sacks_of(ann, id, 3) == [1, 0, 2]
    expect ann.send(Server.cages.one(id)).plan[..3].map(it => it.fish) == [5_000, 5_000, 10_000]
  })
}

test "only the latest mark can be undone, until its week is over" {
  play(() => {
    Farm { sam, id, .. } = Farm(nursery())
    load(sam, id, "2027-03-01")
    wait(24h)
    load(sam, id, "2027-03-08")
    (first, second) = (seen_on(sam, id, "2027-03-01"), seen_on(sam, id, "2027-03-08"))
    expect sam.send(Server.boats.undo(first)) fails e and e.message.contains("First undo")
    sam.send(Server.boats.undo(second))
    expect sam.send(Server.boats.undo(second)) fails e and e.message.contains("isn't marked")
    wait(24h * 6)
    expect sam.send(Server.boats.undo(first)) fails e and e.message.contains("is over")
  })
}

test "a screen that's behind can't undo a mark that was made since" {
  play(() => {
    Farm { sam, id, .. } = Farm(nursery())
    load(sam, id, "2027-03-01")
    behind = seen_on(sam, id, "2027-03-01")
    sam.send(Server.boats.undo(behind))
    load(invited("sue", :staff).0, id, "2027-03-01")
    expect sam.send(Server.boats.undo(behind)) fails e and e.message.contains("changed since")
  })
}

test "a mark that's sent again after a restart is kept, and isn't refused" {
  play(() => {
    Farm { sam, id, .. } = Farm(nursery())
    marking = Server.boats.mark(seen_on(sam, id, "2027-03-01"), :loaded)
    same_call = sam.with_header("idempotency-key", "k1")
    same_call.send(marking)
    kill()
    start([])
    same_call.send(marking)
    expect line_of(sam, id, "2027-03-01").delivery.status is :loaded(_)
  })
}

// ## Through the page

// On 1 March, Ann's cages get 2 sacks of 1 mm and 4 of 3 mm. Bo's gets 1 of 2 mm and 2 of 3 mm.
fn order_three_cages() -> TestClient {
  (ann, bo) = (joined("ann"), joined("bo"))
  _ = ann.send(Server.orders.place(order_for("North", fish: 20_000, beach: "Dunga")))
  _ = ann.send(Server.orders.place(order_for("South", "2027-01-04", beach: "Usenge")))
  _ = bo.send(Server.orders.place(order_for("Reef", "2027-01-07", beach: "Dunga")))
  _ = bo.send(Server.orders.place(order_for("Later", "2027-03-15", fish: 100)))
  ann
}

test "staff see a boat's totals by size, which follow what they mark" with test_tabs {
  play(() => {
    farmers_tab = order_three_cages().open_tab("/")
    tab = invited("sam", :staff).0.open_tab("/")
    expect tab.is_visible("Boat of Monday 1 March")
      and tab.is_visible("Goes today · 0 of 3 cages loaded")
    expect tab.texts(css(".stats dt")) == ["225 kg in all", "1 mm", "2 mm", "3 mm"]
    expect figures(tab) == [
      "9 sacks", "9 to load", "2 sacks", "2 to load", "1 sack", "1 to load", "6 sacks", "6 to load",
    ]
    expect tab.texts(css("tbody a")) == ["North", "Reef", "South"]

    tab.click("Mark loaded: bo's Reef")
    expect table_row(tab, 2, within: ".loading-list")
      == "Reef | bo | Dunga | 1 sack of 2 mm 2 sacks of 3 mm | Loaded sam | Undo"
    tab.click("Mark missed: ann's North")
    expect table_row(tab, 1, within: ".loading-list")
      == "North | ann | Dunga |  | Missed sam | Undo"
    expect figures(tab) == ["7 sacks", "4 to load", "1 sack", "All loaded", "6 sacks", "4 to load"]
    expect tab.is_visible("Goes today · 1 of 3 cages loaded")

    expect becomes_true(15s, () => farmers_tab.is_visible("This week's sacks missed the boat."))
    tab.click("Undo: ann's North")
    tab.click("Yes, undo it")
    tab.click("Mark loaded: ann's North")
    expect becomes_true(
      15s,
      () => farmers_tab.texts(css(".cage .badge")) == ["Loaded", "Not loaded yet"],
    )
  })
}

test "a later boat can be read but not marked, and leaves out a cage that has enough"
    with test_tabs {
  play(() => {
    _ = order_three_cages()
    tab = signed_in("admin").open_tab("/boats?day=2027-03-18")
    expect tab.is_visible("Boat of Monday 15 March")
      and tab.count(css(".loading-list tbody tr")) == 4
    expect tab.count(css("tbody button")) == 0
    tab.click("Later boat")
    expect tab.count(css(".loading-list tbody tr")) == 3
      and tab.is_visible("Not listed: 1 cage with enough left over.")
    tab.visit("/boats?day=2027-02-01")
    expect tab.is_visible("No cage needs sacks from this boat.")
    tab.visit("/boats?day={each("0000-01-01", "9999-12-31")}")
    expect tab.is_visible("There's no such boat.")
  })
}

test "staff are pointed to a boat that went with a cage unmarked" with test_tabs {
  play(() => {
    _ = joined("ann").send(Server.orders.place(nursery()))
    wait(24h)
    tab = signed_in("admin").open_tab("/")
    expect tab.is_visible("Boat of Monday 8 March")
      and tab.is_visible("Mark its previous boat first")
    expect tab.has_text(css(".alert"), "still has 1 cage to mark")
    tab.click("Open that boat")
    tab.click("Mark loaded: ann's Nursery")
    tab.click("Next to go")
    tab.click("Mark loaded: ann's Nursery")
    expect tab.is_visible("The next boat · 1 of 1 cage loaded") and tab.count(css(".alert")) == 0
  })
}

test "a cage that's unmarked on its very last boat is pointed out too" {
  play(() => {
    _ = joined("ann").send(Server.orders.place(order_for("Old", "2026-08-18")))
    wait(24h)
    expect signed_in("admin").send(Server.boats.boat(none)).late_before == 1
  })
}

test "each size's bar fills as its sacks are loaded" with test_tabs {
  play(() => {
    _ = order_three_cages()
    tab = signed_in("admin").open_tab("/boats")
    tab.click("Mark loaded: bo's Reef")
    for place, width in ["33%", "0%", "100%", "33%"] {
      style = tab.attribute(css(".stats > :nth-child({place + 1}) .meter > div"), "style") else ""
      expect style.contains("width: {width}")
    }
  })
}
