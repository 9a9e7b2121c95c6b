import test_tabs { css }
import server/scenarios { wait }
import ./boats
import ./counts
import ./main { play }
import ./orders
import ./people
import ./testing/farm { change_table, load, sacks_of, seen_on }
import ./testing/samples { like_north, nursery, order_for }
import ./testing/screens { figures, table_row }
import ./testing/users { invited, joined, signed_in }

with scenarios, test_tabs

test "the weekly totals add up every farmer's sacks, by size" {
  play(() => {
    (ann, bo, sam) = (joined("ann"), joined("bo"), signed_in("admin"))

    // North gets 1, 0, 1, 1 sacks of 1 mm, then 2, 1, 2, 2 of 2 mm, and 4, 3, 3, 3 of 3 mm.
    north = ann.send(Server.orders.place(order_for("North")))

    // South gets 4, 3, 3, 3, 4, 4, 4, 5 sacks of 3 mm, and then 6, 5, 5, 6 of 4 mm.
    _ = bo.send(Server.orders.place(order_for("South", "2027-01-04")))
    load(sam, north, "2027-03-01")
    tab = sam.open_tab("/")
    tab.click("Weekly totals")
    expect tab.texts(css("thead th"))
      == ["Boat", "1 mm", "2 mm", "3 mm", "4 mm", "All sacks", "Weight", "Cages"]
    expect table_row(tab, 1) == "1 Mar | 1 | – | 4 | – | 5 | 125 kg | 2"
    expect table_row(tab, 2) == "8 Mar | – | – | 3 | – | 3 | 75 kg | 1"
    expect table_row(tab, 12) == "17 May | – | – | 3 | 6 | 9 | 225 kg | 2"
    expect tab.texts(css(".bars .count"))
      == ["5", "3", "4", "4", "6", "5", "6", "7", "10", "8", "8", "9"]
    expect figures(tab).chunks(2).map(pair => copy pair[0])
      == ["2 sacks", "7 sacks", "43 sacks", "22 sacks"]
    tab.click("8 Mar")
    expect tab.is_visible("Boat of Monday 8 March") and figures(tab)[0] == "3 sacks"
  })
}

test "a boat and the totals add up sacks of two weights" {
  play(() => {
    (ann, sam) = (joined("ann"), signed_in("admin"))
    ids = ["North", "South"].map(name => { ann.send(Server.orders.place(like_north(name))) })

    load(sam, ids[0], "2027-03-01")
    change_table(sam, typed => { typed.sack_kg = 50 })
    tab = sam.open_tab("/boats")
    expect tab.texts(css(".loading-list .sack-list")) == ["26 sacks of 4 mm", "13 sacks of 4 mm"]
    expect tab.is_visible("1,300 kg in all")
    expect table_row(tab, 1, within: ".by-beach") == "Dunga | 39 sacks of 4 mm, 26 loaded"
    tab.click("Weekly totals")
    expect table_row(tab, 1) == "1 Mar | 39 | – | 39 | 1,300 kg | 2"
    expect sam.send(Server.depot.forecast()).boats[0].sacks.map(it => it.loaded) == [26]
    expect ids.map(id => sacks_of(ann, id, 2)[1]) == [13, 13]
  })
}

test "staff find any farmer's cage, and only growing fish are counted" {
  play(() => {
    (ann, bo) = (joined("ann"), joined("bo"))
    _ = bo.send(Server.orders.place(order_for("Old", "2026-08-18")))
    _ = bo.send(Server.orders.place(order_for("New", "2027-03-09")))
    north = ann.send(Server.orders.place(order_for("North", beach: "Dunga")))
    ann.send(Server.counts.report_loss(north, 250))
    wait(24h * 7)
    tab = signed_in("admin").open_tab("/cages")
    expect tab.is_visible("4,750 fish are growing in 1 cage.")
    expect table_row(tab, 1) == "North | ann | Dunga | 1 Mar 2027 | 6 Sept 2027 | 4,750 | Growing"
    expect tab.texts(css("tbody td:last-child")) == ["Growing", "Not stocked", "Finished"]
    tab.click("North")
    expect tab.is_visible("ann · Dunga · Stocking date 1 Mar 2027")
  })
}

test "the depot's screens say so when they're empty, and are closed to farmers" {
  play(() => {
    (address, words) =
      each(("/totals", "No sacks are ordered"), ("/cages", "No farmer has ordered"))
    expect signed_in("admin").open_tab(address).has_text(css("main"), words)
    expect joined("ann").open_tab(address).is_visible("Go to the first screen")
  })
}

test "a disabled farmer's sacks leave the boats, apart from those already loaded" {
  play(() => {
    ((ann, ann_id), sam) = (invited("ann"), signed_in("admin"))
    id = ann.send(Server.orders.place(nursery()))
    load(sam, id, "2027-03-01")
    wait(24h)
    marking = Server.boats.mark(seen_on(sam, id, "2027-03-08"), :loaded)
    sam.send(Server.people.set_disabled(ann_id, true))
    expect sam.send(marking) fails e and e.message.contains("on hold")

    tab = sam.open_tab("/boats")
    expect tab.is_visible("No cage needs sacks from this boat.")
    tab.click("Weekly totals")
    expect tab.texts(css(".bars .count"))[..3] == ["2", "0", "0"]
    tab.click("Cages")
    expect table_row(tab, 1).ends_with("On hold")
    tab.click("Nursery")
    expect tab.has_text(css(".alert"), "disabled")

    sam.send(Server.people.set_disabled(ann_id, false))
    sam.send(marking)
  })
}

test "an order leaves the depot's list a year after its last boat" {
  play(() => {
    _ = joined("ann").send(Server.orders.place(order_for("Old", "2026-08-18")))
    wait(24h * 7 * 52)
    expect signed_in("admin").send(Server.depot.all_cages()).size == 1
    wait(24h * 7)
    expect signed_in("admin").send(Server.depot.all_cages()).is_empty()
  })
}
