// A boat that has gone stays as it went, whether or not it's marked.
import calls { Seen }
import test_tabs { css }
import server/scenarios { TestClient, kill, start, wait }
import ./boats
import ./cages
import ./counts
import ./depot
import ./main { play }
import ./orders
import ./people
import ./testing/farm { Farm, change_table, line_of, load, sacks_of, seen_on }
import ./testing/samples { day, north, order_for, summary }
import ./testing/screens { on_hand_shown, shortages_shown, table_row }
import ./testing/users { invited, signed_in }

with scenarios, test_tabs

test "Tuesday's loss leaves an unmarked boat as it went, and the next counts on those sacks" {
  play(() => {
    Farm { ann, sam, id } = Farm(north())
    wait(24h)
    ann.send(Server.counts.report_loss(id, 10_000))
    if each(false, true) {
      kill()
      start([])
    }

    expect line_of(sam, id, "2027-03-01").delivery.sacks() == 26
    boat = sam.send(Server.boats.boat(day("2027-03-01")))
    expect boat.by_beach.map(it => "{it.beach}: {it.sacks[0].sacks}") == ["Dunga: 26"]
    expect sam.send(Server.depot.forecast()).boats[..2].map(it => it.sacks[0].sacks) == [26, 1]
    expect on_hand_shown(ann, id) == ["560.0 kg of 4 mm"]
    tab = ann.open_tab("/")
    expect tab.texts(css(".cage dd"))[1] == "45.0 kg of 4 mm"
    tab.click("North")
    expect table_row(tab, 1) == "1 Mar | 26 | 4 mm | Late | 20,000 | 630.0 kg | 0.0 kg | 20.0 kg"
    expect table_row(tab, 2)
      == "8 Mar | 1 | 4 mm | Not loaded yet | 10,000 | 315.0 kg | 290.0 kg | 0.0 kg"

    sam.send(Server.boats.mark(seen_on(sam, id, "2027-03-01"), :missed))
    expect sacks_of(ann, id, 2) == [0, 13]
    sam.send(Server.boats.undo(seen_on(sam, id, "2027-03-01")))
    expect sacks_of(ann, id, 2) == [26, 1]
    load(sam, id, "2027-03-01")
    expect line_of(sam, id, "2027-03-01").consignment.sacks.map(it => it.loaded) == [26]
  })
}

test "a loss changes Monday's boat until midnight on the lake" {
  play(() => {
    Farm { ann, id, .. } = Farm(north())
    (delay, sacks) = each((11h + 58m, 13), (12h, 26))
    wait(delay)
    ann.send(Server.counts.report_loss(id, 10_000))
    expect sacks_of(ann, id, 1) == [sacks]
  })
}

test "a boat that has gone keeps its sacks' weight, and an emptied cage can't cancel it" {
  play(() => {
    Farm { ann, sam, id } = Farm(north())
    wait(24h)
    change_table(sam, typed => { typed.sack_kg = 50 })
    expect sacks_of(ann, id, 2) == [26, 13]
    expect line_of(sam, id, "2027-03-01").consignment.sacks.map(it => it.kg) == [650]
    ann.send(Server.counts.report_loss(id, 20_000))
    expect sacks_of(ann, id, 2) == [26, 0]
    expect ann.send(Server.orders.cancel(id, Seen.of(north()))) fails e
      and e.message.contains("the depot has to mark that boat first")
    sam.send(Server.boats.mark(seen_on(sam, id, "2027-03-01"), :missed))
    ann.send(Server.orders.cancel(id, Seen.of(north())))
  })
}

test "a new table puts no sack on a boat that went with none" {
  play(() => {
    Farm { ann, sam, id } = Farm(order_for("North"))
    load(sam, id, "2027-03-01")
    wait(24h * 8)
    change_table(sam, typed => { typed.stages[0].grams = 0.50 })
    expect sacks_of(ann, id, 3) == [1, 0, 1]
    expect sam.send(Server.boats.boat(day("2027-03-08"))).lines.is_empty()
    expect on_hand_shown(ann, id) == ["13.0 kg of 1 mm"]
    expect shortages_shown(ann, id) == ["The week of 8 March is 2.0 kg of 1 mm short."]
    load(sam, id, "2027-03-15")
  })
}

test "a recount puts no sack on a boat that went while the cage was empty" {
  play(() => {
    Farm { ann, id, .. } = Farm(north())
    ann.send(Server.counts.report_loss(id, 20_000))
    wait(24h * 2)
    ann.send(Server.counts.recount(id, Seen.of(0), 18_000))
    expect sacks_of(ann, id, 2) == [0, 23]
    expect on_hand_shown(ann, id) == ["Nothing"]
    expect shortages_shown(ann, id) == ["The week of 1 March is 405.0 kg of 4 mm short."]
  })
}

test "once a boat has gone, an undo gives back the sacks that it had when it was marked" {
  play(() => {
    Farm { ann, sam, id } = Farm(north())
    sam.send(Server.boats.mark(seen_on(sam, id, "2027-03-01"), each(:loaded, :missed)))
    ann.send(Server.counts.report_loss(id, 10_000))
    wait(24h)
    tab = sam.open_tab("/boats?day=2027-03-01")
    tab.click("Undo: ann's North")
    expect tab.has_text(css("dialog"), "the sacks that it had when it was marked")
    tab.click("Yes, undo it")
    expect sacks_of(ann, id, 2) == [26, 0]
  })
}

test "a week that ends unmarked gets no sacks, and reads as missed though the cage was emptied" {
  play(() => {
    Farm { ann, id, .. } = Farm(north())
    (lost, next_sacks) = each((10_000, 13), (20_000, 0))
    wait(24h)
    ann.send(Server.counts.report_loss(id, lost))
    wait(24h * 6)
    expect sacks_of(ann, id, 2) == [0, next_sacks]
    expect table_row(ann.open_tab("/cages/{id}"), 1)
      == "1 Mar | 0 | 4 mm | Missed | 20,000 | 630.0 kg | 0.0 kg | 0.0 kg"
  })
}

test "a hold that ends in midweek puts the sacks back on the boat that has gone, until it's marked" {
  play(() => {
    ((ann, ann_id), sam) = (invited("ann"), signed_in("admin"))
    id = ann.send(Server.orders.place(north()))
    sam.send(Server.people.set_disabled(ann_id, true))
    wait(24h * 2)
    expect sam.send(Server.boats.boat(day("2027-03-01"))).lines.is_empty()

    sam.send(Server.people.set_disabled(ann_id, false))
    (ann_again, tab) = (signed_in("ann"), sam.open_tab("/boats?day=2027-03-01"))
    expect table_row(tab, 1, within: ".loading-list")
      == "North | ann | Dunga | 26 sacks of 4 mm | Late | Mark missed Mark loaded"
    expect on_hand_shown(ann_again, id) == ["470.0 kg of 4 mm"]
    expect sacks_of(ann_again, id, 2) == [26, 25]

    tab.click("Mark missed: ann's North")
    expect on_hand_shown(ann_again, id) == ["Nothing"] and sacks_of(ann_again, id, 2) == [0, 26]
  })
}

test "a new size in the table leaves both sizes of an unmarked boat that has gone" {
  play(() => {
    Farm { ann, sam, id } = Farm(order_for("Reef", "2026-09-17", fish: 20_000))
    as_it_went: List<Text> = ["4.0: 270000 - 0 -> 11", "4.5: 416000 - 0 -> 17"]
    expect summary(line_of(sam, id, "2027-03-01").delivery) == as_it_went
    wait(24h)
    change_table(sam, typed => { typed.stages[8].pellet = 6.0 })
    wait(24h * 2)
    expect summary(line_of(sam, id, "2027-03-01").delivery) == as_it_went
    expect ann.open_tab("/").texts(css(".cage dd"))[1] == "104.0 kg of 4.5 mm"
    expect on_hand_shown(ann, id) == ["5.0 kg of 4 mm", "425.0 kg of 4.5 mm"]
    expect ann.send(Server.cages.one(id)).shortages.is_empty()
    expect summary(line_of(sam, id, "2027-03-08").delivery) == ["6.0: 728000 - 0 -> 30"]
  })
}
