import tasks
import test_tabs { css }
import server/scenarios { TestClient, anonymous, kill, start, wait }
import ./boats
import ./cages
import ./counts
import ./main { play }
import ./testing/farm { Farm, change_table, correct_to, end_with, line_of, load, sacks_of, seen_on }
import ./testing/samples { day, like_north, north, nursery, order_for, summary }
import ./testing/users { joined, signed_in }

with scenarios

fn first_and_last_boat(farmer: TestClient, order: Order) -> Text {
  plan = farmer.send(Server.cages.one(farmer.send(Server.orders.place(order)))).plan
  "{weeks.boat_day(plan[0].week)} to {weeks.boat_day(plan[plan.size - 1].week)}"
}

test "an order runs from the first boat that it can make to the end of the feed table" {
  play(() => {
    ann = joined("ann")
    expect first_and_last_boat(ann, order_for("A")) == "2027-03-01 to 2027-09-06"
    expect first_and_last_boat(ann, order_for("B", "2027-03-21")) == "2027-03-15 to 2027-09-27"

    // It's now just after midnight on the lake, and still Monday in UTC.
    wait(12h)
    expect first_and_last_boat(ann, order_for("C")) == "2027-03-08 to 2027-09-06"
  })
}

test "fish that were stocked long ago are fed for their age, with no leftovers" {
  play(() => {
    Farm { ann, id, .. } = Farm(order_for("North", "2027-01-04"))

    // In weeks 9 to 12 they eat 77 kg a week.
    expect sacks_of(ann, id, 4) == [4, 3, 3, 3]
  })
}

test "a stocking date that's far off either way is refused" {
  play(() => {
    date = each("0000-01-01", "2026-08-17", "2027-08-31", "9999-12-31")
    ann = joined("ann")
    expect ann.send(Server.orders.place(order_for("North", date))) fails e and e.kind is :invalid
    expect first_and_last_boat(ann, order_for("A", "2026-08-18")) == "2027-03-01 to 2027-03-01"
    expect first_and_last_boat(ann, order_for("B", "2027-08-30")) == "2027-08-30 to 2028-03-06"
  })
}

test "of several orders for one cage that arrive at once, one is taken" {
  play(() => {
    ann = joined("ann")
    names = ["North", "north ", "NORTH"]
    replies = tasks.map_index(3, i => ann.post_call(Server.orders.place(order_for(names[i]))))
    expect replies.count(reply => reply.contains("You already have an order")) == 2
    expect ann.send(Server.cages.mine()).size == 1
  })
}

test "a cage isn't ordered for again under a name that only differs in what can't be seen" {
  play(() => {
    ann = joined("ann")
    _ = ann.send(Server.orders.place(order_for("North 1")))
    for name in ["North  1", "North\u{a0}1", "North 1\u{200b}"] {
      expect ann.send(Server.orders.place(order_for(name))) fails e
        and e.message.contains("already have an order for North 1")
    }

    _ = ann.send(Server.orders.place(order_for("North 11")))
    _ = joined("bo").send(Server.orders.place(order_for("North 1")))
  })
}

test "a farmer can have 200 orders running" {
  play(() => {
    ann = joined("ann")
    for number in 1..=200 {
      _ = ann.send(Server.orders.place(order_for("Cage {number}")))
    }

    expect ann.send(Server.orders.place(order_for("One more"))) fails e
      and e.message.contains("200 orders")
  })
}

test "a cage lasts through a restart, and only its farmer and the depot can see it" {
  play(() => {
    (ann, bo) = (joined("ann"), joined("bo"))
    id = ann.send(Server.orders.place(order_for("North")))
    kill()
    start([])
    expect sacks_of(ann, id, 6) == [1, 0, 1, 1, 2, 1]
    expect not signed_in("admin").send(Server.cages.one(id)).may_change
    expect bo.send(Server.cages.mine()).is_empty()
    expect bo.send(Server.cages.one(id)) fails e and e.kind is :not_found
    expect anonymous().send(Server.cages.one(id)) fails e and e.kind is :signed_out
  })
}

test "once sacks are loaded, an order can be renamed or ended, but not redone or canceled" {
  play(() => {
    Farm { ann, sam, id } = Farm(nursery())
    load(sam, id, "2027-03-01")
    wait(24h)
    load(sam, id, "2027-03-08")
    as_placed = nursery()
    expect ann.send(Server.orders.cancel(id, Seen.of(as_placed))) fails e
      and e.message.contains("choose its last boat")
    expect correct_to(
      ann,
      id,
      each(order_for("Nursery"), order_for("Nursery", "2027-03-02", fish: 20_000)),
    ) fails e and e.message.contains("can't be changed")
    expect end_with(ann, id, "2027-03-01") fails e and e.message.contains("2027-03-08")
    correct_to(ann, id, Order { ..as_placed, name: "Reef" })
    end_with(ann, id, "2027-03-08")
    expect ann.send(Server.cages.one(id)).plan.map(it => it.sacks()) == [2, 2]
  })
}

test "a late harvest stays on the table's last row, and can't run into the next order" {
  play(() => {
    Farm { ann, id, .. } = Farm(order_for("North", "2026-08-18"))
    next = ann.send(Server.orders.place(order_for("North", "2027-03-22")))
    expect end_with(ann, id, "2027-03-22") fails e and e.message.contains("already have an order")
    expect correct_to(ann, next, order_for("North")) fails e
      and e.message.contains("already have an order")
    expect end_with(ann, next, "2028-05-15") fails e and e.message.contains("60 weeks")
    end_with(ann, id, "2027-03-15")

    // They eat 182 kg a week.
    expect sacks_of(ann, id, 3) == [8, 7, 7]
    wait(24h * 21)
    expect end_with(ann, id, "2027-03-08") fails e and e.message.contains("has finished")
  })
}

test "correcting the first count keeps the last boat that the farmer chose" {
  play(() => {
    Farm { ann, id, .. } = Farm(nursery())
    end_with(ann, id, "2027-04-05")
    correct_to(ann, id, order_for("Nursery", fish: 19_000))
    expect ann.send(Server.cages.one(id)).plan.size == 6

    // So it doesn't run into the cage's next order.
    _ = ann.send(Server.orders.place(order_for("Nursery", "2027-04-19")))
    correct_to(ann, id, order_for("Nursery", fish: 18_000))
  })
}

test "once the last boat has gone, the first count isn't corrected, and a new date resets it" {
  play(() => {
    Farm { ann, id, .. } = Farm(nursery())
    end_with(ann, id, "2027-03-01")
    wait(24h)
    expect correct_to(ann, id, order_for("Nursery")) fails e
      and e.message.contains("last boat has gone")
    expect correct_to(ann, id, order_for("Nursery", "2027-03-08")) fails e
      and e.message.contains(mark_it_first)
    sam = signed_in("admin")
    sam.send(Server.boats.mark(seen_on(sam, id, "2027-03-01"), :missed))
    correct_to(ann, id, order_for("Nursery", "2027-03-08"))
    expect ann.send(Server.cages.one(id)).plan.size == 28
  })
}

test "a first count is corrected after the table is cut short, but no date gets past it" {
  play(() => {
    Farm { ann, id, .. } = Farm(Order { ..north(), fish: 2_000 })
    change_table(signed_in("admin"), typed => typed.stages.truncate(7))
    correct_to(ann, id, north())
    plan = ann.send(Server.cages.one(id)).plan
    expect summary(plan[0]) == ["4.0: 532000 - 0 -> 22"]
    expect weeks.boat_day(plan[plan.size - 1].week) == day("2027-04-12")

    expect ann.send(Server.orders.place(like_north("South"))) fails e
      and e.message.contains("outgrown")
    expect correct_to(ann, id, order_for("North", "2026-10-06")) fails e
      and e.message.contains("outgrown")
  })
}

test "a first count is corrected for a late harvest" {
  play(() => {
    Farm { ann, sam, id } = Farm(order_for("Old", "2026-08-18", fish: 2_000))
    end_with(ann, id, "2027-03-29")
    wait(24h)
    sam.send(Server.boats.mark(seen_on(sam, id, "2027-03-01"), :missed))
    correct_to(ann, id, order_for("Old", "2026-08-18", fish: 20_000))
    expect summary(line_of(sam, id, "2027-03-08").delivery) == ["4.5: 728000 - 0 -> 30"]
  })
}

const mark_it_first = "the depot has to mark that boat first"

test "an order isn't canceled or started afresh until the boat that has gone is marked" {
  play(() => {
    order = north()
    Farm { ann, sam, id } = Farm(order)
    wait(24h)
    expect ann.send(Server.orders.cancel(id, Seen.of(order))) fails e
      and e.message.contains(mark_it_first)
    expect correct_to(ann, id, Order { ..order, fish: 20_500 }) fails e
      and e.message.contains(mark_it_first)
    correct_to(ann, id, Order { ..order, beach: "Ogal" })
    expect line_of(sam, id, "2027-03-01").delivery.sacks() == 26

    sam.send(Server.boats.mark(seen_on(sam, id, "2027-03-01"), :missed))
    correct_to(ann, id, Order { ..order, fish: 20_500 })
  })
}

test "an order doesn't end before a boat that has gone unmarked" {
  play(() => {
    Farm { ann, sam, id } = Farm(north())
    load(sam, id, "2027-03-01")
    wait(24h * 8)
    expect end_with(ann, id, "2027-03-01") fails e and e.message.contains(mark_it_first)
    end_with(ann, id, "2027-03-08")
  })
}

test "a boat that has gone holds up no other change, and none once its week is over" {
  play(() => {
    Farm { ann, id, .. } = Farm(north())
    wait(24h * 6)
    correct_to(ann, id, like_north("Reef"))
    end_with(ann, id, "2027-05-03")
    ann.send(Server.counts.report_loss(id, 100))
    ann.send(Server.counts.recount(id, Seen.of(19_900), 19_950))
    wait(24h)
    ann.send(Server.orders.cancel(id, Seen.of(like_north("Reef"))))
  })
}

test "an order can end before a boat that had no sacks for it" {
  play(() => {
    Farm { ann, sam, id } = Farm(order_for("North"))
    load(sam, id, "2027-03-01")
    wait(24h * 8)
    end_with(ann, id, "2027-03-01")
  })
}

test "an order that ends with last week's boat has finished, and its next starts with no leftovers"
    with test_tabs {
  play(() => {
    Farm { ann, sam, id } = Farm(north())
    load(sam, id, "2027-03-01")
    wait(24h * 7)
    end_with(ann, id, "2027-03-01")
    tab = ann.open_tab("/")
    expect tab.count(css(".cage")) == 0
    expect tab.texts(css(".finished li")) == ["North Stocked 5 Oct 2026 26 sacks"]
    expect end_with(ann, id, "2027-03-08") fails e
      and e.message == "This order has finished, so it can't be changed."

    first = copy ann.send(Server.cages.one(ann.send(Server.orders.place(north())))).plan[0]
    expect weeks.boat_day(first.week) == day("2027-03-08")
    expect summary(first) == ["4.0: 630000 - 0 -> 26"]
  })
}

test "staff can't load an order that was canceled or cut short after they saw it" {
  play(() => {
    Farm { ann, sam, id } = Farm(nursery())
    wait(24h * 7)
    marking = Server.boats.mark(seen_on(sam, id, "2027-03-08"), :loaded)
    end_with(ann, id, "2027-03-01")
    expect sam.send(marking) fails e and e.message.contains("no longer has that boat")
    ann.send(Server.orders.cancel(id, Seen.of(nursery())))
    expect sam.send(marking) fails e and e.message.contains("may have been canceled")
  })
}

test "nobody but its farmer changes or cancels an order" {
  play(() => {
    id = joined("ann").send(Server.orders.place(order_for("North")))
    (order, week) = (order_for("North"), weeks.week_of(day("2027-09-06")))
    for (other, status) in [(joined("bo"), 404), (signed_in("admin"), 403)] {
      replies = [
        other.post_call(Server.orders.to_change(id)),
        other.post_call(Server.orders.correct(id, Edit.of(order, order_for("Mine")))),
        other.post_call(Server.orders.set_last_boat(id, Edit.of(week, week - 1))),
        other.post_call(Server.orders.cancel(id, Seen.of(order))),
      ]
      expect replies.all(reply => reply.status() == status)
    }
  })
}

// ## Through the page

test "a farmer sees what an order comes to before placing it" with test_tabs {
  play(() => {
    tab = joined("ann").open_tab("/")
    tab.click("Order feed for a cage")
    expect tab.value("Stocking date") == "2027-03-01"
    tab.type("Cage name", "North")
    tab.type("Fish in the cage", "5000")

    // They eat 63, 175, 728, 1,162 and 728 kg of the five sizes.
    expect tab.texts(css(".preview hgroup > *")) == [
      "117 sacks over 28 weeks",
      "The first boat goes on Monday 1 March, and the last on Monday 6 September.",
    ]
    expect tab.texts(css(".preview .sack-list > span")) == [
      "3 sacks of 1 mm", "7 sacks of 2 mm", "30 sacks of 3 mm", "47 sacks of 4 mm",
      "30 sacks of 4.5 mm",
    ]
    tab.click("Place the order")
    expect tab.address().starts_with("/cages/") and tab.is_visible("117 sacks")
  })
}

test "mistakes in an order are explained, and what was typed stays" with test_tabs {
  play(() => {
    tab = joined("ann").open_tab("/order")
    tab.type("Cage name", "North")
    tab.type("Fish in the cage", "0")
    tab.click("Place the order")
    expect tab.is_visible("Enter a whole number of fish, from 1 to 1,000,000.")
    tab.type("Fish in the cage", "5000")
    tab.type("Stocking date", "2026-03-01")
    expect tab.has_text(css(".preview"), "outgrown the feed table")
    tab.click("Place the order")
    expect tab.has_text(css("form"), "outgrown the feed table")
      and tab.value("Cage name") == "North"
  })
}

test "a farmer is warned of the days that no boat can cover" with test_tabs {
  play(() => {
    ann = joined("ann")
    wait(24h)
    tab = ann.open_tab("/order")
    tab.type("Fish in the cage", "5000")
    expect tab.is_visible(
      "This week's boat has gone, so you'll need feed of your own until Monday 8 March."
    )
    tab.type("Stocking date", "2027-03-08")
    expect tab.count(css(".preview .alert")) == 0
  })
}

test "an order is placed once, whatever the network does" with test_tabs {
  play(() => {
    ann = joined("ann")
    tab = ann.open_tab("/order")
    tab.type("Cage name", "North")
    tab.type("Fish in the cage", "5000")
    tab.set_network(each(:lost_request(1), :lost_reply(1), :repeat(5s)))
    tab.click("Place the order")
    wait(45s)
    expect ann.send(Server.cages.mine()).size == 1 and tab.address().starts_with("/cages/")
  })
}

test "a farmer corrects an order, moves its last boat, and cancels it" with test_tabs {
  play(() => {
    ann = joined("ann")
    tab = ann.open_tab("/cages/{ann.send(Server.orders.place(nursery()))}")
    tab.click("Change the order")
    tab.type("Fish in the cage", "5000")
    tab.click("Save the details")
    expect tab.is_visible("117 sacks")

    tab.click("Change the order")
    tab.type("Last boat", "5 April 2027")
    tab.click("Save the last boat")
    expect tab.is_visible("6 sacks") and tab.is_visible("Last boat 5 Apr 2027")

    tab.click("Change the order")
    tab.click("Cancel the order")
    tab.click("Yes, cancel it")
    expect tab.address() == "/" and tab.count(css(".cage")) == 0
  })
}

test "the page offers no new date, count or canceling once sacks are loaded" with test_tabs {
  play(() => {
    Farm { ann, sam, id } = Farm(nursery())
    load(sam, id, "2027-03-01")
    tab = ann.open_tab("/cages/{id}/change")
    expect tab.is_disabled("Stocking date") and not tab.is_visible("Cancel the order")
    tab.type("Beach", " Dunga ")
    tab.click("Save the details")
    expect tab.is_visible("Dunga · Stocking date 1 Mar 2027")
  })
}

test "the page says that a boat that has gone has to be marked first" with test_tabs {
  play(() => {
    Farm { ann, id, .. } = Farm(nursery())
    wait(24h)
    tab = ann.open_tab("/cages/{id}/change")
    expect tab.has_text(css(".alert"), "stays on your order until the depot marks it")
    expect tab.is_visible("You can cancel if the depot marks this week's boat as missed.")
    tab.click("Cancel the order")
    tab.click("Yes, cancel it")
    expect tab.screen().contains(mark_it_first) and ann.send(Server.cages.mine()).size == 1
  })
}
