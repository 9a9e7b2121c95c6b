// A scene starts on Monday, 1 March 2027, at noon on the lake.
import tasks
import test_tabs { css }
import server/scenarios { TestClient, anonymous, kill, start, wait }
import ./account { joined, signed_in }
import ./main { play }
import ./planner { day }
import ./cages

with scenarios

pub fn order_for(
  name: Str,
  stocked_on: Str = "2027-03-01",
  fish: Int = 5_000,
  beach: Str = "",
) -> Order {
  Order { name, beach, stocked_on: day(stocked_on), fish }
}

// The sacks in each of a cage's first weeks.
pub fn sacks_of(viewer: TestClient, id: Str, count: Int) -> List<Int> {
  viewer.send(Server.cages.one(id)).plan[..count].map(delivery => delivery.sacks())
}

fn first_and_last_boat(farmer: TestClient, order: Order) -> Text {
  plan = farmer.send(Server.cages.one(farmer.send(Server.orders.place(order)))).plan
  "{weeks.boat_day(plan[0].week)} to {weeks.boat_day(plan[plan.size - 1].week)}"
}

test "an order runs from the first boat that it can make to the end of the feed table" {
  play(() => {
    ann = joined("ann")
    expect first_and_last_boat(ann, order_for("A")) == "2027-03-01 to 2027-09-06"
    expect first_and_last_boat(ann, order_for("B", "2027-03-21")) == "2027-03-15 to 2027-09-27"

    // It's now just after midnight on the lake, and still Monday in UTC.
    wait(12h)
    expect first_and_last_boat(ann, order_for("C")) == "2027-03-08 to 2027-09-06"
  })
}

test "fish that were stocked long ago are fed for their age, with no leftovers" {
  play(() => {
    ann = joined("ann")
    id = ann.send(Server.orders.place(order_for("North", "2027-01-04")))

    // In weeks 9 to 12 they eat 77 kg a week.
    expect sacks_of(ann, id, 4) == [4, 3, 3, 3]
  })
}

test "a stocking date that's far off either way is refused" {
  play(() => {
    date = each("0000-01-01", "2026-08-17", "2027-08-31", "9999-12-31")
    ann = joined("ann")
    expect ann.send(Server.orders.place(order_for("North", date))) fails e and e.kind is :invalid
    expect first_and_last_boat(ann, order_for("A", "2026-08-18")) == "2027-03-01 to 2027-03-01"
    expect first_and_last_boat(ann, order_for("B", "2027-08-30")) == "2027-08-30 to 2028-03-06"
  })
}

test "of several orders for one cage that arrive at once, one is taken" {
  play(() => {
    ann = joined("ann")
    names = ["North", "north ", "NORTH"]
    replies = tasks.map_index(3, i => ann.post_call(Server.orders.place(order_for(names[i]))))
    expect replies.count(reply => reply.contains("You already have an order")) == 2
    expect ann.send(Server.cages.mine()).size == 1
  })
}

test "a farmer can have 200 orders running" {
  play(() => {
    ann = joined("ann")
    for number in 1..=200 {
      _ = ann.send(Server.orders.place(order_for("Cage {number}")))
    }

    expect ann.send(Server.orders.place(order_for("One more"))) fails e
      and e.message.contains("200 orders")
  })
}

test "a cage lasts through a restart, and only its farmer and the depot can see it" {
  play(() => {
    (ann, bo) = (joined("ann"), joined("bo"))
    id = ann.send(Server.orders.place(order_for("North")))
    kill()
    start([])
    expect sacks_of(ann, id, 6) == [1, 0, 1, 1, 2, 1]
    expect not signed_in("admin").send(Server.cages.one(id)).may_change
    expect bo.send(Server.cages.mine()).is_empty()
    expect bo.send(Server.cages.one(id)) fails e and e.kind is :not_found
    expect anonymous().send(Server.cages.one(id)) fails e and e.kind is :signed_out
  })
}

// ## Through the page

test "a farmer sees what an order comes to before placing it" with test_tabs {
  play(() => {
    tab = joined("ann").open_tab("/")
    tab.click("Order feed for a cage")
    expect tab.value("Stocking date") == "2027-03-01"
    tab.type("Cage name", "North")
    tab.type("Fish in the cage", "5000")

    // They eat 63, 175, 728, 1,162 and 728 kg of the five sizes.
    expect tab.texts(css(".preview p")) == [
      "117 sacks over 28 weeks",
      "The first boat goes on Monday 1 March, and the last on Monday 6 September.",
    ]
    expect tab.texts(css(".preview .sack-list > span"))
      == ["3 × 1 mm", "7 × 2 mm", "30 × 3 mm", "47 × 4 mm", "30 × 4.5 mm"]
    tab.click("Place the order")
    expect tab.address().starts_with("/cages/") and tab.is_visible("117 sacks")
  })
}

test "mistakes in an order are explained, and what was typed stays" with test_tabs {
  play(() => {
    tab = joined("ann").open_tab("/order")
    tab.type("Cage name", "North")
    tab.type("Fish in the cage", "0")
    tab.click("Place the order")
    expect tab.is_visible("Enter a whole number of fish, from 1 to 1,000,000.")
    tab.type("Fish in the cage", "5000")
    tab.type("Stocking date", "2026-03-01")
    expect tab.has_text(css(".preview"), "outgrown the feed table")
    tab.click("Place the order")
    expect tab.has_text(css("form"), "outgrown the feed table")
      and tab.value("Cage name") == "North"
  })
}

test "a farmer is warned of the days that no boat can cover" with test_tabs {
  play(() => {
    ann = joined("ann")
    wait(24h)
    tab = ann.open_tab("/order")
    tab.type("Fish in the cage", "5000")
    expect tab.is_visible(
      "This week's boat has gone, so you'll need feed of your own until Monday 8 March."
    )
    tab.type("Stocking date", "2027-03-08")
    expect tab.count(css(".preview .alert")) == 0
  })
}

test "an order is placed once, whatever the network does" with test_tabs {
  play(() => {
    ann = joined("ann")
    tab = ann.open_tab("/order")
    tab.type("Cage name", "North")
    tab.type("Fish in the cage", "5000")
    tab.set_network(each(:lost_request(1), :lost_reply(1), :repeat(5s)))
    tab.click("Place the order")
    wait(45s)
    expect ann.send(Server.cages.mine()).size == 1 and tab.address().starts_with("/cages/")
  })
}
