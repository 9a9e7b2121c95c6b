// A scene starts on Monday, 1 March 2027, at noon on the lake.
import tasks
import server/scenarios { TestClient, anonymous, kill, start, wait }
import ./account { joined, signed_in }
import ./main { play }
import ./planner { day }
import ./cages

with scenarios

pub fn order_for(
  name: Str,
  stocked_on: Str = "2027-03-01",
  fish: Int = 5_000,
  beach: Str = "",
) -> Order {
  Order { name, beach, stocked_on: day(stocked_on), fish }
}

// The sacks in each of a cage's first weeks.
pub fn sacks_of(viewer: TestClient, id: Str, count: Int) -> List<Int> {
  viewer.send(Server.cages.one(id)).plan[..count].map(delivery => delivery.sacks())
}

fn first_and_last_boat(farmer: TestClient, order: Order) -> Text {
  plan = farmer.send(Server.cages.one(farmer.send(Server.orders.place(order)))).plan
  "{weeks.boat_day(plan[0].week)} to {weeks.boat_day(plan[plan.size - 1].week)}"
}

test "an order runs from the first boat that it can make to the end of the feed table" {
  play(() => {
    ann = joined("ann")
    expect first_and_last_boat(ann, order_for("A")) == "2027-03-01 to 2027-09-06"
    expect first_and_last_boat(ann, order_for("B", "2027-03-21")) == "2027-03-15 to 2027-09-27"

    // It's now just after midnight on the lake, and still Monday in UTC.
    wait(12h)
    expect first_and_last_boat(ann, order_for("C")) == "2027-03-08 to 2027-09-06"
  })
}

test "fish that were stocked long ago are fed for their age, with no leftovers" {
  play(() => {
    ann = joined("ann")
    id = ann.send(Server.orders.place(order_for("North", "2027-01-04")))

    // In weeks 9 to 12 they eat 77 kg a week.
    expect sacks_of(ann, id, 4) == [4, 3, 3, 3]
  })
}

test "a stocking date that's far off either way is refused" {
  play(() => {
    date = each("0000-01-01", "2026-08-17", "2027-08-31", "9999-12-31")
    ann = joined("ann")
    expect ann.send(Server.orders.place(order_for("North", date))) fails e and e.kind is :invalid
    expect first_and_last_boat(ann, order_for("A", "2026-08-18")) == "2027-03-01 to 2027-03-01"
    expect first_and_last_boat(ann, order_for("B", "2027-08-30")) == "2027-08-30 to 2028-03-06"
  })
}

test "of several orders for one cage that arrive at once, one is taken" {
  play(() => {
    ann = joined("ann")
    names = ["North", "north ", "NORTH"]
    replies = tasks.map_index(3, i => ann.post_call(Server.orders.place(order_for(names[i]))))
    expect replies.count(reply => reply.contains("You already have an order")) == 2
    expect ann.send(Server.cages.mine()).size == 1
  })
}

test "a farmer can have 200 orders running" {
  play(() => {
    ann = joined("ann")
    for number in 1..=200 {
      _ = ann.send(Server.orders.place(order_for("Cage {number}")))
    }

    expect ann.send(Server.orders.place(order_for("One more"))) fails e
      and e.message.contains("200 orders")
  })
}

test "a cage lasts through a restart, and only its farmer and the depot can see it" {
  play(() => {
    (ann, bo) = (joined("ann"), joined("bo"))
    id = ann.send(Server.orders.place(order_for("North")))
    kill()
    start([])
    expect sacks_of(ann, id, 6) == [1, 0, 1, 1, 2, 1]
    expect not signed_in("admin").send(Server.cages.one(id)).may_change
    expect bo.send(Server.cages.mine()).is_empty()
    expect bo.send(Server.cages.one(id)) fails e and e.kind is :not_found
    expect anonymous().send(Server.cages.one(id)) fails e and e.kind is :signed_out
  })
}
