// Plain values for tests. A scene starts on Monday, 1 March 2027, at noon on the lake.
import time { Date }
import ../../share/delivery { Delivery }
import ../../share/feed_table
import ../../share/order { Order }
import ../cage { Cage }

pub fn day(text: Str) -> Date { Date.parse(text) else panic("not a date") }

pub fn order_for(
  name: Str,
  stocked_on: Str = "2027-03-01",
  fish: Int = 5_000,
  beach: Str = "",
) -> Order {
  Order { name, beach, stocked_on: day(stocked_on), fish }
}

// 20,000 grown fish. They eat 90 kg of 4 mm a day until 21 March, so the boat of 1 March has 26
// sacks for them. The last boat is on 12 April.
pub fn north() -> Order {
  order_for("North", "2026-10-05", fish: 20_000, beach: "Dunga")
}

pub fn like_north(name: Str) -> Order { Order { ..north(), name } }

// 20,000 new fingerlings. Their first weeks eat 42, 42, 84 and 84 kg of 1 mm, and so get 2, 2, 3
// and 4 sacks.
pub fn nursery() -> Order { order_for("Nursery", fish: 20_000) }

// It's ordered for on the day that it's stocked, and every week of it needs sacks.
pub fn cage_called(name: Str) -> Cage {
  order = order_for(name, fish: 50_000)
  Cage(order, feed_table.typical(), order.stocked_on) catch _ { panic("that's a good order") }
}

// Each portion, as "pellet: ration - leftovers -> sacks", in grams.
pub fn summary(delivery: Delivery) -> List<Text> {
  delivery.portions.map(it => {
    "{it.pellet}: {it.ration_mg / 1000} - {it.carried_mg / 1000} -> {it.sacks}"
  })
}
