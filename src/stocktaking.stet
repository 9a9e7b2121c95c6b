// What a farmer should have on hand.
import time { Date }
import ../share/delivery { Delivery }
import ../share/feed_table { FeedTable, Pellet }
import ./cage { Cage }
import ./planner { Stock }

// What should be there this morning, before today's boat and feeding, smallest size first. It has
// every size that's in the feed table, in the cage's plan or on hand.
pub fn expected(cage: Cage, plan: [Delivery], feed: FeedTable, today: Date) -> List<Stock> {
  shoal = cage.shoal()
  gone = plan.first_items(cage.boats_gone(today))
  age = time.days_between(cage.order.stocked_on, today)
  pellets = feed.stages.map(it => it.pellet) + planner.pellets_in(plan)
  Set.of(pellets).into_list().sorted_by(it => it.units).map(pellet => {
    Stock { pellet, mg: max(0, planner.balance_mg(gone, shoal, feed, pellet, age)) }
  })
}
