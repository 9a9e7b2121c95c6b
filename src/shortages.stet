// Which weeks a farmer is warned will run short, and by how much.
import ../share/delivery { Delivery, Status }
import ../share/feed_table { FeedTable, Pellet }
import ../share/weeks { Week }
import ./cage { Cage }
import ./leftovers { Ledger }

// How much more of a size is fed in a week than the farmer has, from its latest stocktake that
// week.
pub data Shortage { week: Week, pellet: Pellet, mg: Size }

// What this week and later ones will be short of.
pub fn to_warn_of(
  cage: Cage,
  plan: [Delivery],
  feed: FeedTable,
  this_week: Week,
) -> List<Shortage> {
  ledger = cage.ledger()
  var found = List<Shortage>()

  // Before the first boat, the fish are fed from whatever a stocktake has found.
  if this_week < cage.first_week {
    found = short_after([], ledger, feed, ledger.pellets_stocked())
  }

  counted_week = cage.stocktakes.value.last().map(it => weeks.week_of(it.on))
  for at, delivery in plan {
    if delivery.week < this_week { continue }
    is_counted = delivery.week == this_week and counted_week == this_week
    is_saved_as_gone = delivery.week == this_week and cage.gone?.week == this_week
    if is_warned_of(delivery.status, is_counted, is_saved_as_gone) {
      found.append(short_after(plan[..at + 1], ledger, feed, leftovers.pellets_in([delivery])))
    }
  }

  found
}

// A week can only run short once its sacks no longer follow the plan. An unmarked boat is saved as
// gone before anything changes what its week needs. A missed one has a notice of its own.
table is_warned_of(status: Status, is_counted: Bool, is_saved_as_gone: Bool) -> Bool {
  _                     | true | _    => true
  :loaded(_) or :passed | _    | _    => true
  :planned              | _    | true => true
  _                     | _    | _    => false
}

// What runs short of these sizes in the week of the last boat that's `delivered`, or else in the
// one before the first boat.
fn short_after(
  delivered: [Delivery],
  ledger: Ledger,
  feed: FeedTable,
  pellets: [Pellet],
) -> List<Shortage> {
  week = ledger.first_week + delivered.size - 1
  end_age = weeks.age_on_boat_day(ledger.shoal.stocked_on, week + 1)
  pellets.filter_map(pellet => {
    mg = -leftovers.balance_mg(delivered, ledger, feed, pellet, end_age)
    if mg > 0 { Shortage { week, pellet, mg } } else { none }
  })
}
