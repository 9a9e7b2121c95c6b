// What the depot sees across all the farmers' cages.
import fields
import time { Date }
import server/backend { Now, Staff }
import ../share/delivery { Delivery }
import ../share/totals { Total }
import ../share/weeks { Week }
import ./access { Found }
import ./account
import ./state { State }

pub data WeekTotal { key week: Week, cages: Int, sacks: List<Total> }
pub data Forecast { next_boat: Week, boats: List<WeekTotal> }

const weeks_ahead = 12

// Each boat's sacks by pellet size, from this week's on. `cages` counts those that get any.
export query forecast(staff: Staff, db: State, now: Now) -> Forecast {
  today = weeks.today(now)
  this_week = weeks.week_of(today)
  var by_week = List.filled(weeks_ahead, List<Delivery>())
  for found in access.cages_fed_from(db, staff, this_week) {
    for delivery in found.cage.plan(db.feed, this_week) {
      if access.is_held_back(db, found, delivery) { continue }
      ahead = delivery.week - this_week
      if 0 <= ahead < weeks_ahead and delivery.sacks() > 0 { by_week[ahead].push(delivery) }
    }
  }

  boats = List.filled_by(weeks_ahead, ahead => WeekTotal {
    week: this_week + ahead,
    cages: by_week[ahead].size,
    sacks: totals.by_pellet(by_week[ahead]),
  })

  Forecast { next_boat: weeks.next_boat(today), boats }
}

pub type Progress = not_stocked | growing | on_hold | finished

pub data ListedCage {
  id: Text,
  name: Text,
  farmer: Text,
  beach: Text,
  stocked_on: Date,
  fish: Int,
  last_boat: Date,
  progress: Progress,
}

pub ListedCage is fields.Fields

// Leaves out the orders that finished over a year ago.
export query all_cages(staff: Staff, db: State, now: Now) -> List<ListedCage> {
  today = weeks.today(now)
  access.cages_fed_from(db, staff, weeks.week_of(today) - 52).map(found => listed(db, found, today))
}

fn listed(db: State, found: Found, today: Date) -> ListedCage {
  cage = found.cage
  progress: Progress = if cage.is_over(today) {
    :finished
  } else if db.on_hold.has(found.farmer_id) {
    :on_hold
  } else if today < cage.order.stocked_on {
    :not_stocked
  } else {
    :growing
  }

  ListedCage {
    id: found.id,
    name: cage.order.name,
    farmer: account.name_of(db, found.farmer_id),
    beach: cage.order.beach,
    stocked_on: cage.order.stocked_on,
    fish: cage.fish,
    last_boat: weeks.boat_day(cage.last_week),
    progress,
  }
}
