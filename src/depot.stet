// What the depot sees across all the farmers' cages.
import fields
import format { Flat }
import time { Date }
import server/backend { Now, Staff }
import ../share/delivery { Delivery }
import ../share/totals { Total }
import ../share/weeks { Week }
import ./access { Found }
import ./account
import ./beaches { ListedBeach }
import ./cargo
import ./state { State }

pub data WeekTotal { key week: Week, cages: Int, sacks: List<Total> }
pub data Forecast { next_boat: Week, boats: List<WeekTotal> }

const weeks_ahead = 12

// Each boat's sacks by pellet size, from this week's on. `cages` counts those that get any.
export query forecast(staff: Staff, db: State, now: Now) -> Forecast {
  spec first_week = weeks.week_of(weeks.today(now))
  claim succeeds and result.boats.size == 12
  claim succeeds and every ahead, boat in result.boats {
    boat.week == first_week + ahead and cargo.are_totals_due(boat.sacks, db, first_week, boat.week)
  }

  today = weeks.today(now)
  this_week = weeks.week_of(today)
  cages = access.cages_fed_from(db, staff, this_week)
  var by_week = List.filled(weeks_ahead, List<Delivery>())
  for done, found in cages {
    invariant by_week.size == weeks_ahead
    invariant every ahead in 0..weeks_ahead {
      is_cargo_of(by_week[ahead], cages[..done], db, this_week, this_week + ahead)
    }

    add_sacks(edit by_week, db, found, this_week)
  }

  prove every ahead in 0..weeks_ahead {
    cargo.is_whole_cargo(by_week[ahead], db, this_week, this_week + ahead)
  } by {
    running_cages_have_it_all(by_week[ahead], cages, db, this_week, this_week + ahead)
  }

  boats = List.filled_by(weeks_ahead, ahead => WeekTotal {
    week: this_week + ahead,
    cages: by_week[ahead].size,
    sacks: totals.by_pellet(by_week[ahead]),
  })

  prove every ahead in 0..weeks_ahead {
    cargo.are_totals_due(boats[ahead].sacks, db, this_week, this_week + ahead)
  } by {
    cargo.whole_cargo_gives_totals(by_week[ahead], db, this_week, this_week + ahead)
  }

  Forecast { next_boat: weeks.next_boat(today), boats }
}

// Puts each of the cage's coming weeks that gets sacks with the others for its boat.
fn add_sacks(edit by_week: List<List<Delivery>>, db: State, found: Found, this_week: Week) {
  proved require access.is_saved(db, found)
  claim by_week.size == old by_week.size
  claim every ahead in 0..by_week.size {
    by_week[ahead] == (old by_week)[ahead] + with_sacks(db, found.id, this_week, this_week + ahead)
  }

  plan = found.cage.plan(db.feed, this_week)
  for ahead in 0..by_week.size {
    invariant by_week.size == old by_week.size
    invariant every i in 0..ahead {
      by_week[i] == (old by_week)[i] + with_sacks(db, found.id, this_week, this_week + i)
    }

    invariant every i in ahead..by_week.size { by_week[i] == (old by_week)[i] }

    at = found.cage.place_of(this_week + ahead) else continue
    if access.is_held_back(db, found, plan[at]) { continue }
    if plan[at].sacks() > 0 { by_week[ahead].push(plan[at]) }
  }
}

pub type Progress = not_stocked | growing | on_hold | finished

pub data ListedCage {
  id: Text,
  name: Text,
  farmer: Text,
  beach: Flat<ListedBeach>,
  stocked_on: Date,
  fish: Int,
  last_boat: Date,
  progress: Progress,
}

pub ListedCage is fields.Fields

// Leaves out the orders that finished over a year ago.
export query all_cages(staff: Staff, db: State, now: Now) -> List<ListedCage> {
  today = weeks.today(now)
  cages = access.cages_fed_from(db, staff, weeks.week_of(today) - 52)
  as_listed = beaches.as_listed(cages.map(found => found.cage.order.beach))
  List.filled_by(cages.size, at => listed(db, cages[at], as_listed[at], today))
}

fn listed(db: State, found: Found, beach: ListedBeach, today: Date) -> ListedCage {
  cage = found.cage
  progress: Progress = if cage.is_over(today) {
    :finished
  } else if db.on_hold.has(found.farmer_id) {
    :on_hold
  } else if today < cage.order.stocked_on {
    :not_stocked
  } else {
    :growing
  }

  ListedCage {
    id: found.id,
    name: cage.order.name,
    farmer: account.name_of(db, found.farmer_id),
    beach: Flat(beach),
    stocked_on: cage.order.stocked_on,
    fish: cage.fish,
    last_boat: weeks.boat_day(cage.last_week),
    progress,
  }
}

// ## For the proof of `forecast`

// The cage's delivery on that boat, if it's due any sacks.
spec fn with_sacks(db: State, id: Str, this_week: Week, week: Int) -> [Delivery] {
  delivery = cargo.due(db, id, this_week, week) else return []
  if delivery.portions.sum(it => it.sacks) > 0 { [delivery] } else { [] }
}

spec fn is_cargo_of(
  deliveries: [Delivery],
  cages: [Found],
  db: State,
  this_week: Week,
  week: Int,
) -> Bool {
  deliveries == cages.flat_map(found => with_sacks(db, found.id, this_week, week))
}

proof fn running_cages_have_it_all(
  deliveries: [Delivery],
  cages: [Found],
  db: State,
  this_week: Week,
  week: Int,
) {
  require is_cargo_of(deliveries, cages, db, this_week, week) and access.has_no_repeats(cages)
  require every id: Text {
    if db.cage(id) is some(cage) and cage.last_week >= week {
      any found in cages { found.id == id }
    }
  }

  claim cargo.is_whole_cargo(deliveries, db, this_week, week)

  prove every figure: cargo.Figure {
    deliveries.sum(it => cargo.figure_of(it, figure))
      == cargo.total_due(db, this_week, week, figure)
  } by {
    shares_add_up(cages, db, this_week, week, figure)
    cargo.others_add_nothing(cages.map(found => found.id), db, this_week, week, figure)
  }
}

proof fn shares_add_up(
  cages: [Found],
  db: State,
  this_week: Week,
  week: Int,
  figure: cargo.Figure,
) {
  claim cages
      .flat_map(found => with_sacks(db, found.id, this_week, week))
      .sum(it => cargo.figure_of(it, figure))
    == cages.map(found => found.id).sum(id => cargo.share_of(db, id, this_week, week, figure))

  last = cages.last() else return
  spec earlier = cages[..cages.size - 1]
  shares_add_up(earlier, db, this_week, week, figure)
  prove cages == earlier + [last]
  prove with_sacks(db, last.id, this_week, week).sum(it => cargo.figure_of(it, figure))
    == cargo.share_of(db, last.id, this_week, week, figure)
}
