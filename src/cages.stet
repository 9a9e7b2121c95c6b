// Cages, as the page shows them.
import time { Date }
import server/backend { Now, User }
import ../share/delivery { Delivery }
import ../share/feed_table { FeedTable, Pellet }
import ../share/order { Order }
import ../share/weeks
import ./access { Found }
import ./account
import ./cage { Cage, Report }
import ./leftovers { Stock }
import ./roles { Role }
import ./shortages { Shortage }
import ./state { State }
import ./stocktaking

// `plan` has every week of the order, so it's never empty. `today` is the depot's. While the order
// runs, `on_hand` has every size that can be counted, even if there should be none of it.
pub data CageView {
  key id: Text,
  farmer: Text,
  order: Order,
  fish: Int,
  plan: List<Delivery>,
  reports: List<Report>,
  today: Date,
  is_over: Bool,
  can_run_longer: Bool,
  is_on_hold: Bool,
  todays_meal: Meal?,
  on_hand: List<Stock>,
  shortages: List<Shortage>,
  may_change: Bool,
}

// What the whole cage is fed in one day.
pub data Meal { pellet: Pellet, mg: Int }

export query one(user: User, db: State, now: Now, id: Text) -> CageView {
  claim succeeds
    == (db.is_farmer_of(user.id, id)
      or (db.cage(id) is not none and user.role >= Role.staff.rank()))
  claim if succeeds {
    result.id == id and shows_its_cage(result, db, weeks.today(now))
  }

  shown(db, user, access.cage_to_read(db, user, id), weeks.today(now))
}

export query mine(user: User, db: State, now: Now) -> List<CageView> {
  // It has each of the user's own cages once, and nobody else's, even if the user is staff.
  claim succeeds and result.all_distinct(it => it.id)
  claim succeeds and every id: Text {
    db.is_farmer_of(user.id, id) == any it in result { it.id == id }
  }

  claim succeeds and every it in result { shows_its_cage(it, db, weeks.today(now)) }

  // So what privacy.stet proves of `one` is true of these too.
  claim succeeds and every it in result { it == one(user, db, now, it.id) }

  access.own_cages(db, user).map(found => shown(db, user, found, weeks.today(now)))
}

// Finished orders count too.
export query has_any(user: User, db: State) -> Bool { access.has_cages(db, user) }

fn shown(db: State, user: User, found: Found, today: Date) -> CageView {
  plan = found.cage.plan(db.feed, weeks.week_of(today))
  is_over = found.cage.is_over(today)
  CageView {
    id: found.id,
    farmer: account.name_of(db, found.farmer_id),
    order: found.cage.order,
    fish: found.cage.fish,
    plan,
    reports: found.cage.reports,
    today,
    is_over,
    can_run_longer: found.cage.last_week < found.cage.latest_end(),
    is_on_hold: db.on_hold.has(found.farmer_id),
    todays_meal: meal_on(today, found.cage, db.feed),
    on_hand: if is_over { [] } else { stocktaking.expected(found.cage, plan, db.feed, today) },
    shortages: shortages.to_warn_of(found.cage, plan, db.feed, weeks.week_of(today)),
    may_change: access.may_change(user, found),
  }
}

fn meal_on(day: Date, cage: Cage, feed: FeedTable) -> Meal? {
  age = time.days_between(cage.order.stocked_on, day)
  if age < 0 or cage.is_over(day) { return none }
  feeding = cage.shoal().feeding(feed, age)
  Meal { pellet: feeding.pellet, mg: feeding.mg }
}

// ## What the claims mean

spec fn shows_its_cage(sent: CageView, db: State, today: Date) -> Bool {
  cage = db.cage(sent.id) else return false
  sent.plan == cage.plan(db.feed, weeks.week_of(today))
    and (cage.is_over(today)
      or sent.on_hand == stocktaking.expected(cage, sent.plan, db.feed, today))
    and sent.order == cage.order
    and sent.fish == cage.fish
    and sent.reports == cage.reports
    and sent.is_on_hold == db.is_on_hold(sent.id)
}
