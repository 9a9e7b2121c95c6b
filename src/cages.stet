// Cages, as the page shows them.
import time { Date }
import server/backend { Now, User }
import ../share/delivery { Delivery }
import ../share/order { Order }
import ../share/weeks
import ./access { Found }
import ./account
import ./state { State }

// `plan` has every week of the order, so it's never empty. `today` is the depot's.
pub data CageView {
  key id: Text,
  farmer: Text,
  order: Order,
  fish: Int,
  plan: List<Delivery>,
  today: Date,
  may_change: Bool,
}

export query one(user: User, db: State, now: Now, id: Text) -> CageView {
  shown(db, user, access.cage_to_read(db, user, id), weeks.today(now))
}

export query mine(user: User, db: State, now: Now) -> List<CageView> {
  access.own_cages(db, user).map(found => shown(db, user, found, weeks.today(now)))
}

fn shown(db: State, user: User, found: Found, today: Date) -> CageView {
  CageView {
    id: found.id,
    farmer: account.name_of(db, found.farmer_id),
    order: found.cage.order,
    fish: found.cage.fish,
    plan: found.cage.plan(db.feed, weeks.week_of(today)),
    today,
    may_change: access.may_change(user, found),
  }
}
