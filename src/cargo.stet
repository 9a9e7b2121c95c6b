// What a boat should carry, for the claims on the loading list, the totals and a farmer's own
// weeks. Each of those is proved to follow this file, which is never built, so they agree with each
// other.
import ../share/delivery { Delivery }
import ../share/weeks { Week }
import ./state { State }

// This week of the cage's plan, which is the one that its farmer is shown.
pub spec fn planned_for(db: State, id: Str, this_week: Week, week: Int) -> Delivery? {
  cage = try db.cage(id)
  if not (cage.first_week <= week <= cage.last_week) { return none }
  cage.plan(db.feed, this_week).get(week - cage.first_week)
}

// A hold keeps back the sacks that aren't loaded yet.
pub spec fn due(db: State, id: Str, this_week: Week, week: Int) -> Delivery? {
  delivery = try planned_for(db, id, this_week, week)
  if delivery.status is :planned and db.is_on_hold(id) { none } else { delivery }
}
