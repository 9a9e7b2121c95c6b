// What a boat should carry, for the claims on the loading list, the totals and a farmer's own
// weeks. Each of those is proved to follow this file, which is never built, so they agree with each
// other.
import ../share/delivery { Delivery }
import ../share/feed_table { Pellet }
import ../share/totals { Total }
import ../share/weeks { Week }
import ./state { State }

// This week of the cage's plan, which is the one that its farmer is shown.
pub spec fn planned_for(db: State, id: Str, this_week: Week, week: Int) -> Delivery? {
  cage = try db.cage(id)
  if not (cage.first_week <= week <= cage.last_week) { return none }
  cage.plan(db.feed, this_week).get(week - cage.first_week)
}

// A hold keeps back the sacks that aren't loaded yet.
pub spec fn due(db: State, id: Str, this_week: Week, week: Int) -> Delivery? {
  delivery = try planned_for(db, id, this_week, week)
  if delivery.status is :planned and db.is_on_hold(id) { none } else { delivery }
}

// The figures that a Total has for a pellet size.
pub type Figure = sacks(Pellet) | loaded(Pellet) | kg(Pellet)

pub spec fn figure_of(delivery: Delivery, figure: Figure) -> Int {
  match figure {
    :sacks(pellet) => totals.sacks_of(delivery, pellet)
    :loaded(pellet) => totals.loaded_of(delivery, pellet)
    :kg(pellet) => totals.kg_of(delivery, pellet)
  }
}

pub spec fn figure_in(sacks: [Total], figure: Figure) -> Int {
  sacks.sum(total => figure_on(total, figure))
}

spec fn figure_on(total: Total, figure: Figure) -> Int {
  match figure {
    :sacks(pellet) => if total.pellet == pellet { total.sacks } else { 0 }
    :loaded(pellet) => if total.pellet == pellet { total.loaded } else { 0 }
    :kg(pellet) => if total.pellet == pellet { total.kg } else { 0 }
  }
}

pub spec fn share_of(db: State, id: Str, this_week: Week, week: Int, figure: Figure) -> Int {
  if due(db, id, this_week, week) is some(delivery) { figure_of(delivery, figure) } else { 0 }
}

// The sum over every cage that's saved.
pub spec fn total_due(db: State, this_week: Week, week: Int, figure: Figure) -> Int {
  saved_ids(db).sum(id => share_of(db, id, this_week, week, figure))
}

spec fn saved_ids(db: State) -> List<Text> { db.cages.entries().map(entry => entry.0) }

// These deliveries come to all that's due on the boat, for each pellet size.
pub spec fn is_whole_cargo(deliveries: [Delivery], db: State, this_week: Week, week: Int) -> Bool {
  every figure: Figure {
    deliveries.sum(it => figure_of(it, figure)) == total_due(db, this_week, week, figure)
  }
}

// Each size that's due on the boat is listed once, with its figures.
pub spec fn are_totals_due(sacks: [Total], db: State, this_week: Week, week: Int) -> Bool {
  (every i in 1..sacks.size { sacks[i - 1].pellet < sacks[i].pellet })
    and (every pellet: Pellet {
      total_due(db, this_week, week, :sacks(pellet)) == 0
        or any total in sacks { total.pellet == pellet }
    })
    and every total in sacks {
      total.sacks == total_due(db, this_week, week, :sacks(total.pellet))
        and total.loaded == total_due(db, this_week, week, :loaded(total.pellet))
        and total.kg == total_due(db, this_week, week, :kg(total.pellet))
    }
}

// ## Lemmas

pub proof fn whole_cargo_gives_totals(
  deliveries: [Delivery],
  db: State,
  this_week: Week,
  week: Int,
) {
  require is_whole_cargo(deliveries, db, this_week, week)
  require totals.by_pellet(deliveries) returns _
  claim are_totals_due(totals.by_pellet(deliveries), db, this_week, week)
}

pub proof fn totals_have_the_figure(deliveries: [Delivery], figure: Figure) {
  require totals.by_pellet(deliveries) returns _
  claim figure_in(totals.by_pellet(deliveries), figure)
    == deliveries.sum(it => figure_of(it, figure))

  spec sacks = totals.by_pellet(deliveries)
  spec pellet = match figure {
    :sacks(size) | :loaded(size) | :kg(size) => size
  }

  if sacks.find_where(it => it.pellet == pellet) is some(at) {
    sum_without(sacks, at, it => figure_on(it, figure))
  } else {
    prove every it in deliveries { figure_of(it, figure) == 0 }
  }
}

// A sum over some of the cages is the sum over all of them, if the others add nothing.
pub proof fn others_add_nothing(
  ids: [Text],
  db: State,
  this_week: Week,
  week: Int,
  figure: Figure,
) {
  require ids.all_distinct(id => id)
  require every id: Text {
    ids.has(id) or share_of(db, id, this_week, week, figure) == 0
  }

  claim ids.sum(id => share_of(db, id, this_week, week, figure))
    == total_due(db, this_week, week, figure)

  same_sum(ids, saved_ids(db), id => share_of(db, id, this_week, week, figure))
}

// Two lists with no repeats have the same sum, if whatever is in just one of them counts for
// nothing.
proof fn same_sum(a: [Text], b: [Text], amount: fn(Text) -> Int) {
  require a.all_distinct(id => id) and b.all_distinct(id => id)
  require every id in a { b.has(id) or amount(id) == 0 }
  require every id in b { a.has(id) or amount(id) == 0 }
  claim a.sum(amount) == b.sum(amount)

  last = a.last() else return
  if b.find(last) is some(at) {
    sum_without(b, at, amount)
    same_sum(a[..a.size - 1], b.without(at), amount)
  } else {
    same_sum(a[..a.size - 1], b, amount)
  }
}
