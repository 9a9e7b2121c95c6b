// Brings the cages that an older release saved up to date. That happens when the server starts,
// since only then can it tell the weeks that are over, and the days that are gone, from those to
// come.
import time { Date }
import server/private_rows { Private }
import server/rules
import ../share/delivery { Delivery }
import ../share/feed_table { FeedTable, Pellet }
import ../share/weeks
import ./cage { Cage }
import ./shoal { Feeding, Shoal, Sizes }
import ./state { State, database }

// A change can only write so much, so this takes the cages in batches.
pub fn run() {
  ids = database.state().cages.all().keys()
  for batch in ids.chunks(200) {
    database.change(
      rules.no_caller(),
      (db, tx) => upgrade_cages(edit db, batch, weeks.today(tx.now)),
    )
  }
}

pub fn upgrade_cages(edit db: State, ids: [Text], today: Date) {
  claim identical(db, State { ..old db, cages: db.cages })
  claim has_only_upgraded(db, old db, today)

  for id in ids {
    invariant has_only_upgraded(db, old db, today)

    row = db.cages.get(id) else continue
    cage = state.inside(row)
    if cage.shed is none { db.put_cage(id, row.owner, upgraded(cage, db.feed, today)) }
  }
}

// The store lets such a change past its other rules.
pub inline fn is_all_that_changed(before: State, after: State, today: Date) -> Bool {
  State { names, feed, on_hold, cages } = after
  feed == before.feed
    and names.all_changes(before.names, (_, _, _) => false)
    and on_hold.all_changes(before.on_hold, (_, _, _) => false)
    and cages.all_changes(before.cages, (_, was, now) => is_upgraded(was, now, feed, today))
}

fn is_upgraded(was: Private<Cage>?, now: Private<Cage>?, feed: FeedTable, today: Date) -> Bool {
  (some(old_row), some(new_row)) = (was, now) else return false
  older = state.inside(old_row)
  older.shed is none
    and new_row.owner == old_row.owner
    and state.inside(new_row) == upgraded(older, feed, today)
}

fn upgraded(older: Cage, feed: FeedTable, today: Date) -> Cage {
  // The order, the count, the marks and the boats that have gone all stay as they were shown.
  claim result.settled == older.with_past_settled(feed, weeks.week_of(today)).settled
  claim identical(result, Cage {
    ..older,
    settled: result.settled,
    eaten: result.eaten,
    sizes: result.sizes,
    shed: result.shed,
    gone: older.as_it_went(feed, today),
  })

  claim result.shed is not none

  (this_week, stocked_on) = (weeks.week_of(today), older.order.stocked_on)
  cage = older.with_past_settled(feed, this_week)

  // The record begins with the days in `eaten`, since no count or table has come after those.
  recorded_from = cage.eaten.first().map(it => weeks.week_of_age(stocked_on, it.age)) else this_week
  shed = cage.shed_on_monday(feed, recorded_from)
  shown = cage.settled[shed.weeks..].flat_map(it => days_as_shown(it, cage.shoal(), feed))
  sizes = Sizes { from_age: shown.first()?.age else 0, pellets: shown.map(it => it.pellet) }
  eaten = if cage.eaten.is_empty() {
    shown.filter(it => it.age < time.days_between(stocked_on, today))
  } else {
    cage.eaten
  }

  gone = older.as_it_went(feed, today)
  Cage { ..cage, eaten, sizes, shed, gone }.with_snapshot(feed, today)
}

// Shares each of a week's rations among its days, in the feed table's proportions.
fn days_as_shown(delivery: Delivery, shoal: Shoal, feed: FeedTable) -> List<Feeding> {
  days = sizes_as_shown(delivery, shoal, feed)
  days.map(((age, pellet)) => {
    ration_mg = delivery.portions.filter(it => it.pellet == pellet).sum(it => it.ration_mg)
    shares = days.filter(it => it.1 == pellet).sum(it => feed.stage_at(it.0).grams.units)
    Feeding { age, pellet, mg: ration_mg * feed.stage_at(age).grams.units / shares }
  })
}

// The fish's age on each day of the week, and the size that they were sent for it.
fn sizes_as_shown(delivery: Delivery, shoal: Shoal, feed: FeedTable) -> List<(Int, Pellet)> {
  last_age = weeks.age_on_boat_day(shoal.stocked_on, delivery.week) + 6
  first_age = max(0, last_age - 6)
  ages = List.filled_by(last_age + 1 - first_age, day => first_age + day)
  by_table = ages.map(age => (age, shoal.feeding(feed, age).pellet))
  shown = delivery.portions.map(it => it.pellet)
  if Set.of(by_table.map(it => it.1)).into_list() == shown { return by_table }

  // The table has changed since. By any table, fish only move up as they begin a week of their age.
  ages.map(age => (age, if age / 7 < last_age / 7 { shown[0] } else { shown[shown.size - 1] }))
}

// ## What the claims mean

spec fn has_only_upgraded(db: State, before: State, today: Date) -> Bool {
  every id: Text {
    identical(before.cages.row(id), db.cages.row(id))
      or (before.cage(id) is some(older)
        and db.cage(id) is some(cage)
        and older.shed is none
        and db.cages.row(id)?.owner == before.cages.row(id)?.owner
        and upgraded(older, db.feed, today) returns _
        and identical(cage, upgraded(older, db.feed, today)))
  }
}
