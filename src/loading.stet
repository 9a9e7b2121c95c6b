// Marking a cage's week loaded or missed, and undoing that.
import calls
import time { Date }
import ../share/delivery { Delivery, Mark }
import ../share/feed_table { FeedTable }
import ../share/weeks { Week }
import ./cage { Cage }

pub type Outcome = loaded | missed

// Returns why the week at this place in a plan can't be marked today, or none if it can.
pub fn mark_refusal(plan: [Delivery], at: Size, outcome: Outcome, today: Date) -> Text? {
  require at < plan.size

  delivery = plan[at]
  match delivery.status {
    :loaded(mark) => "{mark.by} has already marked those sacks loaded."
    :missed(mark) => "{mark.by} has already marked that boat as missed."
    :passed => "That week is closed."
    :planned if not delivery.needs_sacks() => "That cage no longer needs sacks that week."
    :planned if delivery.week > weeks.next_boat(today) => "It's too early to load that boat."
    :planned if outcome is :missed and delivery.week > weeks.week_of(today) =>
      "That boat hasn't gone yet."
    :planned if plan[..at].any(it => it.status is :planned and it.needs_sacks()) => "First mark this cage's previous boat as loaded or missed, since its leftovers depend on that."
    :planned => none
  }
}

pub fn mark(
  cage: Cage,
  feed: FeedTable,
  today: Date,
  week: Week,
  outcome: Outcome,
  mark: Mark,
) -> Cage {
  claim succeeds == may_mark(cage, feed, today, week, outcome)

  // Only an open week can be marked, so none is loaded twice.
  claim if succeeds { week >= cage.open_week() and result.open_week() == week + 1 }
  claim if succeeds { identical(result, Cage { ..cage, settled: result.settled }) }
  claim if succeeds { result.settled[..cage.settled.size] == cage.settled }

  // The weeks before it keep their figures, even one that's closed for it.
  claim if succeeds {
    spec before = cage.plan(feed, weeks.week_of(today))
    every i in 0..week - cage.first_week {
      if before[i].status is :planned {
        result.settled[i].status is :passed
          and result.settled[i].portions == before[i].portions
          and result.settled[i].fish == before[i].fish
      } else {
        result.settled[i] == before[i]
      }
    }
  }

  claim if succeeds {
    result.settled[week - cage.first_week].status
      == if outcome is :loaded { :loaded(mark) } else { :missed(mark) }
  }

  // No mark loses what went on this week's boat.
  claim if succeeds
      and cage.as_it_went(feed, today) returns was
      and result.as_it_went(feed, today) returns went {
    went?.fish == was?.fish
      and went?.portions == was?.portions
      and (weeks.today(mark.at) != today or went == was)
  }

  // What's recorded as loaded is the week as it was planned.
  claim if succeeds {
    spec planned = cage.plan(feed, weeks.week_of(today))[week - cage.first_week]
    spec saved = result.settled[week - cage.first_week]
    if outcome is :loaded {
      saved.portions == planned.portions and result.loaded() == cage.loaded() + [saved]
    } else {
      result.loaded() == cage.loaded()
    }
  }

  plan = cage.plan(feed, weeks.week_of(today))
  at = cage.place_of(week) else fail calls.invalid("That cage's order no longer has that boat.")
  if mark_refusal(plan, at, outcome, today) is some(reason) { fail calls.invalid(reason) }

  // An earlier week that needed no sacks is closed too, since this one counts on its leftovers.
  var settled = plan[..at].map(it => if it.status is :planned {
    Delivery { ..it, status: :passed }
  } else {
    it
  })

  // That loads no week.
  spec closed = settled[cage.settled.size..]
  prove settled == cage.settled + closed
  prove closed.filter(it => it.status is :loaded(_)) == []
  prove settled.filter(it => it.status is :loaded(_)) == cage.loaded()

  settled.push(plan[at].with_status(if outcome is :loaded { :loaded(mark) } else { :missed(mark) }))
  spec now = cage.weeks_over(weeks.week_of(today))
  prove now <= at and settled[now].fish == plan[now].fish
  prove settled[now].unmarked().portions == plan[now].unmarked().portions

  Cage { ..cage, settled }
}

// Returns why this week's mark can't be undone today, or none if it can.
pub fn undo_refusal(cage: Cage, week: Week, today: Date) -> Str? {
  if not cage.settled.any(it => it.week == week and it.status is :loaded(_) | :missed(_)) {
    "That week isn't marked."
  } else if week < weeks.week_of(today) {
    "That week is over, so it can't be changed."
  } else if week + 1 < cage.open_week() {
    "First undo this cage's next boat, which counts on these leftovers."
  } else {
    none
  }
}

pub fn undo(cage: Cage, feed: FeedTable, week: Week, today: Date) -> Cage {
  claim succeeds == may_undo(cage, week, today)

  // The week is open again, and no week that's over is.
  claim if succeeds { weeks.week_of(today) <= result.open_week() <= week }
  claim if succeeds {
    spec kept = result.settled.size
    identical(result, Cage {
      ..cage,
      settled: cage.settled[..kept],
      eaten: result.eaten,
      sizes: result.sizes,
      shed: result.shed,
      gone: cage.as_it_went(feed, today),
    })
      and cage.reopened(kept, feed, today) returns _
      and identical(result, cage.reopened(kept, feed, today))
  }

  // What's still settled ends with a week that's marked or over, and no other mark is lost.
  claim if succeeds { result.is_open_where_unmarked(weeks.week_of(today)) }
  claim if succeeds {
    every reopened in cage.settled[result.settled.size..] {
      reopened.week == week or reopened.status is :passed
    }
  }

  // This week still began with the same leftovers.
  claim if succeeds
      and cage.shed_on_monday(feed, weeks.week_of(today)) returns was
      and result.shed_on_monday(feed, weeks.week_of(today)) returns now {
    now == was
  }

  // No other week is unloaded.
  claim if succeeds {
    spec undone = cage.settled[week - cage.first_week]
    if undone.status is :loaded(_) {
      cage.loaded() == result.loaded() + [undone]
    } else {
      cage.loaded() == result.loaded()
    }
  }

  if undo_refusal(cage, week, today) is some(reason) { fail calls.invalid(reason) }

  // `mark` closed any week just before this that needed no sacks. That reopens too, unless it's
  // over.
  var kept = cage.settled.size - 1
  while kept > 0 and is_closed_early(cage.settled[kept - 1], today) { kept -= 1 }
  cage.reopened(kept, feed, today)
}

fn is_closed_early(delivery: Delivery, today: Date) -> Bool {
  delivery.status is :passed and delivery.week >= weeks.week_of(today)
}

// A mark can be undone at once, and every week is then as it was, and as open to a new count. All
// that's left of it is that the weeks that are over, and a boat that has gone, have been saved.
pub proof fn undo_reverses_mark(
  cage: Cage,
  feed: FeedTable,
  today: Date,
  week: Week,
  outcome: Outcome,
  signed: Mark,
) {
  require cage.is_open_where_unmarked(weeks.week_of(today))
  require weeks.today(signed.at) == today and cage.has_only_gone_by(today)
  require mark(cage, feed, today, week, outcome, signed) returns _
  require cage.plan(feed, weeks.week_of(today)) returns _ and cage.as_it_went(feed, today) returns _
  claim if mark(cage, feed, today, week, outcome, signed) returns after_mark {
    may_undo(after_mark, week, today)
      and if undo(after_mark, feed, week, today) returns after_undo {
        after_undo == Cage {
          ..cage.with_past_settled(feed, weeks.week_of(today)),
          gone: cage.as_it_went(feed, today),
        }
      }
  }
}

// ## What the claims mean

// The week is the cage's first that still has sacks to load. It can be marked loaded from the
// Tuesday before its boat, and missed from the boat's own day, until its Sunday.
pub spec fn may_mark(
  cage: Cage,
  feed: FeedTable,
  today: Date,
  week: Week,
  outcome: Outcome,
) -> Bool {
  plan = cage.plan(feed, weeks.week_of(today))
  at = week - cage.first_week
  days_since_boat = today.day_number() - weeks.monday_of(week)
  (if outcome is :loaded { -6 } else { 0 }) <= days_since_boat <= 6
    and 0 <= at < plan.size
    and has_sacks_to_load(plan[at])
    and every earlier in plan[..at] { not has_sacks_to_load(earlier) }
}

spec fn has_sacks_to_load(delivery: Delivery) -> Bool {
  delivery.status is :planned and any portion in delivery.portions { portion.sacks > 0 }
}

// The week is the cage's latest that's settled, it's marked, and its Sunday hasn't gone.
pub spec fn may_undo(cage: Cage, week: Week, today: Date) -> Bool {
  latest = cage.settled.last() else return false
  latest.week == week
    and latest.status is :loaded(_) | :missed(_)
    and today.day_number() <= weeks.monday_of(week) + 6
}
