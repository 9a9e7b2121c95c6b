// What a cage saves before a change. Its weeks are worked out from the latest count and feed table,
// so a new one would otherwise put back feed that's been eaten, change a boat that has gone, or
// call for a size that the farmer wasn't sent.
part of cage

// The part of this week that no change may reach: what was left when it began, its earlier days,
// the pellet sizes that are already sent for days to come, and from Tuesday the week as its boat
// went.
pub data Snapshot { shed: Shed, eaten: List<Feeding>, sizes: Sizes, gone: Unmarked? }

pub fn Cage.snapshot(self, feed: FeedTable, today: Date) -> Snapshot {
  Snapshot {
    shed: @shed_on_monday(feed, weeks.week_of(today)),
    eaten: @eaten_this_week(feed, today),
    sizes: @sizes_to_come(feed, today),
    gone: @as_it_went(feed, today),
  }
}

// Saves the weeks that are over, and a snapshot of this one. It comes before a new count, feed
// table or stocktake.
pub fn Cage.with_snapshot(self, feed: FeedTable, today: Date) -> Cage {
  claim identical(result, Cage {
    ..self,
    settled: result.settled,
    eaten: result.eaten,
    sizes: result.sizes,
    shed: result.shed,
    gone: result.gone,
  })

  claim result.settled == @with_past_settled(feed, weeks.week_of(today)).settled
  claim result.shed == @shed_on_monday(feed, weeks.week_of(today))
  claim result.eaten == @eaten_this_week(feed, today)
  claim result.sizes == @sizes_to_come(feed, today)
  claim result.gone == @as_it_went(feed, today)
  claim result.has_snapshot(today)

  // No table can now change the weeks that are over.
  claim result.settled.size >= result.weeks_over(weeks.week_of(today))
  claim result.loaded() == @loaded() and result.missed() == @missed()

  cage = @with_past_settled(feed, weeks.week_of(today))
  Snapshot { shed, eaten, sizes, gone } = cage.snapshot(feed, today)
  Cage { ..cage, shed, eaten, sizes, gone }
}

// What the farmer had left when this week began.
pub fn Cage.shed_on_monday(self, feed: FeedTable, this_week: Week) -> Shed {
  claim result.weeks == @weeks_over(this_week)

  if @shed is some(shed) and shed.weeks == @weeks_over(this_week) { return shed }
  leftovers.shed_after(@past(feed, this_week), @ledger(), feed)
}

// What the fish were fed on each day of this week before today, if the order has this week. Until
// its first week is over, that goes back to any earlier stocktake, since no shed has those days
// yet.
pub fn Cage.eaten_this_week(self, feed: FeedTable, today: Date) -> List<Feeding> {
  // The store's rules protect the days that this returns, so it mustn't miss one.
  claim @are_days_gone(result, today)
  claim every it in result { it == @shoal().feeding(feed, it.age) }
  claim if @are_days_gone(@eaten, today) { result == @eaten }

  this_week = weeks.week_of(today)
  if this_week > @last_week { return [] }
  var first_age = weeks.age_on_boat_day(@order.stocked_on, max(this_week, @first_week))
  if this_week <= @first_week and @stocktakes.value.first() is some(first) {
    first_age = min(first_age, time.days_between(@order.stocked_on, first.on))
  }

  first_age = max(0, first_age)
  days = max(0, time.days_between(@order.stocked_on, today) - first_age)
  shoal = @shoal()
  List.filled_by(days, day => shoal.feeding(feed, first_age + day))
}

// The pellet size of each day, from today on, of the weeks that are marked or have gone.
pub fn Cage.sizes_to_come(self, feed: FeedTable, today: Date) -> Sizes {
  // The store's rules protect the days that this returns, so it mustn't miss one.
  claim @are_days_to_come(result, today)
  claim if @are_days_gone(@eaten, today) and @are_days_to_come(@sizes, today) { result == @sizes }
  claim every i, pellet in result.pellets {
    pellet == @shoal().feeding(feed, result.from_age + i).pellet
  }

  stocked_on = @order.stocked_on
  from_age =
    max(time.days_between(stocked_on, today), weeks.age_on_boat_day(stocked_on, @first_week))
  free_week = @first_week + max(@settled.size, @boats_gone(today))
  days = weeks.age_on_boat_day(stocked_on, free_week) - from_age
  if days <= 0 { return Sizes {} }
  shoal = @shoal()
  Sizes {
    from_age,
    pellets: List.filled_by(days, day => shoal.feeding(feed, from_age + day).pellet),
  }
}

// This week as its boat went, whatever its mark. It's none on a Monday, or outside the order.
pub fn Cage.as_it_went(self, feed: FeedTable, today: Date) -> Unmarked? {
  // The store's rules protect the week that this returns, so it has to be the one that's shown.
  spec week = weeks.week_of(today)
  claim (result is not none)
    == (@first_week <= week <= @last_week and weeks.monday_of(week) < today.day_number())
  claim if result is some(went) and @plan(feed, week) returns plan {
    went == plan[week - @first_week].unmarked()
  }

  claim if @has_boat_saved(today) { result == @gone }

  // So neither the cage's name nor its last boat makes any difference to it.
  claim if result is some(went) and week >= @open_week() {
    went == planner.plan_week(@past(feed, week), @basis(), feed, week, :planned)
  }

  claim if result is some(went) and week < @open_week() {
    went == @settled[week - @first_week].unmarked()
  }

  this_week = weeks.week_of(today)
  at = try @place_of(this_week)
  if at >= @boats_gone(today) { return none }
  if at < @settled.size { return @settled[at].unmarked() }
  planner.plan_week(@past(feed, this_week), @basis(), feed, this_week, :planned)
}

// No boat that's still to go is saved as gone.
pub fn Cage.has_only_gone_by(self, today: Date) -> Bool {
  boat = @gone else return true
  boat.week < weeks.next_boat(today)
}

// ## What the claims mean

// The weeks that are over and all of today's snapshot are saved, so they no longer depend on the
// count or the feed table.
pub spec fn Cage.has_snapshot(self, today: Date) -> Bool {
  @settled.size >= @weeks_over(weeks.week_of(today))
    and @shed?.weeks == @weeks_over(weeks.week_of(today))
    and @are_days_gone(@eaten, today)
    and @are_days_to_come(@sizes, today)
    and @has_boat_saved(today)
}

// There's one of these for each day from this Monday, or from stocking if that's later, to
// yesterday. There are none if the order doesn't have this week. But until its first week is over,
// they begin with any stocktake that came before that week.
spec fn Cage.are_days_gone(self, days: [Feeding], today: Date) -> Bool {
  (this_week, stocked) = (weeks.week_of(today), @order.stocked_on.day_number())
  monday = weeks.monday_of(max(this_week, @first_week))
  counted = if this_week <= @first_week and @stocktakes.value.first() is some(first) {
    first.on.day_number()
  } else {
    monday
  }

  first_day = max(min(monday, counted), stocked)
  count = if this_week <= @last_week { today.day_number() - first_day } else { 0 }
  days.size == max(0, count) and every i, it in days { stocked + it.age == first_day + i }
}

// There's one of these for each day from today, or from the first boat if that's later, to the last
// Sunday of a week that's settled or whose boat has gone.
spec fn Cage.are_days_to_come(self, sizes: Sizes, today: Date) -> Bool {
  first_day = max(today.day_number(), weeks.monday_of(@first_week))
  count = weeks.monday_of(@first_week + max(@settled.size, @boats_gone(today))) - first_day
  if count <= 0 { return sizes == Sizes {} }
  sizes.pellets.size == count and @order.stocked_on.day_number() + sizes.from_age == first_day
}

spec fn Cage.has_boat_saved(self, today: Date) -> Bool {
  week = weeks.week_of(today)
  if not (@first_week <= week < @first_week + @boats_gone(today)) { return @gone is none }
  @gone?.week == week and (week >= @open_week() or @gone == @settled[week - @first_week].unmarked())
}
