// The depot's calendar. The boat goes every Monday, with the feed for Monday to Sunday.
import time { Date }

// Weeks are numbered from the one that began on Monday, 29 December 1969.
pub type Week = Int

// That Monday's day number. Day 0 is Thursday, 1 January 1970.
pub const first_monday = -3

// The whole lake is on East Africa Time, which has no daylight saving.
pub fn today(now: Moment) -> Date {
  // Its day begins three hours before UTC's.
  claim if time.min_millis <= now.ms() <= time.max_millis - 3 * 3_600_000 {
    result.start_of_day() - 3h <= now < result.start_of_day() + 21h
  }

  time.date(now + 3h)
}

pub fn week_of(day: Date) -> Week {
  claim 0 <= day.day_number() - monday_of(result) < 7

  (day.day_number() - first_monday).floor_div(7)
}

pub fn boat_day(week: Week) -> Date {
  claim result.day_number() == monday_of(week) and result.monday() == result

  Date.from_day_number(first_monday + week * 7)
}

// The week in which the fish reach this age.
pub fn week_of_age(stocked_on: Date, age_in_days: Int) -> Week {
  claim 0 <= stocked_on.day_number() + age_in_days - monday_of(result) < 7

  (stocked_on.day_number() + age_in_days - first_monday).floor_div(7)
}

// On a Monday, that's the same day's boat.
pub fn next_boat(day: Date) -> Week {
  claim 0 <= monday_of(result) - day.day_number() < 7

  (day.day_number() - first_monday).ceil_div(7)
}

// It's negative in the week of stocking, unless the fish went in on the Monday.
pub fn age_on_boat_day(stocked_on: Date, week: Week) -> Int {
  claim result == monday_of(week) - stocked_on.day_number()

  first_monday + week * 7 - stocked_on.day_number()
}

// ## What the claims mean

// The day number of a week's Monday. It's taken from the calendar, and shares no sum with the code.
pub spec fn monday_of(week: Int) -> Int {
  Date { year: 1969, month: 12, day: 29 }.day_number() + 7 * week
}
