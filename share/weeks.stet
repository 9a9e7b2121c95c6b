// The depot's calendar. The boat goes every Monday, with the feed for Monday to Sunday.
import time { Date }

// Weeks are numbered from the one that began on Monday, 29 December 1969.
pub type Week = Int

// The whole lake is on East Africa Time, which has no daylight saving.
pub fn today(now: Moment) -> Date { time.date(now + 3h) }

pub fn week_of(day: Date) -> Week { (day.day_number() + 3).floor_div(7) }

pub fn boat_day(week: Week) -> Date { Date.from_day_number(week * 7 - 3) }

// The week in which the fish reach this age.
pub fn week_of_age(stocked_on: Date, age_in_days: Int) -> Week {
  (stocked_on.day_number() + age_in_days + 3).floor_div(7)
}

// On a Monday, that's the same day's boat.
pub fn next_boat(day: Date) -> Week { (day.day_number() + 3).ceil_div(7) }

// It's negative in the week of stocking, unless the fish went in on the Monday.
pub fn age_on_boat_day(stocked_on: Date, week: Week) -> Int {
  week * 7 - 3 - stocked_on.day_number()
}
