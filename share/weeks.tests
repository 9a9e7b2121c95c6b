fn day(text: Str) -> Date { Date.parse(text) else panic("not a date") }

test "a week runs from its boat's Monday to Sunday" (offset: u16) {
  date = day("2020-01-01").plus_days(offset) else panic("that's before 2200")
  expect boat_day(week_of(date)) == date.monday()
  expect 0 <= time.days_between(date, boat_day(next_boat(date))) <= 6
  expect age_on_boat_day(date, week_of(date)) == time.days_between(date, date.monday())
}

test "the depot's day begins at 21:00 UTC" {
  midnight = day("2027-03-07").start_of_day() + 21h
  expect today(midnight - 1ms) == day("2027-03-07")
  expect today(midnight) == day("2027-03-08")
}
