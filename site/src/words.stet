// How amounts and dates are written.
import locale
import time { Date }
import ../../share/weeks { Week }

pub fn sacks(count: Int) -> Text { count.with_noun("sack", "sacks") }

pub fn weight(mg: Int) -> Text {
  if 0 < mg < 100_000 { return "{mg.ceil_div(1_000)} g" }
  "{locale.number(F64(mg) / 1_000_000.0, decimals: 1)} kg"
}

// It's rounded down, so that an opened sack never reads as a full one.
pub fn leftover(mg: Int) -> Text { weight(mg - mg % 100_000) }

// The same, but the last few grams don't read as nothing.
pub fn stock(mg: Int) -> Text {
  if mg < 100_000 { weight(mg) } else { leftover(mg) }
}

// As in "8 Mar".
pub fn short_boat_day(week: Week) -> Text { locale.date(weeks.boat_day(week), :month_and_day) }

// As in "8 March".
pub fn week(number: Week) -> Text { day_and_month(weeks.boat_day(number)) }

fn day_and_month(day: Date) -> Text { "{day.day} {locale.date(day, :month)}" }

// As in "Monday 8 March".
pub fn boat_day(number: Week) -> Text { "Monday {week(number)}" }

// As in "Sunday 14 March".
pub fn sunday(number: Week) -> Text {
  "Sunday {day_and_month(Date.from_day_number(weeks.boat_day(number).day_number() + 6))}"
}

// The week is counted as the feed table counts it.
pub fn age(stocked_on: Date, today: Date) -> Text {
  days = time.days_between(stocked_on, today)
  if days < 0 { "Not stocked" } else { "Week {days / 7 + 1}" }
}

// Joins those that aren't empty, for a line under a heading.
pub fn dotted(parts: [Text]) -> Text { parts.filter(part => not part.is_empty()).join(" · ") }
