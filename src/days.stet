// Dates, kept as day numbers because the rules only compare and subtract them.
import time

pub type Day = time.DayNumber

// The days from `first` to `last`, including both.
pub data Period { first: Day, last: Day } where first <= last

// From 0000-01-01 to 9999-12-31.
pub const all_time = Period { first: -719_528, last: 2_932_896 }

pub fn Period.has(self, day: Int) -> Bool { @first <= day <= @last }

Period is Shown {
  fn text(self) -> Text { "{text(@first)} to {text(@last)}" }
}

// Reads YYYY-MM-DD.
pub fn parse(date: Str) -> Day? { (try time.Date.parse(date)).day_number() }

pub fn text(day: Day) -> Text { "{time.Date.from_day_number(day)}" }

expect parse("2012-02-29").map(day => text(day + 1)) == "2012-03-01"
expect parse("2013-02-29") is none
expect "{all_time}" == "0000-01-01 to 9999-12-31"
