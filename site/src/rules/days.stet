// The rules count in whole days, so that they need no calendar. This file turns those into dates.
import time

// A number of days since 1 January 1970.
pub type Day = Int

// A day that can be saved, which is one in the years 2000 to 2099.
pub type SavedDay = Day where 10_957 <= it <= 47_481

const first_friday = 1  // 2 January 1970

const weekday_names: [Str; 7] = ["Mon", "Tue", "Wed", "Thu", "Fri", "Sat", "Sun"]

pub fn date_of(day: Day) -> time.Date { time.Date.from_day_number(day) }

// Reads a date such as "2027-01-11", which is how a date field gives it.
pub fn read_day(text: Str) -> SavedDay? {
  SavedDay.of((try time.Date.parse(text.trim())).day_number())
}

pub fn monday_of(day: Day) -> Day { day - (date_of(day).weekday() - 1) }

// The Friday just before a Saturday or a Sunday. Other days have none.
pub fn friday_before(day: Day) -> Day? {
  claim if result is some(friday) { 1 <= day - friday <= 2 }
  claim if SavedDay.of(day) is not none {
    if result is some(friday) {
      date_of(friday).weekday() == 5
    } else {
      date_of(day).weekday() <= 5
    }
  }

  match (day - first_friday).floor_mod(7) {
    1 => day - 1
    2 => day - 2
    else => none
  }
}

pub spec fn is_weekday(day: Day) -> Bool { friday_before(day) is none }

// The day itself, or the Monday after a Saturday or a Sunday.
pub fn weekday_from(day: Day) -> Day {
  claim result >= day and is_weekday(result)
  claim every earlier in day..result { not is_weekday(earlier) }

  if friday_before(day) is some(friday) { friday + 3 } else { day }
}

pub fn weekday_name(day: Day) -> Str { weekday_names[date_of(day).weekday() - 1] }

// As in "Jan 11". Only the chart's axis leaves out every year like this, since it has no room.
pub fn month_and_day(day: Day) -> Text {
  date = date_of(day)
  "{time.month_names[date.month - 1].first_bytes(3)} {date.day}"
}

// As in "Jan 11", or "Jan 11, 2028" if that isn't this year.
pub fn short_date(day: Day, today: Day) -> Text {
  year = date_of(day).year
  if year == date_of(today).year { month_and_day(day) } else { "{month_and_day(day)}, {year}" }
}

// As in "Mon, Jan 11", with the year if that isn't this year.
pub fn long_date(day: Day, today: Day) -> Text { "{weekday_name(day)}, {short_date(day, today)}" }

// As in "today", "in 3 days" or "2 days ago".
pub fn relative(day: Day, today: Day) -> Text {
  match day - today {
    0 => "today"
    1 => "tomorrow"
    -1 => "yesterday"
    else => if day > today { "in {day - today} days" } else { "{today - day} days ago" }
  }
}
