const monday = 20_829

expect read_day("2027-01-11") == monday
expect read_day("2000-01-01") is not none and read_day("2099-12-31") is not none
expect read_day("1999-12-31") is none and read_day("2100-01-01") is none
expect read_day("2027-02-30") is none and read_day("") is none

expect long_date(monday, monday) == "Mon, Jan 11"
expect long_date(monday + 48, monday) == "Sun, Feb 28"

expect [-11, -10, 354, 355].map(offset => short_date(monday + offset, monday))
  == ["Dec 31, 2026", "Jan 1", "Dec 31", "Jan 1, 2028"]

expect long_date(monday, monday - 11) == "Mon, Jan 11, 2027"
expect monday_of(monday + 6) == monday and monday_of(monday + 7) == monday + 7

expect [-2, -1, 0, 1, 9].map(offset => relative(monday + offset, monday))
  == ["2 days ago", "yesterday", "today", "tomorrow", "in 9 days"]

test "just the calendar's Saturdays and Sundays have a Friday before" (day: SavedDay) {
  expect friday_before(day) == if date_of(day).weekday() >= 6 { monday_of(day) + 4 } else { none }
}

expect List.filled_by(7, offset => friday_before(monday + offset))
  == [none, none, none, none, none, monday + 4, monday + 4]
