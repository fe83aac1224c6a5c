// Reads what's typed in a form's fields, and says in plain words what's wrong with it.
import unicode
import ./days { Day, SavedDay, read_day }
import ./money { Amount, Balance, Percent, Rate, read_dollars }

// The forecast runs to the last date in the books, so one mistyped year would swamp it.
pub const most_days_ahead = 366

// `field` is the id of the field that's at fault.
pub data Problem { field: Text, message: Text }

pub fn refuse(field: Str, message: Str) -> Problem { Problem { field, message } }

// Another tab, or an undo, can change the books while a form is open. The form's item may then be
// gone, and its id may be some other item's.
pub fn out_of_date(field: Str) -> Problem {
  refuse(field, "This has been changed or removed since the form was opened, so it wasn't saved.")
}

pub fn name(field: Str, typed: Str) -> Text {
  trimmed = unicode.trim(typed)
  if trimmed.is_empty() { fail refuse(field, "Enter a name.") }
  trimmed
}

// A blank field is zero.
pub fn optional_amount(field: Str, typed: Str) -> Amount {
  if typed.is_blank() { return 0 }
  dollars = read_dollars(typed) else fail refuse(field, "Enter an amount such as 1,250.00.")
  Amount.of(dollars) else fail refuse(field, "Enter an amount from $0 to $1 billion.")
}

pub fn amount(field: Str, typed: Str) -> Amount {
  dollars = optional_amount(field, typed)
  if dollars == 0 { fail refuse(field, "Enter an amount above zero.") }
  dollars
}

// A bank balance, which may be below zero.
pub fn balance(field: Str, typed: Str) -> Balance {
  dollars = read_dollars(typed) else fail refuse(field, "Enter an amount such as 1,250.00.")
  if not (-1_000_000_000 <= dollars <= 1_000_000_000) {
    fail refuse(field, "Enter an amount up to $1 billion.")
  }

  dollars
}

// A blank field is zero.
pub fn percent(field: Str, typed: Str) -> Percent {
  if typed.is_blank() { return 0 }
  number = typed.trim().strip_suffix("%") else typed
  rate = Rate.read(number.trim()) else fail refuse(field, "Enter a percentage such as 1.5.")
  Percent.of(rate) else fail refuse(field, "Enter a percentage from 0 to 100.")
}

// A blank field is zero.
pub fn day_count(field: Str, typed: Str, most: Int) -> Int {
  if typed.is_blank() { return 0 }
  if typed.trim().to_int() is some(days) and 0 <= days <= most { return days }
  fail refuse(field, "Enter a whole number of days, from 0 to {most}.")
}

// `was` is the date that the form started with, if any. Only a new or changed date has a limit.
pub fn day(field: Str, typed: Str, was: Day?, today: Day) -> SavedDay {
  allowed_day(field, read_day(typed), was, today)
}

// The same for a day that's already been read or worked out. It's none if it can't be saved.
pub fn allowed_day(field: Str, found: SavedDay?, was: Day?, today: Day) -> SavedDay {
  read = found else fail refuse(field, "Enter a whole date, and check its year.")
  if read != was and read > today + most_days_ahead {
    fail refuse(field, "Enter a date within the next year.")
  }

  read
}
