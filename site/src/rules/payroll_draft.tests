import ./fixtures { books_with, today }

fn dates_from(day: Str, rhythm: Rhythm, count: Str = "4") -> Text {
  var books = Books { ..books_with([]), payrolls: [] }
  PayrollDraft { amount: "100", day, rhythm, count }.save(edit books, today)
  books.payrolls.map(payroll => short_date(payroll.day, today)).join(", ")
}

expect dates_from("2027-03-05", :once) == "Mar 5"
expect dates_from("2027-03-05", :weekly) == "Mar 5, Mar 12, Mar 19, Mar 26"
expect dates_from("2027-03-05", :every_two_weeks) == "Mar 5, Mar 19, Apr 2, Apr 16"
expect dates_from("2027-03-15", :twice_a_month) == "Mar 15, Mar 31, Apr 15, Apr 30"
expect dates_from("2027-03-31", :monthly) == "Mar 31, Apr 30, May 31, Jun 30"

test "a run can't be empty or go past a year" {
  expect dates_from("2027-03-05", :monthly, count: each("0", "", "14", "54")) fails entry.Problem {
    field: "count",
    ..,
  }
}
