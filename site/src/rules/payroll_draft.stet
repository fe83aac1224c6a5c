// A payroll, or a run of them, as it's being typed.
import ./books { Books, Id, Payroll }
import ./days { Day, date_of, short_date }
import ./entry { most_days_ahead, out_of_date, refuse }

pub table Rhythm  | label: Str {
  once            | "Just once"
  weekly          | "Every week"
  every_two_weeks | "Every two weeks"
  twice_a_month   | "On the 15th and the last day"
  monthly         | "Every month"
}

// `original` is the payroll as the form found it, or none for a new one.
pub data PayrollDraft {
  original: Payroll? = none,
  amount: Text = "",
  day: Text = "",
  rhythm: Rhythm = :once,
  count: Text = "4",
}

pub fn PayrollDraft.of(payroll: Payroll) -> PayrollDraft {
  PayrollDraft { original: payroll, amount: "{payroll.amount}", day: "{date_of(payroll.day)}" }
}

// Fails with the first problem, and then changes nothing.
pub fn PayrollDraft.save(self, edit books: Books, today: Day) {
  claim if fails { books == old books }
  claim if (old books).has_sound_ids() { books.has_sound_ids() }

  // Only a payroll that's in the books is protected, so saving one mustn't lose another.
  claim every other in (old books).payrolls { other == @original or books.payrolls.has(other) }

  // An edit never brings back a payroll that has gone.
  claim if succeeds and @original is some(was) { (old books).payrolls.has(was) }

  amount = entry.amount("amount", @amount)
  days = @days(today)
  if @original is some(was) and not books.payrolls.has(was) { fail out_of_date("amount") }
  var payrolls = books.payrolls.filter(payroll => payroll != @original)
  if payrolls.first_where(other => other.amount == amount and days.has(other.day)) is some(twin) {
    fail refuse("day", "That payroll is already entered for {short_date(twin.day, today)}.")
  }

  // The payroll that's edited gives up its id, so it can be put back under the same one.
  spec kept = payrolls
  prove every id: Id {
    kept.count(payroll => payroll.id == id) + (if id == @original?.id { 1 } else { 0 })
      <= books.payrolls.count(payroll => payroll.id == id)
  }

  for done, day in days {
    invariant books == Books { ..old books, next_id: books.next_id }
      and books.next_id >= old books.next_id
    invariant every id: Id {
      is_added = old books.next_id <= id < books.next_id or (done > 0 and id == @original?.id)
      payrolls.count(payroll => payroll.id == id)
        <= kept.count(payroll => payroll.id == id) + (if is_added { 1 } else { 0 })
    }

    payrolls.push(Payroll { id: @original?.id else books.take_id(), day, amount })
  }

  books.payrolls = payrolls.sorted_by(payroll => payroll.day)
}

fn PayrollDraft.days(self, today: Day) -> List<Day> {
  claim if succeeds and @original is not none { result.size == 1 }

  first = entry.day("day", @day, @original?.day, today)
  if @rhythm == :once or @original is not none { return [first] }

  count = @count.trim().to_int() else 0
  if not (1 <= count <= 53) { fail refuse("count", "Enter a number from 1 to 53.") }
  var days: List<Day> = [first]
  while days.size < count { days.push(next_day(@rhythm, days)) }
  if days.any(day => day > today + most_days_ahead) {
    fail refuse("count", "That runs past a year from now. Enter fewer.")
  }

  days
}

// Months are counted from the first date, so that a run on the 31st returns to it after February.
fn next_day(rhythm: Rhythm, days: [Day]) -> Day {
  (first, last) = (days[0], days[days.size - 1])
  match rhythm {
    :once | :weekly => last + 7
    :every_two_weeks => last + 14
    :twice_a_month => next_half_month(last)
    :monthly => (date_of(first).plus_months(days.size) else panic("it's within years")).day_number()
  }
}

fn next_half_month(day: Day) -> Day {
  next = date_of(day + 1)
  (if next.day <= 15 { next.with_day(15) } else { next.year_month().last_day() }).day_number()
}
