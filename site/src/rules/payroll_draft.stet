// A payroll, or a run of them, as it's being typed.
import ./books { Books, Id, Payroll }
import ./days { Day, date_of, short_date }
import ./entry { out_of_date, refuse }
import ./money { Amount }
import ./runs { Reach, Rhythm, new_run, run_days }

// `original` is the payroll as the form found it, or none for a new one.
pub data PayrollDraft {
  original: Payroll? = none,
  amount: Text = "",
  day: Text = "",
  rhythm: Rhythm = :once,
  count: Text = "4",
  reach: Reach = :just_this,
}

pub fn PayrollDraft.of(payroll: Payroll) -> PayrollDraft {
  PayrollDraft { original: payroll, amount: "{payroll.amount}", day: "{date_of(payroll.day)}" }
}

// Fails with the first problem, and then changes nothing.
pub fn PayrollDraft.save(self, edit books: Books, today: Day) {
  claim if fails { books == old books }
  claim if (old books).has_sound_ids() { books.has_sound_ids() }
  claim books == Books { ..old books, payrolls: books.payrolls, next_id: books.next_id }

  // Only a payroll that's in the books is protected, so saving one mustn't lose another. The later
  // ones that an edit is for can get its amount, and no other can change at all.
  claim every other in (old books).payrolls {
    other == @original
      or books.payrolls.has(other)
      or (@original is some(was)
        and @reach.goes_on_to(was.place(), other.place())
        and books.payrolls.has(Payroll { ..other, amount: entry.amount("amount", @amount) }))
  }

  // An edit never brings back a payroll that has gone.
  claim if succeeds and @original is some(was) { (old books).payrolls.has(was) }

  amount = entry.amount("amount", @amount)
  days = @days(today)
  if @original is some(was) and not books.payrolls.has(was) { fail out_of_date("amount") }
  var payrolls = books.payrolls.filter(payroll => payroll != @original)
  if @original is some(was) and amount != was.amount {
    payrolls = pass_on_amount(payrolls, was, amount, @reach, today)
  }

  if payrolls.first_where(other => other.amount == amount and days.has(other.day)) is some(twin) {
    fail already_entered("day", twin, today)
  }

  // The payroll that's edited gives up its id, so it can be put back under the same one.
  spec kept = payrolls
  prove every id: Id {
    kept.count(payroll => payroll.id == id) + (if id == @original?.id { 1 } else { 0 })
      <= books.payrolls.count(payroll => payroll.id == id)
  }

  run = if @original is some(was) { was.run } else { new_run(books, days) }
  for done, day in days {
    invariant books == Books { ..old books, next_id: books.next_id }
      and books.next_id >= old books.next_id
    invariant every id: Id {
      is_added = old books.next_id <= id < books.next_id or (done > 0 and id == @original?.id)
      payrolls.count(payroll => payroll.id == id)
        <= kept.count(payroll => payroll.id == id) + (if is_added { 1 } else { 0 })
    }

    payrolls.push(Payroll { id: @original?.id else books.take_id(), day, amount, run })
  }

  books.payrolls = payrolls.sorted_by(payroll => payroll.day)
}

// Gives the payrolls that come after `was` its new amount. Fails if one would then have a twin.
fn pass_on_amount(
  payrolls: [Payroll],
  was: Payroll,
  amount: Amount,
  reach: Reach,
  today: Day,
) -> List<Payroll> {
  changed = payrolls.map(other => {
    if reach.goes_on_to(was.place(), other.place()) { Payroll { ..other, amount } } else { other }
  })

  for later in changed {
    if reach.goes_on_to(was.place(), later.place())
        and changed.count(other => other.day == later.day and other.amount == amount) > 1 {
      fail already_entered("amount", later, today)
    }
  }

  changed
}

fn already_entered(field: Str, twin: Payroll, today: Day) -> entry.Problem {
  refuse(field, "That payroll is already entered for {short_date(twin.day, today)}.")
}

fn PayrollDraft.days(self, today: Day) -> List<Day> {
  claim if succeeds and @original is not none { result.size == 1 }

  first = entry.day("day", @day, @original?.day, today)
  if @original is none { run_days(first, @rhythm, @count, today) } else { [first] }
}
