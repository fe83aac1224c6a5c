// A payroll, or a run of them, as it's being typed.
import ./books { Books, Id, Payroll }
import ./days { Day, date_of, short_date }
import ./entry { out_of_date, refuse }
import ./money { Amount }
import ./runs { Reach, Rhythm, new_run, run_days }

// `original` is the payroll as the form found it, or none for a new one.
pub data PayrollDraft {
  original: Payroll? = none,
  amount: Text = "",
  day: Text = "",
  rhythm: Rhythm = :once,
  count: Text = "4",
  reach: Reach = :just_this,
}

pub fn PayrollDraft.of(payroll: Payroll) -> PayrollDraft {
  PayrollDraft { original: payroll, amount: "{payroll.amount}", day: "{date_of(payroll.day)}" }
}

// Fails with the first problem, and then changes nothing.
pub fn PayrollDraft.save(self, edit books: Books, today: Day) {
  claim if fails { books == old books }
  claim if (old books).has_sound_ids() { books.has_sound_ids() }
  claim books == Books { ..old books, payrolls: books.payrolls, next_id: books.next_id }

  // Only a payroll that's in the books is protected, so saving one mustn't lose another. The later
  // ones that an edit is for can get its amount, and no other can change at all.
  claim every other in (old books).payrolls {
    other == @original
      or books.payrolls.has(other)
      or (@original is some(was)
        and @reach.goes_on_to(was.place(), other.place())
        and books.payrolls.has(Payroll { ..other, amount: entry.amount("amount", @amount) }))
  }

  // An edit never brings back a payroll that has gone.
  claim if succeeds and @original is some(was) { (old books).payrolls.has(was) }

  amount = entry.amount("amount", @amount)
  day = entry.day("day", @day, @original?.day, today)
  if @original is some(was) {
    apply_edit(edit books, was, Payroll { ..was, day, amount }, @reach, today)
  } else {
    add_run(edit books, amount, run_days(day, @rhythm, @count, today), today)
  }
}

// Adds a payroll on each of these days.
fn add_run(edit books: Books, amount: Amount, days: [Day], today: Day) {
  claim if (old books).has_sound_ids() { books.has_sound_ids() }

  refuse_twins(books.payrolls, amount, days, today)
  run = new_run(books, days)
  for day in days {
    id = books.take_id()
    books.payrolls.push(Payroll { id, day, amount, run })
  }

  books.payrolls.sort_by(payroll => payroll.day)
}

// Puts `now` in place of `was`, and passes the change on to the later ones that it's for.
fn apply_edit(edit books: Books, was: Payroll, now: Payroll, reach: Reach, today: Day) {
  proved require now.id == was.id
  claim if (old books).has_sound_ids() { books.has_sound_ids() }

  if not books.payrolls.has(was) { fail out_of_date("amount") }
  var payrolls = books.payrolls.filter(payroll => payroll != was)
  if now.amount != was.amount {
    payrolls = pass_on_amount(payrolls, was, now.amount, reach, today)
  }

  refuse_twins(payrolls, now.amount, [now.day], today)

  // The payroll that's edited gives up its id, so it can be put back under the same one.
  prove every id: Id {
    payrolls.count(payroll => payroll.id == id) + (if id == was.id { 1 } else { 0 })
      <= books.payrolls.count(payroll => payroll.id == id)
  }

  payrolls.push(now)
  books.payrolls = payrolls.sorted_by(payroll => payroll.day)
}

// Gives the payrolls that come after `was` its new amount. Fails if one would then have a twin.
fn pass_on_amount(
  payrolls: [Payroll],
  was: Payroll,
  amount: Amount,
  reach: Reach,
  today: Day,
) -> List<Payroll> {
  changed = payrolls.map(other => {
    if reach.goes_on_to(was.place(), other.place()) { Payroll { ..other, amount } } else { other }
  })

  for later in changed {
    if reach.goes_on_to(was.place(), later.place())
        and changed.count(other => other.day == later.day and other.amount == amount) > 1 {
      fail already_entered("amount", later, today)
    }
  }

  changed
}

// Fails if one of these payrolls already has this amount, on one of these days.
fn refuse_twins(payrolls: [Payroll], amount: Amount, days: [Day], today: Day) {
  if payrolls.first_where(other => other.amount == amount and days.has(other.day)) is some(twin) {
    fail already_entered("day", twin, today)
  }
}

fn already_entered(field: Str, twin: Payroll, today: Day) -> entry.Problem {
  refuse(field, "That payroll is already entered for {short_date(twin.day, today)}.")
}
