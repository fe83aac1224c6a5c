// A bill, or a run of them, as it's being typed, and how it gets into the books.
import ./books { Bill, Books, Id }
import ./days { Day, SavedDay, date_of, short_date }
import ./entry { out_of_date, refuse }
import ./money { plain_number }
import ./runs { Reach, Rhythm, new_run, passed_on, run_days }
import ./terms { Discount, Terms }

// `original` is the bill as the form found it, or none for a new one.
pub data BillDraft {
  original: Bill? = none,
  supplier: Text = "",
  note: Text = "",
  amount: Text = "",
  due: Text = "",
  discount: Text = "",
  discount_until: Text = "",
  grace_days: Text = "",
  flat_fee: Text = "",
  monthly_interest: Text = "",
  is_critical: Bool = false,
  rhythm: Rhythm = :once,
  count: Text = "4",
  reach: Reach = :just_this,
}

pub fn BillDraft.of(bill: Bill) -> BillDraft {
  terms = bill.terms
  BillDraft {
    original: bill,
    supplier: bill.supplier,
    note: bill.note,
    amount: "{terms.amount}",
    due: "{date_of(terms.due)}",
    discount: terms.discount.map(offer => plain_number(offer.percent)) else "",
    discount_until: terms.discount.map(offer => "{date_of(offer.last_day)}") else "",
    grace_days: if terms.grace_days > 0 { "{terms.grace_days}" } else { "" },
    flat_fee: if terms.flat_fee > 0 { "{terms.flat_fee}" } else { "" },
    monthly_interest: if terms.monthly_interest > 0 {
      plain_number(terms.monthly_interest)
    } else {
      ""
    },
    is_critical: bill.is_critical,
  }
}

// Returns the bill's id, or that of a new run's first. Fails with the first problem, and then
// changes nothing. A verdict or a refusal lasts only as long as the terms that it was given on.
pub fn BillDraft.save(self, edit books: Books, today: Day) -> Id {
  claim if fails { books == old books }
  claim if (old books).has_sound_ids() { books.has_sound_ids() }
  claim books == Books { ..old books, bills: books.bills, next_id: books.next_id }

  // An edit never brings back a bill that has gone. It changes no bill but its own and the later
  // ones that it's for, and those keep their due dates.
  claim @original is none or books.bills.size == old books.bills.size
  claim every i, other in (old books).bills {
    books.bills[i] == other
      or (@original is some(was)
        and (other == Bill { ..was, verdict: other.verdict, is_refused: other.is_refused }
          or (@reach.goes_on_to(was.place(), other.place())
            and is_followed(books.bills[i], other))))
  }

  // A refusal is remembered until the terms change, and no longer.
  claim every i, before in (old books).bills {
    books.bills[i].is_refused == (before.is_refused and books.bills[i].terms == before.terms)
  }

  supplier = entry.name("supplier", @supplier)
  terms = @terms(today)
  (note, is_critical) = (@note.trim(), @is_critical)
  if @original is some(was) {
    apply_edit(edit books, was, Bill { ..was, supplier, note, terms, is_critical }, @reach, today)
    was.id
  } else {
    (first_id, days) = (books.next_id, run_days(terms.due, @rhythm, @count, today))
    add_run(edit books, Bill { id: 0, supplier, note, terms, is_critical }, days)
    first_id
  }
}

// Adds a bill like `first` for each of these due dates.
fn add_run(edit books: Books, first: Bill, days: [Day]) {
  claim books == Books { ..old books, bills: books.bills, next_id: books.next_id }
  claim if (old books).has_sound_ids() { books.has_sound_ids() }
  claim books.bills.size == old books.bills.size + days.size
  claim every i, bill in books.bills {
    if i < old books.bills.size {
      bill == (old books).bills[i]
    } else {
      bill.verdict == first.verdict
    }
  }

  run = new_run(books, days)
  for due in days {
    id = books.take_id()
    books.bills.push(Bill { ..first, id, terms: moved_to(first.terms, due), run })
  }
}

// Puts `now` in place of `was`, and passes the change on to the later ones that it's for.
fn apply_edit(edit books: Books, was: Bill, now: Bill, reach: Reach, today: Day) {
  // A verdict or a refusal may have been given while the form was open.
  index = books.bills.find_where(
    bill => Bill { ..bill, verdict: was.verdict, is_refused: was.is_refused } == was
  ) else fail out_of_date("supplier")

  (supplier, note, is_critical) = (now.supplier, now.note, now.is_critical)
  edited = Bill { ..with_terms(books.bills[index], now.terms), supplier, note, is_critical }
  books.bills = pass_on_edit(books.bills, was, edited, reach, today)
  books.bills[index] = edited
}

// Whether `after` is `before` with only such changes as one bill's edit can make to a later one.
spec fn is_followed(after: Bill, before: Bill) -> Bool {
  after.id == before.id
    and after.run == before.run
    and after.terms.due == before.terms.due
    and if after.terms == before.terms {
      after.verdict == before.verdict and after.is_refused == before.is_refused
    } else {
      after.verdict is none and not after.is_refused
    }
}

fn pass_on_edit(bills: [Bill], was: Bill, now: Bill, reach: Reach, today: Day) -> List<Bill> {
  claim if succeeds {
    result.size == bills.size and every i, bill in result {
      bill == bills[i]
        or (reach.goes_on_to(was.place(), bills[i].place()) and is_followed(bill, bills[i]))
    }
  }

  claim if succeeds {
    every id: Id {
      result.count(bill => bill.id == id) == bills.count(bill => bill.id == id)
    }
  }

  var changed = List<Bill>()
  for bill in bills {
    is_reached = reach.goes_on_to(was.place(), bill.place())
    changed.push(if is_reached { follow_edit(bill, was, now, today) } else { bill })
  }

  changed
}

fn with_terms(bill: Bill, terms: Terms) -> Bill {
  if terms == bill.terms { bill } else { Bill { ..bill, terms, verdict: none, is_refused: false } }
}

// A later bill of the run, once the form has taken an earlier one from `was` to `now`.
fn follow_edit(later: Bill, was: Bill, now: Bill, today: Day) -> Bill {
  claim if succeeds { is_followed(result, later) }

  (own, before, after) = (later.terms, was.terms, now.terms)
  discount = follow_offer(own, before, after, today) catch problem {
    fail refuse(
      problem.field,
      "Nothing was saved, because of the one due {short_date(own.due, today)}. {problem.message}",
    )
  }

  terms = Terms {
    amount: passed_on(own.amount, before.amount, after.amount),
    due: own.due,
    discount,
    grace_days: passed_on(own.grace_days, before.grace_days, after.grace_days),
    flat_fee: passed_on(own.flat_fee, before.flat_fee, after.flat_fee),
    monthly_interest: passed_on(
      own.monthly_interest, before.monthly_interest, after.monthly_interest,
    ),
  }

  Bill {
    ..with_terms(later, terms),
    supplier: passed_on(later.supplier, was.supplier, now.supplier),
    note: passed_on(later.note, was.note, now.note),
    is_critical: passed_on(later.is_critical, was.is_critical, now.is_critical),
  }
}

// A discount's rate and its last day are two fields, and either can be changed without the other.
fn follow_offer(own: Terms, before: Terms, after: Terms, today: Day) -> Discount? {
  if after.discount == before.discount { return own.discount }
  offer = after.discount else return none
  percent = passed_on(own.discount?.percent, before.discount?.percent, some(offer.percent))
    else fail refuse("discount-until", "It has no discount to change.")
  if offer.last_day == before.discount?.last_day {
    kept = own.discount else fail refuse("discount", "It has no discount to change.")
    return Discount { ..kept, percent }
  }

  // It ends as many days early as in the form, and has the same limits as a day that's typed.
  moved = SavedDay.of(own.due - (after.due - offer.last_day))
  last_day = entry.allowed_day("discount-until", moved, own.discount?.last_day, today)
  Discount { percent, last_day }
}

// The same terms, for a bill that's due on another day.
fn moved_to(terms: Terms, due: Day) -> Terms {
  claim result == Terms { ..terms, due, discount: result.discount }
  claim result.discount?.percent == terms.discount?.percent
  claim if result.discount is some(moved) and terms.discount is some(offer) {
    due - moved.last_day == terms.due - offer.last_day
  }

  discount =
    terms.discount.map(offer => Discount { ..offer, last_day: offer.last_day + due - terms.due })
  Terms { ..terms, due, discount }
}

fn BillDraft.terms(self, today: Day) -> Terms {
  amount = entry.amount("amount", @amount)
  due = entry.day("due", @due, @original?.terms.due, today)
  Terms {
    amount,
    due,
    discount: @offer(due, today),
    grace_days: entry.day_count("grace-days", @grace_days, 365),
    flat_fee: entry.optional_amount("flat-fee", @flat_fee),
    monthly_interest: entry.percent("monthly-interest", @monthly_interest),
  }
}

fn BillDraft.offer(self, due: Day, today: Day) -> Discount? {
  percent = entry.percent("discount", @discount)
  if percent == 0 and @discount_until.is_blank() { return none }
  if percent == 0 {
    fail refuse("discount", "Enter the discount, or clear its last day.")
  }

  last_day =
    entry.day("discount-until", @discount_until, @original?.terms.discount?.last_day, today)
  if last_day > due {
    fail refuse("discount-until", "A discount has to end by the due date.")
  }

  Discount { percent, last_day }
}
