// A bill, or a run of them, as it's being typed, and how it gets into the books.
import ./books { Bill, Books }
import ./days { Day, date_of }
import ./entry { out_of_date, refuse }
import ./money { Rate, Usd, plain_number }
import ./runs { Rhythm, new_run, run_days }
import ./terms { Discount, Terms }

// `original` is the bill as the form found it, or none for a new one.
pub data BillDraft {
  original: Bill? = none,
  supplier: Text = "",
  note: Text = "",
  amount: Text = "",
  due: Text = "",
  discount: Text = "",
  discount_until: Text = "",
  grace_days: Text = "",
  flat_fee: Text = "",
  monthly_interest: Text = "",
  is_critical: Bool = false,
  rhythm: Rhythm = :once,
  count: Text = "4",
}

pub fn BillDraft.of(bill: Bill) -> BillDraft {
  terms = bill.terms
  BillDraft {
    original: bill,
    supplier: bill.supplier,
    note: bill.note,
    amount: "{terms.amount}",
    due: "{date_of(terms.due)}",
    discount: terms.discount.map(offer => plain_number(offer.percent)) else "",
    discount_until: terms.discount.map(offer => "{date_of(offer.last_day)}") else "",
    grace_days: if terms.grace_days > 0 { "{terms.grace_days}" } else { "" },
    flat_fee: if terms.flat_fee > 0 { "{terms.flat_fee}" } else { "" },
    monthly_interest: if terms.monthly_interest > 0 {
      plain_number(terms.monthly_interest)
    } else {
      ""
    },
    is_critical: bill.is_critical,
  }
}

// Fails with the first problem, and then changes nothing. A verdict or a refusal lasts only as long
// as the terms that it was given on.
pub fn BillDraft.save(self, edit books: Books, today: Day) {
  claim if fails { books == old books }
  claim if (old books).has_sound_ids() { books.has_sound_ids() }

  // An edit never brings back a bill that has gone, and is never saved over any but its own.
  claim @original is none or books.bills.size == old books.bills.size
  claim every other in (old books).bills {
    books.bills.has(other)
      or (@original is some(was)
        and other == Bill { ..was, verdict: other.verdict, is_refused: other.is_refused })
  }

  // A refusal is remembered until the terms change, and no longer.
  claim every i, before in (old books).bills {
    books.bills[i].is_refused == (before.is_refused and books.bills[i].terms == before.terms)
  }

  supplier = entry.name("supplier", @supplier)
  terms = @terms(today)
  (note, is_critical) = (@note.trim(), @is_critical)
  if @original is some(was) {
    index = books.bills.find_where(
      bill => Bill { ..bill, verdict: was.verdict, is_refused: was.is_refused } == was
    ) else fail out_of_date("supplier")

    books.bills[index] = if terms == was.terms {
      Bill { ..books.bills[index], supplier, note, is_critical }
    } else {
      Bill { ..was, supplier, note, terms, is_critical, verdict: none, is_refused: false }
    }
  } else {
    days = run_days(terms.due, @rhythm, @count, today)
    run = new_run(books, days)
    for due in days {
      id = books.take_id()
      books.bills.push(Bill { id, supplier, note, terms: moved_to(terms, due), is_critical, run })
    }
  }
}

// The same terms, for a bill that's due on another day.
fn moved_to(terms: Terms, due: Day) -> Terms {
  claim result == Terms { ..terms, due, discount: result.discount }
  claim result.discount?.percent == terms.discount?.percent
  claim if result.discount is some(moved) and terms.discount is some(offer) {
    due - moved.last_day == terms.due - offer.last_day
  }

  discount =
    terms.discount.map(offer => Discount { ..offer, last_day: offer.last_day + due - terms.due })
  Terms { ..terms, due, discount }
}

fn BillDraft.terms(self, today: Day) -> Terms {
  amount = entry.amount("amount", @amount)
  due = entry.day("due", @due, @original?.terms.due, today)
  Terms {
    amount,
    due,
    discount: @offer(due, today),
    grace_days: entry.day_count("grace-days", @grace_days, 365),
    flat_fee: entry.optional_amount("flat-fee", @flat_fee),
    monthly_interest: entry.percent("monthly-interest", @monthly_interest),
  }
}

fn BillDraft.offer(self, due: Day, today: Day) -> Discount? {
  percent = entry.percent("discount", @discount)
  if percent == 0 and @discount_until.is_blank() { return none }
  if percent == 0 {
    fail refuse("discount", "Enter the discount, or clear its last day.")
  }

  last_day =
    entry.day("discount-until", @discount_until, @original?.terms.discount?.last_day, today)
  if last_day > due {
    fail refuse("discount-until", "A discount has to end by the due date.")
  }

  Discount { percent, last_day }
}
