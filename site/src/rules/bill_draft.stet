// A bill as it's being typed, and how it gets into the books.
import ./books { Bill, Books, Id }
import ./days { Day, date_of }
import ./entry { refuse }
import ./money { Rate, Usd, plain_number }
import ./terms { Discount, Terms }

// `id` is none for a new bill.
pub data BillDraft {
  id: Id? = none,
  supplier: Text = "",
  note: Text = "",
  amount: Text = "",
  due: Text = "",
  discount: Text = "",
  discount_until: Text = "",
  grace_days: Text = "",
  flat_fee: Text = "",
  monthly_interest: Text = "",
  is_critical: Bool = false,
}

pub fn BillDraft.of(bill: Bill) -> BillDraft {
  terms = bill.terms
  BillDraft {
    id: bill.id,
    supplier: bill.supplier,
    note: bill.note,
    amount: "{terms.amount}",
    due: "{date_of(terms.due)}",
    discount: terms.discount.map(offer => plain_number(offer.percent)) else "",
    discount_until: terms.discount.map(offer => "{date_of(offer.last_day)}") else "",
    grace_days: if terms.grace_days > 0 { "{terms.grace_days}" } else { "" },
    flat_fee: if terms.flat_fee > 0 { "{terms.flat_fee}" } else { "" },
    monthly_interest: if terms.monthly_interest > 0 {
      plain_number(terms.monthly_interest)
    } else {
      ""
    },
    is_critical: bill.is_critical,
  }
}

// Fails with the first problem, and then changes nothing. A verdict lasts only as long as the terms
// that it was given on.
pub fn BillDraft.save(self, edit books: Books, today: Day) {
  claim if fails { books == old books }
  claim if (old books).has_sound_ids() { books.has_sound_ids() }

  supplier = entry.name("supplier", @supplier)
  terms = @terms(today)
  earlier = books.bills.first_where(bill => bill.id == @id and bill.terms == terms)
  verdict = earlier?.verdict
  id = books.id_for(@id, books.bills.map(other => other.id))
  bill = Bill { id, supplier, note: @note.trim(), terms, is_critical: @is_critical, verdict }
  if books.bills.find_where(other => other.id == id) is some(index) {
    books.bills[index] = bill
  } else {
    books.bills.push(bill)
  }
}

fn BillDraft.terms(self, today: Day) -> Terms {
  amount = entry.amount("amount", @amount)
  due = entry.day("due", @due, today)
  Terms {
    amount,
    due,
    discount: @offer(due, today),
    grace_days: entry.day_count("grace-days", @grace_days, 365),
    flat_fee: entry.optional_amount("flat-fee", @flat_fee),
    monthly_interest: entry.percent("monthly-interest", @monthly_interest),
  }
}

fn BillDraft.offer(self, due: Day, today: Day) -> Discount? {
  percent = entry.percent("discount", @discount)
  if percent == 0 and @discount_until.is_blank() { return none }
  if percent == 0 {
    fail refuse("discount", "Enter the discount, or clear its last day.")
  }

  last_day = entry.day("discount-until", @discount_until, today)
  if last_day > due {
    fail refuse("discount-until", "A discount has to end by the due date.")
  }

  Discount { percent, last_day }
}
