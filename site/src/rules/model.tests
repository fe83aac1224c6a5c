// The brief's arithmetic, written slowly and in whole cents. It calls none of the rules, so that a
// slip in them isn't repeated here.
import ./books { Books }
import ./days { Day }
import ./terms { Terms }

fn percent_of(cents: Int, hundredths: Int) -> Int {
  exact = cents * hundredths
  exact / 10_000 + (if exact % 10_000 >= 5000 { 1 } else { 0 })
}

pub fn price(terms: Terms, day: Day) -> Int {
  amount = terms.amount.units
  if terms.discount is some(offer) and day <= offer.last_day {
    return amount - percent_of(amount, offer.percent.units)
  }

  if day - terms.due <= terms.grace_days { return amount }
  var total = amount + terms.flat_fee.units
  for _ in Int(terms.due)..day by 30 { total += percent_of(amount, terms.monthly_interest.units) }
  total
}

// The balance at the end of `day`, if each bill is paid on its day in `pay_days`.
pub fn balance(books: Books, pay_days: [Day?], today: Day, day: Day) -> Int {
  var cents = books.cash.units
  for payroll in books.payrolls {
    if payroll.day <= day { cents -= payroll.amount.units }
  }

  for customer in books.customers {
    for invoice in customer.invoices {
      usual_day = invoice.due + customer.days_late
      if today <= usual_day <= day - books.extra_delay { cents += invoice.amount.units }
    }
  }

  for index, bill in books.bills {
    if pay_days[index] is some(paid_on) and paid_on <= day { cents -= price(bill.terms, paid_on) }
  }

  cents
}

// The forecast's last day, found by walking through the days.
pub fn last_day(books: Books, today: Day) -> Day {
  var needed: List<Day> = [today + 55]
  for payroll in books.payrolls { needed.push(payroll.day) }
  for bill in books.bills {
    needed.push(bill.terms.due + bill.terms.grace_days + 14)
    if bill.verdict is some(:pay_on(day)) { needed.push(day) }
  }

  for customer in books.customers {
    for invoice in customer.invoices {
      usual_day = invoice.due + customer.days_late
      if usual_day >= today { needed.push(usual_day + books.extra_delay) }
    }
  }

  everything = needed.max() else panic("there's always the eighth week")
  last_of_weeks = today + match books.plan_ahead {
    :eight_weeks => 55
    :thirteen_weeks => 90
    :twenty_six_weeks => 181
    :everything => return everything
  }

  for day in last_of_weeks..=everything {
    if books.payrolls.any(payroll => payroll.day == day) { return day }
  }

  min(last_of_weeks, everything)
}

// Whether no day is overdrawn, and the cushion is kept from `from` on.
pub fn is_safe(books: Books, pay_days: [Day?], today: Day, from: Day) -> Bool {
  for day in today..=last_day(books, today) {
    needed = if day < from { 0 } else { books.cushion.units }
    if balance(books, pay_days, today, day) < needed { return false }
  }

  true
}
