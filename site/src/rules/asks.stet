// The suppliers to ask for more time, what to say to them, and what to do with their answers.
import unicode
import ./books { Bill, Books, Id }
import ./days { long_date, short_date, Day, SavedDay }
import ./money { dollars }
import ./plan { Plan, Slot }
import ./status { status_of }
import ./terms { Terms }

// The most urgent come first.
pub fn asks(plan: Plan) -> List<Slot> {
  // The list has each bill that isn't paid today or within its terms, just once. It leaves out an
  // undecided bill whose terms run past the end of the forecast.
  claim is_permutation(result, plan.slots.filter(slot => {
    last_grace_day = slot.bill.terms.due + slot.bill.terms.grace_days
    if slot.day is some(day) {
      day > plan.today and day > last_grace_day
    } else {
      slot.bill.verdict is not none or last_grace_day <= plan.forecast.last_day()
    }
  }))

  plan.slots
    .filter(slot => status_of(plan, slot).misses_terms())
    .sorted_by(slot => slot.bill.terms.last_grace_day())
}

// A name counts once, however many bills it has. Nobody is asked again about a refused bill.
pub fn count_suppliers_to_ask(plan: Plan) -> Size {
  to_ask = plan.slots.filter(slot => status_of(plan, slot).needs_asking())
  Set.of(to_ask.map(slot => unicode.name_key(slot.bill.supplier))).size
}

// A note to send. It doesn't mention payroll or the balance, which are no business of a supplier's.
pub fn message(slot: Slot, today: Day) -> Text {
  (bill, terms) = (slot.bill, slot.bill.terms)
  subject = if bill.note.is_empty() { "" } else { " ({bill.note})" }
  tense = if terms.due < today { "was" } else { "is" }
  ending = if bill.is_refused { statement(slot, today) } else { request(slot, today) }
  [
    "Hello {bill.supplier},",
    "Your invoice for {dollars(terms.amount)}{subject} {tense} due on {short_date(terms.due, today)}. {ending}",
    "Thank you.",
  ].join("\n\n")
}

fn request(slot: Slot, today: Day) -> Text {
  day = slot.day
    else return "We need more time to pay it. Could we talk this week, and agree on a schedule?"
  waiver = if slot.bill.terms.fee_on(day) > 0 { ", without a late fee" } else { "" }
  "Could we pay it in full on {long_date(day, today)}{waiver}?"
}

// A supplier who has said no is told what will happen, and isn't asked again.
fn statement(slot: Slot, today: Day) -> Text {
  day = slot.day else return "We can't give a date yet for paying it."
  terms = slot.bill.terms
  fee = if terms.fee_on(day) > 0 { ", which includes the late fee" } else { "" }
  "We'll pay {dollars(terms.price_on(day))} on {long_date(day, today)}{fee}."
}

// The day that was asked for becomes the due date, so there's no fee on it, and no grace after it.
pub fn record_agreement(edit books: Books, id: Id) {
  claim books.has_bills_changed(old books, bill => {
    if bill.id == id
        and bill.verdict is some(:pay_on(day))
        and day > bill.terms.due + bill.terms.grace_days {
      Bill { ..bill, terms: Terms { ..bill.terms, due: day, grace_days: 0 }, is_refused: false }
    } else {
      bill
    }
  })

  // The agreed day has no fee, and a supplier's yes never makes any day cost more.
  claim every bill in books.bills {
    if bill.id == id and bill.verdict is some(:pay_on(day)) { bill.terms.fee_on(day) == 0 }
  }

  claim every i, bill in books.bills {
    every day: SavedDay {
      bill.terms.price_on(day) <= (old books).bills[i].terms.price_on(day)
    }
  }

  for edit bill in books.bills {
    if bill.id == id and bill.verdict is some(:pay_on(day)) and day > bill.terms.last_grace_day() {
      bill.terms = Terms { ..bill.terms, due: day, grace_days: 0 }
      bill.is_refused = false
    }
  }
}

// A supplier who won't wait goes back in the queue, with the first call on the cash.
pub fn record_refusal(edit books: Books, id: Id) {
  claim books.has_bills_changed(old books, bill => {
    if bill.id == id {
      Bill { ..bill, is_critical: true, verdict: none, is_refused: true }
    } else {
      bill
    }
  })

  for edit bill in books.bills {
    if bill.id == id {
      (bill.is_critical, bill.verdict, bill.is_refused) = (true, none, true)
    }
  }
}
