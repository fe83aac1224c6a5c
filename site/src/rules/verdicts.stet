// Recording what the founder decides, and noticing what that does to the other bills.
import ./books { Bill, Books, Id, Verdict }
import ./choices { Timing, weigh }
import ./days { Day, SavedDay }
import ./fitting { is_dated_if_it_fits }
import ./outlook { has_the_same_payrolls, needs_no_more_days, received }
import ./plan {
  Plan, Slot, cash_left, may_suggest, pays_no_more, recommendations_leave_no_payroll_short,
}

pub spec fn has_verdict_set(books: Books, before: Books, id: Id, verdict: Verdict?) -> Bool {
  books.has_bills_changed(before, bill => if bill.id == id {
    Bill { ..bill, verdict }
  } else {
    bill
  })
}

// Passing none puts the bill back in the queue.
pub fn set_verdict(edit books: Books, id: Id, verdict: Verdict?) {
  claim has_verdict_set(books, old books, id, verdict)

  for edit bill in books.bills {
    if bill.id == id { bill.verdict = verdict }
  }
}

// Holding a bill pays nothing, so only a day can be unsafe.
pub spec fn is_safe_verdict(plan: Plan, index: Size, verdict: Verdict) -> Bool {
  if verdict is :pay_on(day) { plan.is_safe_day(plan.slots[index], day) }
}

// Records a verdict that was weighed against `shown`. Returns whether it did.
pub fn give_verdict(edit books: Books, today: Day, shown: Plan, id: Id, verdict: Verdict) -> Bool {
  // Its low and its warning are true only of the books and the day that they were worked out for.
  claim result == (old books == shown.books and today == shown.today)
  claim if result { has_verdict_set(books, old books, id, verdict) } else { books == old books }

  if books != shown.books or today != shown.today { return false }
  set_verdict(edit books, id, verdict)
  true
}

// A day that was shown as safe is still safe for payroll once it's a verdict, however the other
// bills are planned afterward.
pub proof fn safe_verdict_leaves_no_payroll_short(
  plan: Plan,
  index: Size,
  timing: Timing,
  day: SavedDay,
  next: Plan,
) {
  require index < plan.slots.size and plan.forecast.covers(day) and plan.books.has_sound_ids()
  require weigh(plan, index, timing, day).risk is none
  require has_verdict_set(next.books, plan.books, plan.slots[index].bill.id, :pay_on(day))
  require next.today == plan.today
  claim next.covers_forecast_payrolls()

  if next.slots.any(slot => slot.is_recommended()) {
    recommendations_leave_no_payroll_short(next)
  } else {
    prove every other, slot in plan.slots {
      other == index or slot.bill.id != plan.slots[index].bill.id
    }

    prove every payroll in next.books.payrolls {
      payroll.day > next.forecast.last_day()
        or cash_left(next.books, next.slots, next.today, payroll.forecast_day(next.today)) >= 0
    } by {
      if payroll.day <= next.forecast.last_day() {
        has_the_same_payrolls(next.books, plan.books, plan.today, payroll)
        (today, payday) = (plan.today, payroll.forecast_day(plan.today))
        tried = plan.slots.with_item_at(index, Slot { ..plan.slots[index], day })
        row = plan.with_payment(index, day).rows[payday - today]
        prove row.balance >= 0 and row.balance == cash_left(plan.books, tried, today, payday)
        pays_no_more(next.slots, tried, today, payday)
        prove received(next.books, today, today, payday)
          == received(plan.books, today, today, payday)
      }
    }
  }
}

// Whether `books` are the plan's, with each recommended day as a verdict, and no other change.
pub spec fn has_accepted(books: Books, plan: Plan) -> Bool {
  books == Books { ..plan.books, bills: books.bills }
    and books.bills.size == plan.slots.size
    and every i, bill in books.bills {
      bill == Bill { ..plan.slots[i].bill, verdict: bill.verdict }
        and (plan.slots[i].is_recommended() or bill == plan.slots[i].bill)
        and bill.decided_day(plan.today) == plan.slots[i].day
    }
}

// Makes each day that the plan recommends a verdict. A bill that has no day is left alone.
// Returns false if the books have changed since the plan was made.
pub fn accept_suggestions(edit books: Books, plan: Plan) -> Bool {
  // A suggested day is safe only in the books that it was worked out for.
  claim result == (old books == plan.books)
  claim if result { has_accepted(books, plan) } else { books == old books }
  claim every i, bill in (old books).bills { bill.verdict is none or books.bills.get(i) == bill }

  // A held bill stays held when the cash comes in, so only the founder may hold one.
  claim every i, bill in books.bills {
    bill.verdict is not some(:hold) or (old books).bills.get(i) == bill
  }

  if books != plan.books { return false }
  for index, slot in plan.slots {
    if slot.bill.verdict is none and slot.day is some(day) {
      books.bills[index].verdict = :pay_on(day)
    }
  }

  true
}

// Taking all the suggestions changes no day's balance, so payroll is as safe as it was.
pub proof fn accepting_keeps_every_balance(plan: Plan, next: Plan, day: Day) {
  require has_accepted(next.books, plan) and next.today == plan.today
  require every index in 0..plan.slots.size { is_dated_if_it_fits(plan, index) }
  claim cash_left(next.books, next.slots, next.today, day)
    == cash_left(plan.books, plan.slots, plan.today, day)

  // The new plan pays for all that the old one did, so it has no room for a bill that had no day.
  prove every index, slot in next.slots { slot.day == plan.slots[index].day } by {
    if plan.slots[index].day is none and slot.day is some(found) {
      fitted_before(plan, next, index, found)
      prove is_dated_if_it_fits(plan, index) and plan.forecast.rows[found - plan.today].day == found
    }
  }

  // Neither plan pays more than the other.
  pays_no_more(next.slots, plan.slots, plan.today, day)
  pays_no_more(plan.slots, next.slots, plan.today, day)
}

// A day that's recommended once the suggestions have been taken was safe before that, too.
proof fn fitted_before(plan: Plan, next: Plan, index: Size, day: Day) {
  require has_accepted(next.books, plan) and next.today == plan.today
  require index < plan.slots.size and plan.slots[index].day is none and next.slots[index].day == day
  claim may_suggest(plan.slots[index].bill, plan.forecast, day)
  claim plan.is_safe_day(plan.slots[index], day)

  needs_no_more_days(next.books, plan.books, plan.today)
  needs_no_more_days(plan.books, next.books, plan.today)
  prove next.forecast.last_day() == plan.forecast.last_day()

  (today, slot) = (plan.today, plan.slots[index])
  tried = plan.slots.with_item_at(index, Slot { ..slot, day })
  prove next.slots[index].is_recommended()
  prove every row in plan.forecast.rows {
    needed = if row.day < day {
      0
    } else {
      slot.bill.terms.cents_on(day) + plan.books.cushion.units
    }

    plan.left_without(slot, row) >= needed
  } by {
    later = next.forecast.rows[row.day - today]
    pays_no_more(tried, next.slots, today, row.day)
    prove received(next.books, today, today, row.day) == received(plan.books, today, today, row.day)
    prove later.day == row.day and later.balance <= cash_left(plan.books, tried, today, row.day)
  }
}

// The bills with no verdict whose suggestion isn't what it was.
pub fn moved_suggestions(before: Plan, after: Plan) -> List<Slot> {
  after.slots.filter(slot => {
    slot.bill.verdict is none
      and before.slots.any(was => was.bill == slot.bill and was.day != slot.day)
  })
}
