// Recording what the founder decides, and noticing what that does to the other bills.
import ./books { Books, Id, Verdict }
import ./plan { Plan, Slot }

// Passing none puts the bill back in the queue.
pub fn set_verdict(edit books: Books, id: Id, verdict: Verdict?) {
  for edit bill in books.bills {
    if bill.id == id { bill.verdict = verdict }
  }
}

// Makes each of the plan's suggestions a verdict.
pub fn accept_suggestions(edit books: Books, plan: Plan) {
  for slot in plan.slots {
    if slot.bill.verdict is not none { continue }
    set_verdict(edit books, slot.bill.id, if slot.day is some(day) { :pay_on(day) } else { :hold })
  }
}

// The bills with no verdict whose suggestion isn't what it was.
pub fn moved_suggestions(before: Plan, after: Plan) -> List<Slot> {
  after.slots.filter(slot => {
    slot.bill.verdict is none
      and before.slots.any(was => was.bill == slot.bill and was.day != slot.day)
  })
}
