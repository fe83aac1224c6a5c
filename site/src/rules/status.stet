// Where a bill stands, given its day. This is the same for a suggestion and for a verdict.
import ./books { Bill }
import ./days { Day }
import ./plan { Plan, Slot }

// An overdue bill is on time today. Nobody is asked twice, so a bill whose supplier has refused is
// paid late or left unpaid, where any other would be asked about.
pub type Status = later | on_time(Day) | ask_for(Day) | ask_for_time | pay_late(Day) | leave_unpaid

pub fn status_of(plan: Plan, slot: Slot) -> Status {
  if plan.is_later(slot) { :later } else { status_on(slot.bill, slot.day, plan.today) }
}

// Where a bill would stand if the founder chose this day for it, or chose none.
pub fn status_on(bill: Bill, chosen: Day?, today: Day) -> Status {
  day = chosen else return if bill.is_refused { :leave_unpaid } else { :ask_for_time }
  if day <= bill.last_free_day(today) { return :on_time(day) }
  if bill.is_refused { :pay_late(day) } else { :ask_for(day) }
}

// Whether the bill is planned past its terms, or has no day though it needs one.
pub fn Status.misses_terms(self) -> Bool { self is not :later | :on_time(_) }

pub fn Status.needs_asking(self) -> Bool { self is :ask_for(_) | :ask_for_time }

pub fn Status.day_past_terms(self) -> Day? {
  if self is :ask_for(day) | :pay_late(day) { day } else { none }
}
