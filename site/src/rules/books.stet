// Everything that the founder has entered. An item stays in the books until its money has moved,
// so nothing here is in `cash` yet.
import json { Json }
import ./days { Day, SavedDay, short_date }
import ./money { Amount, Balance }
import ./terms { Terms }

pub type Id = Int where 0 <= it <= 1_000_000_000
pub type DaysLate = Int where 0 <= it <= 180

// To hold a bill is to ask its supplier for more time, without offering a date.
pub type Verdict = pay_on(SavedDay) | hold

// The items of a run all have the id of its first, which may since have gone. Their own ids rise in
// the order in which the run was made.
pub type Run = Id?

// A critical bill gets the first call on the cash. `is_refused` is whether its supplier has said no
// to more time, on these terms.
pub data Bill {
  key id: Id,
  supplier: Text,
  note: Text = "",
  terms: Terms,
  is_critical: Bool = false,
  verdict: Verdict? = none,
  is_refused: Bool = false,
  run: Run = none,
}

pub data Payroll { key id: Id, day: SavedDay, amount: Amount, run: Run = none }
pub data Invoice { key id: Id, note: Text = "", due: SavedDay, amount: Amount, run: Run = none }
pub data Customer { key id: Id, name: Text, days_late: DaysLate, invoices: List<Invoice> = [] }

// Where an item stands in its run.
pub data Place { run: Run, id: Id }

pub fn Bill.place(self) -> Place { Place { run: @run, id: @id } }
pub fn Payroll.place(self) -> Place { Place { run: @run, id: @id } }
pub fn Invoice.place(self) -> Place { Place { run: @run, id: @id } }

// How far ahead the forecast looks, from the shortest setting to the longest.
pub table PlanAhead | weeks: Int? | label: Str {
  eight_weeks       | 8           | "8 weeks"
  thirteen_weeks    | 13          | "13 weeks"
  twenty_six_weeks  | 26          | "26 weeks"
  everything        | none        | "Everything"
}

// `cash` was last checked against the bank on `cash_day`. `extra_delay` is a what-if, in which
// every customer is that many days later than usual.
pub data Books {
  cash: Balance,
  cash_day: SavedDay,
  cushion: Amount = 0,
  extra_delay: DaysLate = 0,
  bills: List<Bill> = [],
  payrolls: List<Payroll> = [],
  customers: List<Customer> = [],
  next_id: Id = 1,
  is_sample: Bool = false,
  plan_ahead: PlanAhead = :everything,
}

pub Books is Json

pub fn Books.take_id(edit self) -> Id {
  @next_id += 1
  @next_id - 1
}

pub fn Books.set_plan_ahead(edit self, plan_ahead: PlanAhead) {
  // No item or verdict changes with it.
  claim self == Books { ..old self, plan_ahead }

  @plan_ahead = plan_ahead
}

// Whether these books are as Start over leaves them, apart from their date and their settings.
pub fn Books.is_cleared(self) -> Bool {
  self == Books {
    cash: 0,
    cash_day: @cash_day,
    cushion: @cushion,
    extra_delay: @extra_delay,
    plan_ahead: @plan_ahead,
  }
}

// Whether no two items share an id, and none has an id that's still to be given out. Two that
// shared one would be ticked off together.
pub spec fn Books.has_sound_ids(self) -> Bool {
  every id: Id {
    @bills.count(bill => bill.id == id)
        + @payrolls.count(payroll => payroll.id == id)
        + @customers.sum(customer => customer.uses_of(id))
      <= (if id < @next_id { 1 } else { 0 })
  }
}

pub spec fn Customer.uses_of(self, id: Id) -> Int {
  @invoices.count(invoice => invoice.id == id) + (if @id == id { 1 } else { 0 })
}

// Whether these books are `before` with `change` made to each bill, and nothing else changed.
pub spec fn Books.has_bills_changed(self, before: Books, change: fn(Bill) -> Bill) -> Bool {
  self == Books { ..before, bills: @bills }
    and @bills.size == before.bills.size
    and every i, bill in @bills { bill == change(before.bills[i]) }
}

// A payroll whose date has passed still has to come out of the cash, so it counts today.
pub fn Payroll.forecast_day(self, today: Day) -> Day {
  claim result == if @day < today { today } else { @day }

  max(@day, today)
}

pub fn Customer.usual_day(self, invoice: Invoice) -> Day { invoice.due + @days_late }

// The day on which the forecast counts a customer's payment. Once the customer is later than
// usual, there's no telling when it will come, and it isn't counted at all.
pub fn Books.arrival(self, customer: Customer, invoice: Invoice, today: Day) -> Day? {
  claim (result is none) == (invoice.due + customer.days_late < today)
  claim if result is some(day) { day == invoice.due + customer.days_late + @extra_delay }

  usual_day = customer.usual_day(invoice)
  if usual_day < today { none } else { usual_day + @extra_delay }
}

// What a bill is called. Those of a run have the same supplier, so their due dates tell them apart.
pub fn Bill.title(self, today: Day) -> Text {
  if @run is none { @supplier } else { "{@supplier} (due {short_date(@terms.due, today)})" }
}

// The last day on which the bill can be paid without asking the supplier for more time.
pub fn Bill.last_free_day(self, today: Day) -> Day { max(@terms.last_grace_day(), today) }

// The last day of the discount, unless that has passed.
pub fn Bill.discount_day(self, today: Day) -> Day? {
  offer = try @terms.discount
  if offer.last_day >= today { offer.last_day } else { none }
}

// The day that the verdict set. If that has passed, the bill is still to pay, so it counts today.
pub fn Bill.decided_day(self, today: Day) -> Day? {
  claim result == if @verdict is some(:pay_on(day)) { some(max(day, today)) } else { none }

  match try @verdict {
    :pay_on(day) => max(day, today)
    :hold => none
  }
}
