import time
import ./bill_draft { BillDraft }
import ./books { Bill }
import ./customer_drafts { InvoiceDraft }
import ./fixtures { books_with, today }
import ./payroll_draft { PayrollDraft }

// The id, the run and the day of each item that a form adds, or none if it's refused.
fn added(kind: Str, rhythm: Rhythm, count: Str) -> List<(Int, Run, Day)>? {
  before = books_with([])
  var books = copy before
  (amount, day, customer) = ("5", "2027-03-05", before.customers[0])
  {
    match kind {
      "bill" =>
        _ = BillDraft { supplier: "Acme", amount, due: day, rhythm, count }.save(edit books, today)
      "payroll" => PayrollDraft { amount, day, rhythm, count }.save(edit books, today)
      else => InvoiceDraft { customer, amount, due: day, rhythm, count }.save(edit books, today)
    }
  } catch _ {
    expect books == before
    return none
  }

  all: List<(Int, Run, Day)> = books.bills.map(
    bill => (Int(bill.id), bill.run, Day(bill.terms.due))
  )
    + books.payrolls.map(payroll => (Int(payroll.id), payroll.run, Day(payroll.day)))
    + books.customers[0].invoices.map(invoice => (Int(invoice.id), invoice.run, Day(invoice.due)))
  all.filter(item => item.0 >= before.next_id)
}

test "bills and payments repeat just as payrolls do, and within the same limits" {
  (rhythm, count) = (each(Rhythm.all), each("", "0", "1", "2", "12", "13", "52", "53", "54"))
  expect added(each("bill", "payment"), rhythm, count) == added("payroll", rhythm, count)
}

test "a run has the id of its first item, and its ids rise with its days" {
  expect added("bill", :weekly, "3")
    == [(103, some(103), today + 4), (104, some(103), today + 11), (105, some(103), today + 18)]
}

test "one item alone makes no run" {
  (rhythm, count) = each((Rhythm.once, "4"), (Rhythm.weekly, "1"))
  expect added("bill", rhythm, count) == [(103, none, today + 4)]
}

type Pick = Int where 0 <= it <= 3

// Something that the founder might type into a bill's form. Days count from the form's due date.
type Typing =
  | supplier(Pick)
  | note(Pick)
  | amount(Pick)
  | due(Pick)
  | percent(Pick)
  | days_early(Pick)
  | discount(Pick)
  | grace(Pick)
  | fee(Pick)
  | interest(Pick)
  | critical

fn day_in(typed: Str) -> Day? { time.Date.parse(typed).map(date => date.day_number()) }

fn early_by(draft: BillDraft, days: Int) -> Text {
  "{date_of((day_in(draft.due) else panic("the due date is never cleared")) - days)}"
}

fn type_into(edit draft: BillDraft, typing: Typing) {
  match typing {
    :supplier(pick) => draft.supplier = "Supplier {pick}"
    :note(pick) => draft.note = "Note {pick}"
    :amount(pick) => draft.amount = "{pick + 5}.00"
    :due(pick) => draft.due = early_by(draft, (pick - 2) * 6)
    :percent(pick) => draft.discount = "{pick + 1}"
    :days_early(pick) => draft.discount_until = early_by(draft, pick * 5)
    :discount(0) => (draft.discount, draft.discount_until) = ("", "")
    :discount(pick) =>
      (draft.discount, draft.discount_until) = ("{pick}", early_by(draft, pick * 5))
    :grace(pick) => draft.grace_days = if pick == 0 { "" } else { "{pick}" }
    :fee(pick) => draft.flat_fee = if pick == 0 { "" } else { "{pick}.00" }
    :interest(pick) => draft.monthly_interest = if pick == 0 { "" } else { "{pick}" }
    :critical => draft.is_critical = not draft.is_critical
  }
}

// A later bill's own form, with each field typed in that differs between `opened` and `typed`.
fn retyped(later: Bill, opened: BillDraft, typed: BillDraft) -> BillDraft {
  var draft = BillDraft.of(later)
  if typed.supplier != opened.supplier { draft.supplier = typed.supplier }
  if typed.note != opened.note { draft.note = typed.note }
  if typed.amount != opened.amount { draft.amount = typed.amount }
  if typed.discount != opened.discount { draft.discount = typed.discount }
  if typed.grace_days != opened.grace_days { draft.grace_days = typed.grace_days }
  if typed.flat_fee != opened.flat_fee { draft.flat_fee = typed.flat_fee }
  if typed.monthly_interest != opened.monthly_interest {
    draft.monthly_interest = typed.monthly_interest
  }

  if typed.is_critical != opened.is_critical { draft.is_critical = typed.is_critical }
  if typed.discount_until != opened.discount_until {
    draft.discount_until = match (day_in(typed.due), day_in(typed.discount_until)) {
      (some(due), some(last_day)) => early_by(draft, due - last_day)
      else => ""
    }
  }

  draft
}

fn is_saved(draft: BillDraft, edit books: Books) -> Bool {
  _ = draft.save(edit books, today) catch _ { return false }
  true
}

// Two runs of four weekly bills, which are alike.
fn two_runs() -> Books {
  var books = books_with([])
  draft = BillDraft {
    supplier: "Acme",
    amount: "5",
    due: "2027-03-25",
    discount: "2",
    discount_until: "2027-03-15",
    rhythm: :weekly,
  }

  for _ in 0..2 { _ = draft.save(edit books, today) }
  books
}

test "this and later ones is the same as editing each alone, or else it changes nothing" (
  earlier_edits: List<(Pick, Typing)>,
  chosen: Pick,
  typings: List<Typing>,
) {
  var books = two_runs()
  for (index, typing) in earlier_edits {
    var draft = BillDraft.of(books.bills[index])
    type_into(edit draft, typing)
    _ = is_saved(draft, edit books)
  }

  for edit bill in books.bills { (bill.verdict, bill.is_refused) = (:pay_on(today), true) }
  opened = BillDraft.of(books.bills[chosen])
  var typed = copy opened
  for typing in typings { type_into(edit typed, typing) }

  var alone = copy books
  var is_accepted = is_saved(typed, edit alone)
  for later in books.bills[chosen + 1..4] {
    is_accepted = is_accepted and is_saved(retyped(later, opened, typed), edit alone)
  }

  var together = copy books
  expect is_saved(BillDraft { ..typed, reach: :this_and_later }, edit together) == is_accepted
  expect together == if is_accepted { alone } else { books }
}

test "a discount's rate can't be passed on to a bill that has no discount" {
  var books = two_runs()
  books.bills[2].terms.discount = none
  draft = BillDraft { ..BillDraft.of(books.bills[0]), discount: "3", reach: :this_and_later }
  expect draft.save(edit books, today) fails entry.Problem {
    field: "discount",
    message: "Nothing was saved, because of the one due Apr 8. It has no discount to change.",
  }
}

test "a discount's last day isn't passed on if a later bill's would be over a year ahead" {
  var books = two_runs()
  books.bills[2].terms.due = today + 400
  draft = BillDraft {
    ..BillDraft.of(books.bills[0]),
    discount_until: "2027-03-20",
    reach: :this_and_later,
  }

  expect draft.save(edit books, today) fails entry.Problem {
    field: "discount-until",
    message: "Nothing was saved, because of the one due Apr 4, 2028. Enter a date within the next year.",
  }
}

test "an amount that's only written another way isn't a change" {
  var books = two_runs()
  books.bills[2].terms.amount = 9
  before = copy books
  draft = BillDraft { ..BillDraft.of(books.bills[0]), amount: "$5", reach: :this_and_later }
  _ = draft.save(edit books, today)
  expect books == before
}
