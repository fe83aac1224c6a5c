import ./bill_draft { BillDraft }
import ./customer_drafts { InvoiceDraft }
import ./fixtures { books_with, today }
import ./payroll_draft { PayrollDraft }

// The id, the run and the day of each item that a form adds, or none if it's refused.
fn added(kind: Str, rhythm: Rhythm, count: Str) -> List<(Int, Run, Day)>? {
  before = books_with([])
  var books = copy before
  (amount, day, customer) = ("5", "2027-03-05", before.customers[0])
  {
    match kind {
      "bill" =>
        BillDraft { supplier: "Acme", amount, due: day, rhythm, count }.save(edit books, today)
      "payroll" => PayrollDraft { amount, day, rhythm, count }.save(edit books, today)
      else => InvoiceDraft { customer, amount, due: day, rhythm, count }.save(edit books, today)
    }
  } catch _ {
    expect books == before
    return none
  }

  all: List<(Int, Run, Day)> = books.bills.map(
    bill => (Int(bill.id), bill.run, Day(bill.terms.due))
  )
    + books.payrolls.map(payroll => (Int(payroll.id), payroll.run, Day(payroll.day)))
    + books.customers[0].invoices.map(invoice => (Int(invoice.id), invoice.run, Day(invoice.due)))
  all.filter(item => item.0 >= before.next_id)
}

test "bills and payments repeat just as payrolls do, and within the same limits" {
  (rhythm, count) = (each(Rhythm.all), each("", "0", "1", "2", "12", "13", "52", "53", "54"))
  expect added(each("bill", "payment"), rhythm, count) == added("payroll", rhythm, count)
}

test "a run has the id of its first item, and its ids rise with its days" {
  expect added("bill", :weekly, "3")
    == [(103, some(103), today + 4), (104, some(103), today + 11), (105, some(103), today + 18)]
}

test "one item alone makes no run" {
  (rhythm, count) = each((Rhythm.once, "4"), (Rhythm.weekly, "1"))
  expect added("bill", rhythm, count) == [(103, none, today + 4)]
}
