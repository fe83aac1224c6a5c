// What all the forms have in common. Each is opened on some books, and saved on what those books
// have become by then.
import ./bill_draft { BillDraft }
import ./books { Bill, Books, Customer, Invoice, Payroll }
import ./check_in { CheckInDraft }
import ./customer_drafts { CustomerDraft, InvoiceDraft }
import ./days { date_of }
import ./entry { Problem }
import ./fixtures { bill_of, books_with, terms_of, today, with_discount }
import ./payroll_draft { PayrollDraft }
import ./settling { open_items, settle }
import ./wide_books { wide_books }

// Something that has a form. A customer is listed without their invoices.
type Entry = bill(Bill) | payroll(Payroll) | customer(Customer) | invoice(Customer, Invoice)

fn entries(books: Books) -> List<Entry> {
  var all = books.bills.map(Entry.bill) + books.payrolls.map(Entry.payroll)
  for customer in books.customers {
    alone = Customer { ..customer, invoices: [] }
    all.push(:customer(alone))
    all += customer.invoices.map(invoice => Entry.invoice(alone, invoice))
  }

  all
}

// Returns whether the form was accepted.
fn save_as_opened(entry: Entry, edit books: Books) -> Bool {
  {
    match entry {
      :bill(bill) => _ = BillDraft.of(bill).save(edit books, today)
      :payroll(payroll) => PayrollDraft.of(payroll).save(edit books, today)
      :customer(customer) => CustomerDraft.of(customer).save(edit books)
      :invoice(customer, invoice) => InvoiceDraft.of(customer, invoice).save(edit books, today)
    }
  } catch _ {
    return false
  }

  true
}

// The books after a check-in, and other books whose ids are much the same.
fn changed_books(opened: Books, seed: u32) -> Books {
  if each(true, false) { return wide_books(seed, today) }
  var books = copy opened
  ticked = open_items(books, today).map(item => item.id).filter(id => (id + seed) % 2 == 0)
  settle(edit books, ticked, today)
  books
}

test "a form that's saved as it was opened changes nothing, whatever has happened since" (
  first_seed: u32,
  second_seed: u32,
) {
  // An agreement or a backup can put a date further ahead than a form would.
  opened = wide_books(first_seed, today + each(0, 400))
  later = changed_books(opened, second_seed)
  expected = entries(later)
  for entry in entries(opened) {
    var books = copy later
    is_saved = save_as_opened(entry, edit books)
    saved = entries(books)
    expect saved.size == expected.size and expected.all(other => saved.has(other))

    // A payroll can also be refused for having a twin.
    if expected.has(entry) and entry is not :payroll(_) { expect is_saved }
  }
}

test "a check-in keeps the cushion and all that isn't ticked, whatever has happened since" (
  first_seed: u32,
  second_seed: u32,
) {
  opened = wide_books(first_seed, today)
  later = changed_books(opened, second_seed)
  var books = copy later
  CheckInDraft.of(opened, today).save(edit books, today) catch _ {
    // Only something new in the books is a reason to refuse.
    expect books == later and entries(later).any(entry => not entries(opened).has(entry))
    return
  }

  expect books.cushion == later.cushion
  kept = entries(books)
  for entry in entries(later) {
    // Today is a Monday, so the last payroll that has surely gone is Friday's.
    was_ticked = entry is :payroll(payroll)
      and payroll.day <= today - 3
      and opened.payrolls.any(other => other.id == payroll.id and other.day == payroll.day)
    expect kept.has(entry) != was_ticked
  }
}

test "the one-year limit is on just the dates that are changed, in every form" {
  (far, typed) = (today + 500, "{date_of(today + each(367, 499))}")
  bill = bill_of(with_discount(terms_of(5, 500), 2, 500))
  payroll = Payroll { id: 1, day: far, amount: 7 }
  invoice = Invoice { id: 2, due: far, amount: 9 }
  customer = Customer { id: 3, name: "Slow Co", days_late: 0, invoices: [invoice] }
  opened = Books { ..books_with([bill]), payrolls: [payroll], customers: [customer] }
  var books = copy opened
  for entry in entries(opened) { expect save_as_opened(entry, edit books) }

  too_far = "Enter a date within the next year."
  expect BillDraft { ..BillDraft.of(bill), due: typed }.save(edit books, today) fails Problem {
    field: "due",
    message: too_far,
  }

  expect BillDraft { ..BillDraft.of(bill), discount_until: typed }.save(
    edit books,
    today,
  ) fails Problem { field: "discount-until", message: too_far }
  expect PayrollDraft { ..PayrollDraft.of(payroll), day: typed }.save(
    edit books,
    today,
  ) fails Problem { field: "day", message: too_far }
  expect InvoiceDraft { ..InvoiceDraft.of(customer, invoice), due: typed }.save(
    edit books,
    today,
  ) fails Problem { field: "due", message: too_far }
  expect books == opened
}
