// A customer, and a payment that's expected from one, as they're being typed. Saving either fails
// with the first problem, and then changes nothing.
import unicode
import ./books { Books, Customer, Id, Invoice }
import ./days { Day, date_of }
import ./entry { out_of_date, refuse }
import ./runs { Reach, Rhythm, new_run, passed_on, run_days }

// In both drafts, `original` is the item as the form found it, or none for something new.
pub data CustomerDraft { original: Customer? = none, name: Text = "", days_late: Text = "" }

pub data InvoiceDraft {
  customer: Customer,
  original: Invoice? = none,
  note: Text = "",
  amount: Text = "",
  due: Text = "",
  rhythm: Rhythm = :once,
  count: Text = "4",
  reach: Reach = :just_this,
}

pub fn CustomerDraft.of(customer: Customer) -> CustomerDraft {
  CustomerDraft { original: customer, name: customer.name, days_late: "{customer.days_late}" }
}

pub fn CustomerDraft.save(self, edit books: Books) {
  claim if fails { books == old books }
  claim if (old books).has_sound_ids() { books.has_sound_ids() }

  // An edit never brings back a customer who has gone, and is never saved over another.
  claim @original is none or books.customers.size == old books.customers.size
  claim every other in (old books).customers {
    books.customers.has(other)
      or (@original is some(was) and other == Customer { ..was, invoices: other.invoices })
  }

  name = entry.name("name", @name)
  index: Size? = if @original is some(was) {
    place_of(books, was) else fail out_of_date("name")
  } else {
    none
  }

  key = unicode.name_key(name)
  if books.customers.any(
    other => other.id != @original?.id and unicode.name_key(other.name) == key
  ) {
    fail refuse("name", "There's already a customer with that name.")
  }

  days_late = entry.day_count("days-late", @days_late, 180)
  if index is some(at) {
    edit customer = books.customers[at]
    (customer.name, customer.days_late) = (name, days_late)
  } else {
    id = books.take_id()
    books.customers.push(Customer { id, name, days_late })
  }
}

// Where this customer is in the books, unless more than their invoices has changed.
fn place_of(books: Books, customer: Customer) -> Size? {
  books.customers.find_where(
    other => other.id == customer.id
      and other.name == customer.name
      and other.days_late == customer.days_late
  )
}

pub fn InvoiceDraft.of(customer: Customer, invoice: Invoice) -> InvoiceDraft {
  InvoiceDraft {
    customer,
    original: invoice,
    note: invoice.note,
    amount: "{invoice.amount}",
    due: "{date_of(invoice.due)}",
  }
}

pub fn InvoiceDraft.save(self, edit books: Books, today: Day) {
  claim if fails { books == old books }
  claim if (old books).has_sound_ids() { books.has_sound_ids() }

  // A payment that has been ticked off is in the cash, so an edit must never bring it back.
  claim if succeeds and @original is some(was) {
    any customer in (old books).customers {
      customer.id == @customer.id and customer.invoices.has(was)
    }
  }

  // No other payment is changed, unless it's a later one that the edit is for.
  claim books == Books { ..old books, customers: books.customers, next_id: books.next_id }
  claim if @original is some(was) {
    every i, customer in (old books).customers {
      every other in customer.invoices {
        books.customers[i].invoices.has(other)
          or other.id == was.id
          or @reach.goes_on_to(was.place(), other.place())
      }
    }
  }

  amount = entry.amount("amount", @amount)
  due = entry.day("due", @due, @original?.due, today)
  index = place_of(books, @customer) else fail out_of_date("amount")
  note = @note.trim()
  if @original is some(was) {
    apply_edit(edit books.customers[index], was, Invoice { ..was, note, due, amount }, @reach)
  } else {
    days = run_days(due, @rhythm, @count, today)
    add_run(edit books, index, Invoice { id: 0, note, due, amount }, days)
  }
}

// Gives the customer at `index` a payment like `first` for each of these due dates.
fn add_run(edit books: Books, index: Size, first: Invoice, days: [Day]) {
  run = new_run(books, days)
  for due in days {
    id = books.take_id()
    put_invoice(edit books.customers[index], Invoice { ..first, id, due, run })
  }
}

// Puts `now` in place of `was`, and passes the change on to the later ones that it's for.
fn apply_edit(edit customer: Customer, was: Invoice, now: Invoice, reach: Reach) {
  proved require now.id == was.id
  claim succeeds == (old customer).invoices.has(was)
  claim if fails { customer == old customer }
  claim every id: Id { customer.uses_of(id) <= (old customer).uses_of(id) }
  claim every other in (old customer).invoices {
    customer.invoices.has(other)
      or other.id == was.id
      or reach.goes_on_to(was.place(), other.place())
  }

  if not customer.invoices.has(was) { fail out_of_date("amount") }
  customer.invoices = customer.invoices.map(other => {
    if reach.goes_on_to(was.place(), other.place()) { follow_edit(other, was, now) } else { other }
  })

  put_invoice(edit customer, now)
}

// A later payment of the run, once the form has taken an earlier one from `was` to `now`.
fn follow_edit(later: Invoice, was: Invoice, now: Invoice) -> Invoice {
  Invoice {
    ..later,
    note: passed_on(later.note, was.note, now.note),
    amount: passed_on(later.amount, was.amount, now.amount),
  }
}

// Adds an invoice, in place of any that has its id.
fn put_invoice(edit customer: Customer, invoice: Invoice) {
  claim customer.id == old customer.id
  claim every id: Id {
    customer.invoices.count(other => other.id == id)
      == if id == invoice.id { 1 } else { (old customer).invoices.count(other => other.id == id) }
  }

  customer.invoices.retain(other => other.id != invoice.id)
  customer.invoices.push(invoice)
  customer.invoices.sort_by(other => other.due)
}
