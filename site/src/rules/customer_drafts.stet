// A customer, and a payment that's expected from one, as they're being typed. Saving either fails
// with the first problem, and then changes nothing.
import unicode
import ./books { Books, Customer, Id, Invoice }
import ./days { Day, date_of }
import ./entry { refuse }

// In both drafts, `id` is none for something new.
pub data CustomerDraft { id: Id? = none, name: Text = "", days_late: Text = "" }

pub data InvoiceDraft {
  customer_id: Id,
  id: Id? = none,
  note: Text = "",
  amount: Text = "",
  due: Text = "",
}

pub fn CustomerDraft.of(customer: Customer) -> CustomerDraft {
  CustomerDraft { id: customer.id, name: customer.name, days_late: "{customer.days_late}" }
}

pub fn CustomerDraft.save(self, edit books: Books) {
  claim if fails { books == old books }
  claim if (old books).has_sound_ids() { books.has_sound_ids() }

  name = entry.name("name", @name)
  key = unicode.name_key(name)
  if books.customers.any(other => other.id != @id and unicode.name_key(other.name) == key) {
    fail refuse("name", "There's already a customer with that name.")
  }

  days_late = entry.day_count("days-late", @days_late, 180)
  if books.customers.find_where(customer => customer.id == @id) is some(index) {
    edit customer = books.customers[index]
    (customer.name, customer.days_late) = (name, days_late)
  } else {
    id = books.take_id()
    books.customers.push(Customer { id, name, days_late })
  }
}

pub fn InvoiceDraft.of(customer: Customer, invoice: Invoice) -> InvoiceDraft {
  InvoiceDraft {
    customer_id: customer.id,
    id: invoice.id,
    note: invoice.note,
    amount: "{invoice.amount}",
    due: "{date_of(invoice.due)}",
  }
}

pub fn InvoiceDraft.save(self, edit books: Books, today: Day) {
  claim if fails { books == old books }
  claim if (old books).has_sound_ids() { books.has_sound_ids() }

  amount = entry.amount("amount", @amount)
  due = entry.day("due", @due, today)
  index = books.customers.find_where(customer => customer.id == @customer_id)
    else fail refuse("amount", "This customer has been deleted since the form was opened.")

  id = books.id_for(@id, books.customers[index].invoices.map(other => other.id))
  put_invoice(edit books.customers[index], Invoice { id, note: @note.trim(), due, amount })
}

// Adds an invoice, in place of any that has its id.
fn put_invoice(edit customer: Customer, invoice: Invoice) {
  claim customer.id == old customer.id
  claim every id: Id {
    customer.invoices.count(other => other.id == id)
      == if id == invoice.id { 1 } else { (old customer).invoices.count(other => other.id == id) }
  }

  customer.invoices.retain(other => other.id != invoice.id)
  customer.invoices.push(invoice)
  customer.invoices.sort_by(other => other.due)
}
