// The books as a file.
import json
import ./books { Books }

pub fn write_backup(books: Books) -> Text { json.pretty(json.encode(books)) }

// A file may have been edited by hand, and two items with one id would be changed together.
pub fn read_backup(text: Str) -> Books? {
  books = try json.try_decode<Books>(text)
  ids = books.bills.map(bill => bill.id)
    + books.payrolls.map(payroll => payroll.id)
    + books.customers.map(customer => customer.id)
    + books.customers.flat_map(customer => customer.invoices.map(invoice => invoice.id))
  if Set.of(ids).size == ids.size and ids.all(id => id < books.next_id) { books } else { none }
}
