// The books as a file.
import json
import ./books { Books, Id }
import ./days { Day }
import ./outlook { last_day_needed }

// These are far past what the page itself writes, even with a year of grace after a year's wait.
const most_forecast_days = 5 * 365
const most_ids_taken = 500_000_000

pub fn write_backup(books: Books) -> Text { json.pretty(json.encode(books)) }

// A file may have been edited by hand, and two items with one id would be changed together.
pub fn read_backup(text: Str, today: Day) -> Books? {
  claim if result is some(read) { read.has_sound_ids() }

  // There's room to go on using the books, with no date or id near the end of its range.
  claim if result is some(read) {
    last_day_needed(read, today) <= today + most_forecast_days
      and read.cash_day <= today + most_forecast_days
      and read.next_id <= most_ids_taken
  }

  books = try json.try_decode<Books>(text)
  latest = max(last_day_needed(books, today), books.cash_day)
  if latest > today + most_forecast_days or books.next_id > most_ids_taken { return none }
  ids = all_ids(books)
  if Set.of(ids).size == ids.size and ids.all(id => id < books.next_id) { books } else { none }
}

fn all_ids(books: Books) -> List<Id> {
  claim every id: Id {
    result.count(other => other == id)
      == books.bills.count(bill => bill.id == id)
        + books.payrolls.count(payroll => payroll.id == id)
        + books.customers.sum(customer => customer.uses_of(id))
  }

  var ids = books.bills.map(bill => bill.id) + books.payrolls.map(payroll => payroll.id)
  spec first = ids
  for done, customer in books.customers {
    invariant every id: Id {
      ids.count(other => other == id)
        == first.count(other => other == id)
          + books.customers[..done].sum(earlier => earlier.uses_of(id))
    }

    ids.push(customer.id)
    ids += customer.invoices.map(invoice => invoice.id)
  }

  ids
}
