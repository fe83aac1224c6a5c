// Taking money that has moved out of the books and into the cash, by a check-in's ticks or by Mark
// paid.
import ./books { Bill, Books, Customer, Id, Invoice, Payroll }
import ./days { Day, SavedDay }
import ./entry { refuse }
import ./forecast { Flow }
import ./money { Balance, Usd }

// Something in the books that can be ticked off. `change` is what that does to the cash, and
// `is_expected` is whether it should have happened by now. Only a receipt has an `invoice`.
pub data Item {
  key id: Id,
  flow: Flow,
  title: Text,
  day: Day,
  change: Usd,
  is_expected: Bool,
  invoice: Invoice? = none,
}

pub fn open_items(books: Books, today: Day) -> List<Item> {
  claim every ticked: List<Id> {
    books.cash + ticked_change(result, ticked) == settled_cash(books, ticked, today)
  }

  var items = books.bills.map(bill => bill_item(bill, today))
  for done, payroll in books.payrolls {
    invariant every ticked: List<Id> {
      ticked_change(items, ticked)
        == -ticked_bills(books.bills, ticked, today) - ticked_wages(books.payrolls[..done], ticked)
    }

    (id, day) = (payroll.id, payroll.day)
    items.push(Item {
      id,
      flow: :payroll,
      title: "Payroll",
      day,
      change: -payroll.amount,
      is_expected: day <= today,
    })
  }

  spec outgoing = items
  for done, customer in books.customers {
    invariant every ticked: List<Id> {
      ticked_change(items, ticked)
        == ticked_change(outgoing, ticked)
          + books.customers[..done].sum(earlier => ticked_receipts(earlier.invoices, ticked))
    }

    spec so_far = items
    for seen, invoice in customer.invoices {
      invariant every ticked: List<Id> {
        ticked_change(items, ticked)
          == ticked_change(so_far, ticked) + ticked_receipts(customer.invoices[..seen], ticked)
      }

      items.push(receipt_item(customer, invoice, today))
    }
  }

  items.sorted_by(item => item.day)
}

pub fn receipt_item(customer: Customer, invoice: Invoice, today: Day) -> Item {
  day = customer.usual_day(invoice)
  Item {
    id: invoice.id,
    flow: :receipt,
    title: customer.name,
    day,
    change: invoice.amount,
    is_expected: day <= today,
    invoice,
  }
}

// A bill is taken to have been paid on its verdict's day, or today if that's sooner.
fn bill_item(bill: Bill, today: Day) -> Item {
  planned: Day? = if bill.verdict is some(:pay_on(day)) { day } else { none }
  Item {
    id: bill.id,
    flow: :bill,
    title: bill.title(today),
    day: planned else bill.terms.due,
    change: -bill.terms.price_on(min(planned else today, today)),
    is_expected: planned is some(day) and day <= today,
  }
}

// The cash once the ticked items have moved, worked out from the books and not from `open_items`.
pub spec fn settled_cash(books: Books, ticked: [Id], today: Day) -> Usd {
  books.cash
    + books.customers.sum(customer => ticked_receipts(customer.invoices, ticked))
    - ticked_wages(books.payrolls, ticked)
    - ticked_bills(books.bills, ticked, today)
}

spec fn ticked_change(items: [Item], ticked: [Id]) -> Usd {
  items.sum(item => if ticked.has(item.id) { item.change } else { Usd(0) })
}

spec fn ticked_bills(bills: [Bill], ticked: [Id], today: Day) -> Usd {
  bills.sum(bill => if ticked.has(bill.id) { price_paid(bill, today) } else { Usd(0) })
}

spec fn ticked_receipts(invoices: [Invoice], ticked: [Id]) -> Usd {
  invoices.sum(invoice => if ticked.has(invoice.id) { invoice.amount } else { Usd(0) })
}

spec fn ticked_wages(payrolls: [Payroll], ticked: [Id]) -> Usd {
  payrolls.sum(payroll => if ticked.has(payroll.id) { payroll.amount } else { Usd(0) })
}

spec fn price_paid(bill: Bill, today: Day) -> Usd {
  bill.terms.price_on(if bill.verdict is some(:pay_on(day)) and day < today { day } else { today })
}

// Whether `after` has just those of `before`'s items that weren't ticked.
pub spec fn has_lost(after: Books, before: Books, ticked: [Id]) -> Bool {
  after.bills == before.bills.filter(bill => not ticked.has(bill.id))
    and after.payrolls == before.payrolls.filter(payroll => not ticked.has(payroll.id))
    and after.customers.size == before.customers.size
    and every i, customer in after.customers {
      was = before.customers[i]
      customer == Customer { ..was, invoices: customer.invoices }
        and customer.invoices == was.invoices.filter(invoice => not ticked.has(invoice.id))
    }
}

pub fn cash_after(books: Books, ticked: [Id], today: Day) -> Usd {
  claim result == settled_cash(books, ticked, today)

  books.cash + open_items(books, today).filter(item => ticked.has(item.id)).sum(item => item.change)
}

// Takes these items out of the books, and puts their money into the cash.
pub fn settle(edit books: Books, ticked: [Id], today: Day) {
  spec cash = settled_cash(old books, ticked, today)
  claim succeeds == (-1_000_000_000_000 <= cash <= 1_000_000_000_000)
  claim if fails {
    books == old books
  } else {
    books.cash == cash and has_lost(books, old books, ticked)
  }

  claim books == Books {
    ..old books,
    cash: books.cash,
    bills: books.bills,
    payrolls: books.payrolls,
    customers: books.customers,
  }

  // Ticking the same items again would move no more money.
  claim if succeeds { settled_cash(books, ticked, today) == books.cash }

  books.cash = as_balance(cash_after(books, ticked, today))
  strike_off(edit books, ticked)
}

// Each amount has a limit, but years of interest can still add up to more than can be saved.
fn as_balance(cash: Usd) -> Balance {
  Balance.of(cash) else fail refuse(
    "balance",
    "That would take the balance past $1 trillion, so nothing was changed.",
  )
}

pub fn strike_off(edit books: Books, ticked: [Id]) {
  claim has_lost(books, old books, ticked)

  books.bills.retain(bill => not ticked.has(bill.id))
  books.payrolls.retain(payroll => not ticked.has(payroll.id))
  for edit customer in books.customers {
    customer.invoices.retain(invoice => not ticked.has(invoice.id))
  }
}

// Settles one bill at today's price, whichever day its verdict named.
pub fn mark_paid(edit books: Books, id: Id, today: SavedDay) {
  claim never panics
  claim if fails or not (old books).bills.any(bill => bill.id == id) { books == old books }
  claim if (old books).bills.find_where(bill => bill.id == id) is some(at) {
    cash = (old books).cash - (old books).bills[at].terms.price_on(today)
    succeeds == (cash >= -1_000_000_000_000)
      and (fails or (books.cash == cash and books.bills == (old books).bills.without(at)))
  }

  claim books == Books { ..old books, cash: books.cash, bills: books.bills }

  index = books.bills.find_where(bill => bill.id == id) else return
  books.cash = as_balance(books.cash - books.bills[index].terms.price_on(today))
  books.bills.remove(index)
}
