// The Monday check-in: ticking off the money that has moved, and bringing the balance up to date.
import ./books { Bill, Books, Customer, Id, Invoice, Payroll }
import ./days { Day, SavedDay, is_weekday, weekday_from }
import ./entry { out_of_date, refuse }
import ./forecast { Flow }
import ./money { Balance, Usd, read_dollars }

// Something in the books that can be ticked off. `change` is what that does to the cash, and
// `is_expected` is whether it should have happened by now.
pub data Item { key id: Id, flow: Flow, title: Text, day: Day, change: Usd, is_expected: Bool }

pub fn open_items(books: Books, today: Day) -> List<Item> {
  claim every ticked: List<Id> {
    books.cash + ticked_change(result, ticked) == settled_cash(books, ticked, today)
  }

  var items = books.bills.map(bill => bill_item(bill, today))
  for done, payroll in books.payrolls {
    invariant every ticked: List<Id> {
      ticked_change(items, ticked)
        == -ticked_bills(books.bills, ticked, today) - ticked_wages(books.payrolls[..done], ticked)
    }

    (id, day) = (payroll.id, payroll.day)
    items.push(Item {
      id,
      flow: :payroll,
      title: "Payroll",
      day,
      change: -payroll.amount,
      is_expected: day <= today,
    })
  }

  spec outgoing = items
  for done, customer in books.customers {
    invariant every ticked: List<Id> {
      ticked_change(items, ticked)
        == ticked_change(outgoing, ticked)
          + books.customers[..done].sum(earlier => ticked_receipts(earlier.invoices, ticked))
    }

    spec so_far = items
    for seen, invoice in customer.invoices {
      invariant every ticked: List<Id> {
        ticked_change(items, ticked)
          == ticked_change(so_far, ticked) + ticked_receipts(customer.invoices[..seen], ticked)
      }

      (id, day) = (invoice.id, customer.usual_day(invoice))
      items.push(Item {
        id,
        flow: :receipt,
        title: customer.name,
        day,
        change: invoice.amount,
        is_expected: day <= today,
      })
    }
  }

  items.sorted_by(item => item.day)
}

// A bill is taken to have been paid on its verdict's day, or today if that's sooner.
fn bill_item(bill: Bill, today: Day) -> Item {
  planned: Day? = if bill.verdict is some(:pay_on(day)) { day } else { none }
  Item {
    id: bill.id,
    flow: :bill,
    title: bill.title(today),
    day: planned else bill.terms.due,
    change: -bill.terms.price_on(min(planned else today, today)),
    is_expected: planned is some(day) and day <= today,
  }
}

// The cash once the ticked items have moved, worked out from the books and not from `open_items`.
spec fn settled_cash(books: Books, ticked: [Id], today: Day) -> Usd {
  books.cash
    + books.customers.sum(customer => ticked_receipts(customer.invoices, ticked))
    - ticked_wages(books.payrolls, ticked)
    - ticked_bills(books.bills, ticked, today)
}

spec fn ticked_change(items: [Item], ticked: [Id]) -> Usd {
  items.sum(item => if ticked.has(item.id) { item.change } else { Usd(0) })
}

spec fn ticked_bills(bills: [Bill], ticked: [Id], today: Day) -> Usd {
  bills.sum(bill => if ticked.has(bill.id) { price_paid(bill, today) } else { Usd(0) })
}

spec fn ticked_receipts(invoices: [Invoice], ticked: [Id]) -> Usd {
  invoices.sum(invoice => if ticked.has(invoice.id) { invoice.amount } else { Usd(0) })
}

spec fn ticked_wages(payrolls: [Payroll], ticked: [Id]) -> Usd {
  payrolls.sum(payroll => if ticked.has(payroll.id) { payroll.amount } else { Usd(0) })
}

spec fn price_paid(bill: Bill, today: Day) -> Usd {
  bill.terms.price_on(if bill.verdict is some(:pay_on(day)) and day < today { day } else { today })
}

// Whether `after` has just those of `before`'s items that weren't ticked.
spec fn has_lost(after: Books, before: Books, ticked: [Id]) -> Bool {
  after.bills == before.bills.filter(bill => not ticked.has(bill.id))
    and after.payrolls == before.payrolls.filter(payroll => not ticked.has(payroll.id))
    and after.customers.size == before.customers.size
    and every i, customer in after.customers {
      was = before.customers[i]
      customer == Customer { ..was, invoices: customer.invoices }
        and customer.invoices == was.invoices.filter(invoice => not ticked.has(invoice.id))
    }
}

pub fn cash_after(books: Books, ticked: [Id], today: Day) -> Usd {
  claim result == settled_cash(books, ticked, today)

  books.cash + open_items(books, today).filter(item => ticked.has(item.id)).sum(item => item.change)
}

// Takes these items out of the books, and puts their money into the cash.
pub fn settle(edit books: Books, ticked: [Id], today: Day) {
  spec cash = settled_cash(old books, ticked, today)
  claim succeeds == (-1_000_000_000_000 <= cash <= 1_000_000_000_000)
  claim if fails {
    books == old books
  } else {
    books.cash == cash and has_lost(books, old books, ticked)
  }

  claim books == Books {
    ..old books,
    cash: books.cash,
    bills: books.bills,
    payrolls: books.payrolls,
    customers: books.customers,
  }

  // Ticking the same items again would move no more money.
  claim if succeeds { settled_cash(books, ticked, today) == books.cash }

  books.cash = as_balance(cash_after(books, ticked, today))
  strike_off(edit books, ticked)
}

// Each amount has a limit, but years of interest can still add up to more than can be saved.
fn as_balance(cash: Usd) -> Balance {
  Balance.of(cash) else fail refuse(
    "balance",
    "That would take the balance past $1 trillion, so nothing was changed.",
  )
}

fn strike_off(edit books: Books, ticked: [Id]) {
  claim has_lost(books, old books, ticked)

  books.bills.retain(bill => not ticked.has(bill.id))
  books.payrolls.retain(payroll => not ticked.has(payroll.id))
  for edit customer in books.customers {
    customer.invoices.retain(invoice => not ticked.has(invoice.id))
  }
}

// Settles one bill at today's price, whichever day its verdict named.
pub fn pay_today(edit books: Books, id: Id, today: SavedDay) {
  claim never panics
  claim if fails or not (old books).bills.any(bill => bill.id == id) { books == old books }
  claim if (old books).bills.find_where(bill => bill.id == id) is some(at) {
    cash = (old books).cash - (old books).bills[at].terms.price_on(today)
    succeeds == (cash >= -1_000_000_000_000)
      and (fails or (books.cash == cash and books.bills == (old books).bills.without(at)))
  }

  claim books == Books { ..old books, cash: books.cash, bills: books.bills }

  index = books.bills.find_where(bill => bill.id == id) else return
  books.cash = as_balance(books.cash - books.bills[index].terms.price_on(today))
  books.bills.remove(index)
}

// `listed` has the items as the form found them. A blank `balance` accepts the one that follows
// from the ticks. `original_cushion` is what that field started with. `is_first` is whether the
// form opened by itself, as the books were cleared. The last two fields are the founder's answer to
// a Question: by how much the balance is rightly higher, and which payments haven't come in.
pub data CheckInDraft {
  listed: List<Item>,
  ticked: List<Id>,
  balance: Text = "",
  cushion: Text,
  original_cushion: Text,
  is_first: Bool = false,
  accepted_excess: Usd = 0,
  not_received: List<Invoice> = [],
}

// Only payroll can be trusted to have happened by itself, so nothing else starts out ticked.
pub fn CheckInDraft.of(books: Books, today: Day) -> CheckInDraft {
  // The bank has had a whole working day in which to send whatever starts out ticked.
  claim every id: Id {
    result.ticked.has(id) == any payroll in books.payrolls {
      payroll.id == id and any day in payroll.day..today { is_weekday(day) }
    }
  }

  // Nothing has been changed or answered yet.
  claim result.cushion == result.original_cushion and not result.is_first
  claim result.accepted_excess == 0 and result.not_received.is_empty()

  cushion = if books.cushion > 0 { "{books.cushion}" } else { "" }
  sent = books.payrolls.filter(payroll => weekday_from(payroll.day) < today)
  CheckInDraft {
    listed: open_items(books, today),
    ticked: sent.map(payroll => payroll.id),
    cushion,
    original_cushion: cushion,
  }
}

// A typed balance is higher than expected. Is money that was paid still in it, or has any of these
// payments come in? There may be none to list.
pub data Question { balance: Balance, payments: List<Invoice> }

// Fails with the first problem, or else with a question, and then changes nothing.
pub fn CheckInDraft.save(self, edit books: Books, today: Day) {
  claim if fails {
    books == old books
  } else {
    has_lost(books, old books, @ticked) and books.cash_day == today
  }

  // Whatever another tab has saved meanwhile stays, unless this form changed it too.
  claim books == Books {
    ..old books,
    cash: books.cash,
    cash_day: books.cash_day,
    cushion: books.cushion,
    bills: books.bills,
    payrolls: books.payrolls,
    customers: books.customers,
  }

  claim if fails or read_dollars(@cushion) == read_dollars(@original_cushion) {
    books.cushion == old books.cushion
  } else {
    books.cushion == entry.optional_amount("cushion", @cushion)
  }

  // The bank's own figure has the ticked sums in it already, so they aren't added again.
  claim if succeeds {
    if @balance.is_blank() {
      books.cash == settled_cash(old books, @ticked, today)
    } else {
      books.cash == entry.balance("balance", @balance)
    }
  }

  // No cash appears that the founder hasn't vouched for, apart from the first in cleared books.
  claim if succeeds and books.cash > settled_cash(old books, @ticked, today) {
    books.cash <= settled_cash(old books, @ticked, today) + @accepted_excess
      or (@is_first and (old books).is_cleared())
  }

  // A balance that's higher than expected may have a payment in it, which mustn't count again.
  claim if succeeds and books.cash > settled_cash(old books, @ticked, today) {
    every customer in books.customers {
      every invoice in customer.invoices {
        books.arrival(customer, invoice, today) is none or @not_received.has(invoice)
      }
    }
  }

  if @has_stray_tick(books, today) { fail out_of_date("balance") }
  typed: Balance? = if @balance.is_blank() { none } else { entry.balance("balance", @balance) }
  cushion = entry.optional_amount("cushion", @cushion)
  if typed is some(cash) {
    (excess, payments) = (cash - cash_after(books, @ticked, today), awaited(books, @ticked, today))
    is_answered = excess <= @accepted_excess and payments.all(payment => @not_received.has(payment))

    // Another tab may have filled the books since they were cleared.
    is_first_balance = @is_first and books.is_cleared()
    if excess > 0 and not is_answered and not is_first_balance {
      fail Question { balance: cash, payments }
    }

    books.cash = cash
    strike_off(edit books, @ticked)
  } else {
    settle(edit books, @ticked, today)
  }

  books.cash_day = today
  if read_dollars(@cushion) != read_dollars(@original_cushion) { books.cushion = cushion }
}

// The customers' payments that are still expected, even past the forecast's end, and aren't ticked.
fn awaited(books: Books, ticked: [Id], today: Day) -> List<Invoice> {
  books.customers.flat_map(customer => customer.invoices.filter(invoice => {
    books.arrival(customer, invoice, today) is not none and not ticked.has(invoice.id)
  }))
}

// Whether a ticked id is now that of some item that the form didn't list when it was opened.
fn CheckInDraft.has_stray_tick(self, books: Books, today: Day) -> Bool {
  open_items(books, today).any(item => {
    @ticked.has(item.id)
      and not @listed.any(
        was => (was.id, was.flow, was.title, was.day) == (item.id, item.flow, item.title, item.day)
      )
  })
}
