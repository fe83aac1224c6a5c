// The Monday check-in: ticking off the money that has moved, and bringing the balance up to date.
import ./books { Bill, Books, Id }
import ./days { Day }
import ./entry { refuse }
import ./forecast { Flow }
import ./money { Balance, Usd }

// Something in the books that can be ticked off. `change` is what that does to the cash, and
// `is_expected` is whether it should have happened by now.
pub data Item { key id: Id, flow: Flow, title: Text, day: Day, change: Usd, is_expected: Bool }

pub fn open_items(books: Books, today: Day) -> List<Item> {
  var items = books.bills.map(bill => bill_item(bill, today))
  for payroll in books.payrolls {
    (id, day) = (payroll.id, payroll.day)
    items.push(Item {
      id,
      flow: :payroll,
      title: "Payroll",
      day,
      change: -payroll.amount,
      is_expected: day <= today,
    })
  }

  for customer in books.customers {
    for invoice in customer.invoices {
      (id, day) = (invoice.id, customer.usual_day(invoice))
      items.push(Item {
        id,
        flow: :receipt,
        title: customer.name,
        day,
        change: invoice.amount,
        is_expected: day <= today,
      })
    }
  }

  items.sorted_by(item => item.day)
}

// A bill is taken to have been paid on its verdict's day, or today if that's sooner.
fn bill_item(bill: Bill, today: Day) -> Item {
  planned: Day? = if bill.verdict is some(:pay_on(day)) { day } else { none }
  Item {
    id: bill.id,
    flow: :bill,
    title: bill.supplier,
    day: planned else bill.terms.due,
    change: -bill.terms.price_on(min(planned else today, today)),
    is_expected: planned is some(day) and day <= today,
  }
}

pub fn cash_after(books: Books, ticked: [Id], today: Day) -> Usd {
  books.cash + open_items(books, today).filter(item => ticked.has(item.id)).sum(item => item.change)
}

// Takes these items out of the books, and puts their money into the cash.
pub fn settle(edit books: Books, ticked: [Id], today: Day) {
  books.cash = as_balance(cash_after(books, ticked, today))
  strike_off(edit books, ticked)
}

// Each amount has a limit, but years of interest can still add up to more than can be saved.
fn as_balance(cash: Usd) -> Balance {
  Balance.of(cash) else fail refuse(
    "balance",
    "That would take the balance past $1 trillion, so nothing was changed.",
  )
}

fn strike_off(edit books: Books, ticked: [Id]) {
  books.bills.retain(bill => not ticked.has(bill.id))
  books.payrolls.retain(payroll => not ticked.has(payroll.id))
  for edit customer in books.customers {
    customer.invoices.retain(invoice => not ticked.has(invoice.id))
  }
}

// Settles one bill at today's price, whichever day its verdict named.
pub fn pay_today(edit books: Books, id: Id, today: Day) {
  index = books.bills.find_where(bill => bill.id == id) else return
  books.cash = as_balance(books.cash - books.bills[index].terms.price_on(today))
  books.bills.remove(index)
}

// A blank `balance` accepts the one that follows from the ticks.
pub data CheckInDraft { ticked: List<Id>, balance: Text = "", cushion: Text }

// Only payroll can be trusted to have happened by itself, so nothing else starts out ticked.
pub fn CheckInDraft.of(books: Books, today: Day) -> CheckInDraft {
  CheckInDraft {
    ticked: books.payrolls.filter(payroll => payroll.day < today).map(payroll => payroll.id),
    cushion: if books.cushion > 0 { "{books.cushion}" } else { "" },
  }
}

// Fails with the first problem, and then changes nothing.
pub fn CheckInDraft.save(self, edit books: Books, today: Day) {
  typed: Balance? = if @balance.is_blank() { none } else { entry.balance("balance", @balance) }
  cushion = entry.optional_amount("cushion", @cushion)
  if typed is some(cash) {
    books.cash = cash
    strike_off(edit books, @ticked)
  } else {
    settle(edit books, @ticked, today)
  }

  (books.cushion, books.cash_day) = (cushion, today)
}
