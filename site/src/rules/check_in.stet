// The Monday check-in's form, which ticks off the money that has moved and brings the balance and
// the cushion up to date.
import ./books { Books, Id, Invoice }
import ./days { Day, is_weekday, weekday_from }
import ./entry { out_of_date }
import ./money { Balance, Usd, read_dollars }
import ./settling { Item, cash_after, has_lost, open_items, settle, settled_cash, strike_off }

// `listed` has the items as the form found them. A blank `balance` accepts the one that follows
// from the ticks. `original_cushion` is what that field started with. `is_first` is whether the
// form opened by itself, as the books were cleared. The last two fields are the founder's answer to
// a Question: by how much the balance is rightly higher, and which payments haven't come in.
pub data CheckInDraft {
  listed: List<Item>,
  ticked: List<Id>,
  balance: Text = "",
  cushion: Text,
  original_cushion: Text,
  is_first: Bool = false,
  accepted_excess: Usd = 0,
  not_received: List<Invoice> = [],
}

// Only payroll can be trusted to have happened by itself, so nothing else starts out ticked.
pub fn CheckInDraft.of(books: Books, today: Day) -> CheckInDraft {
  // The bank has had a whole working day in which to send whatever starts out ticked.
  claim every id: Id {
    result.ticked.has(id) == any payroll in books.payrolls {
      payroll.id == id and any day in payroll.day..today { is_weekday(day) }
    }
  }

  // Nothing has been changed or answered yet.
  claim result.cushion == result.original_cushion and not result.is_first
  claim result.accepted_excess == 0 and result.not_received.is_empty()

  cushion = if books.cushion > 0 { "{books.cushion}" } else { "" }
  sent = books.payrolls.filter(payroll => weekday_from(payroll.day) < today)
  CheckInDraft {
    listed: open_items(books, today),
    ticked: sent.map(payroll => payroll.id),
    cushion,
    original_cushion: cushion,
  }
}

// A typed balance is higher than expected. Is money that was paid still in it, or has any of these
// payments come in? There may be none to list.
pub data Question { balance: Balance, payments: List<Invoice> }

// Fails with the first problem, or else with a question, and then changes nothing.
pub fn CheckInDraft.save(self, edit books: Books, today: Day) {
  claim if fails {
    books == old books
  } else {
    has_lost(books, old books, @ticked) and books.cash_day == today
  }

  // Whatever another tab has saved meanwhile stays, unless this form changed it too.
  claim books == Books {
    ..old books,
    cash: books.cash,
    cash_day: books.cash_day,
    cushion: books.cushion,
    bills: books.bills,
    payrolls: books.payrolls,
    customers: books.customers,
  }

  claim if fails or read_dollars(@cushion) == read_dollars(@original_cushion) {
    books.cushion == old books.cushion
  } else {
    books.cushion == entry.optional_amount("cushion", @cushion)
  }

  // The bank's own figure has the ticked sums in it already, so they aren't added again.
  claim if succeeds {
    if @balance.is_blank() {
      books.cash == settled_cash(old books, @ticked, today)
    } else {
      books.cash == entry.balance("balance", @balance)
    }
  }

  // No cash appears that the founder hasn't vouched for, apart from the first in cleared books.
  claim if succeeds and books.cash > settled_cash(old books, @ticked, today) {
    books.cash <= settled_cash(old books, @ticked, today) + @accepted_excess
      or (@is_first and (old books).is_cleared())
  }

  // A balance that's higher than expected may have a payment in it, which mustn't count again.
  claim if succeeds and books.cash > settled_cash(old books, @ticked, today) {
    every customer in books.customers {
      every invoice in customer.invoices {
        books.arrival(customer, invoice, today) is none or @not_received.has(invoice)
      }
    }
  }

  if @has_stray_tick(books, today) { fail out_of_date("balance") }
  typed: Balance? = if @balance.is_blank() { none } else { entry.balance("balance", @balance) }
  cushion = entry.optional_amount("cushion", @cushion)
  if typed is some(cash) {
    (excess, payments) = (cash - cash_after(books, @ticked, today), awaited(books, @ticked, today))
    is_answered = excess <= @accepted_excess and payments.all(payment => @not_received.has(payment))

    // Another tab may have filled the books since they were cleared.
    is_first_balance = @is_first and books.is_cleared()
    if excess > 0 and not is_answered and not is_first_balance {
      fail Question { balance: cash, payments }
    }

    books.cash = cash
    strike_off(edit books, @ticked)
  } else {
    settle(edit books, @ticked, today)
  }

  books.cash_day = today
  if read_dollars(@cushion) != read_dollars(@original_cushion) { books.cushion = cushion }
}

// The customers' payments that are still expected, even past the forecast's end, and aren't ticked.
fn awaited(books: Books, ticked: [Id], today: Day) -> List<Invoice> {
  books.customers.flat_map(customer => customer.invoices.filter(invoice => {
    books.arrival(customer, invoice, today) is not none and not ticked.has(invoice.id)
  }))
}

// Whether a ticked id is now that of some item that the form didn't list when it was opened.
fn CheckInDraft.has_stray_tick(self, books: Books, today: Day) -> Bool {
  open_items(books, today).any(item => {
    @ticked.has(item.id)
      and not @listed.any(
        was => (was.id, was.flow, was.title, was.day) == (item.id, item.flow, item.title, item.day)
      )
  })
}
