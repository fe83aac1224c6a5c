// The Monday check-in's form, which ticks off the money that has moved and brings the balance and
// the cushion up to date.
import ./books { Books, Id, Invoice }
import ./days { Day, is_weekday, weekday_from }
import ./entry { out_of_date }
import ./money { Amount, Balance, Usd, read_dollars }
import ./settling {
  Item, cash_after, has_lost, open_items, receipt_item, settle, settled_cash, strike_off,
}

// `listed` has the items that may be ticked, as the form found them. A blank `balance` accepts the
// one that follows from the ticks. `original_cushion` is what that field started with. `is_first`
// is whether the form opened by itself, as the books were cleared.
pub data CheckInDraft {
  listed: List<Item>,
  ticked: List<Id>,
  balance: Text = "",
  cushion: Text,
  original_cushion: Text,
  is_first: Bool = false,
}

// Only payroll can be trusted to have happened by itself, so nothing else starts out ticked.
pub fn CheckInDraft.of(books: Books, today: Day) -> CheckInDraft {
  // The bank has had a whole working day in which to send whatever starts out ticked.
  claim every id: Id {
    result.ticked.has(id) == any payroll in books.payrolls {
      payroll.id == id and any day in payroll.day..today { is_weekday(day) }
    }
  }

  // Nothing has been changed yet.
  claim result.cushion == result.original_cushion and not result.is_first

  cushion = if books.cushion > 0 { "{books.cushion}" } else { "" }
  sent = books.payrolls.filter(payroll => weekday_from(payroll.day) < today)
  CheckInDraft {
    listed: open_items(books, today),
    ticked: sent.map(payroll => payroll.id),
    cushion,
    original_cushion: cushion,
  }
}

// A typed balance is higher than expected. Is money that was paid still in it, or has any of these
// payments come in? There may be none to list.
pub data Question { balance: Balance, payments: List<Item> }

// The founder's word that the balance is rightly higher by `excess`, and that these payments
// haven't come in.
pub data Answer { excess: Usd, not_received: List<Invoice> }

// This goes by id, so that the form can go on showing a payment as it now is in the books.
pub fn Question.is_about(self, item: Item) -> Bool { @payments.any(asked => asked.id == item.id) }

// What the founder has to say to keep the balance. `expected` is the one that follows from the
// ticks, which can change while the question is open.
pub fn Question.answer_needed(self, expected: Usd) -> Answer {
  Answer { excess: @balance - expected, not_received: @payments.filter_map(item => item.invoice) }
}

// Another tab may have lowered the cash, or added or changed a payment, since an answer was given.
fn Answer.covers(self, needed: Answer) -> Bool {
  needed.excess <= @excess and needed.not_received.all(invoice => @not_received.has(invoice))
}

// A question may list a payment that was added after the form was opened, which can then be ticked.
pub fn CheckInDraft.allow_ticks_for(edit self, question: Question) { @listed += question.payments }

// Fails with the first problem, or else with a question, and then changes nothing.
pub fn CheckInDraft.save(self, edit books: Books, today: Day, answer: Answer? = none) {
  claim if fails {
    books == old books
  } else {
    has_lost(books, old books, @ticked) and books.cash_day == today
  }

  // Whatever another tab has saved meanwhile stays, unless this form changed it too.
  claim books == Books {
    ..old books,
    cash: books.cash,
    cash_day: books.cash_day,
    cushion: books.cushion,
    bills: books.bills,
    payrolls: books.payrolls,
    customers: books.customers,
  }

  claim if fails or read_dollars(@cushion) == read_dollars(@original_cushion) {
    books.cushion == old books.cushion
  } else {
    books.cushion == entry.optional_amount("cushion", @cushion)
  }

  // The bank's own figure has the ticked sums in it already, so they aren't added again.
  claim if succeeds {
    if @balance.is_blank() {
      books.cash == settled_cash(old books, @ticked, today)
    } else {
      books.cash == entry.balance("balance", @balance)
    }
  }

  // No cash appears that the founder hasn't vouched for, apart from the first in cleared books.
  claim if succeeds and books.cash > settled_cash(old books, @ticked, today) {
    (answer is some(given) and books.cash <= settled_cash(old books, @ticked, today) + given.excess)
      or (@is_first and (old books).is_cleared())
  }

  // A balance that's higher than expected may have a payment in it, which mustn't count again.
  claim if succeeds and books.cash > settled_cash(old books, @ticked, today) {
    every customer in books.customers {
      every invoice in customer.invoices {
        books.arrival(customer, invoice, today) is none
          or (answer is some(given) and given.not_received.has(invoice))
      }
    }
  }

  if @has_stray_tick(books, today) { fail out_of_date("balance") }
  (balance, cushion) = (@typed_balance(), @changed_cushion())
  if balance is some(typed) and @question_about(typed, books, today, answer) is some(question) {
    fail question
  }

  record(edit books, @ticked, balance, cushion, today)
}

fn CheckInDraft.typed_balance(self) -> Balance? {
  if @balance.is_blank() { none } else { entry.balance("balance", @balance) }
}

// This is none if the field has what it started with, however that's written.
fn CheckInDraft.changed_cushion(self) -> Amount? {
  cushion = entry.optional_amount("cushion", @cushion)

  // A blank is saved as 0, but `read_dollars` gives none for it. So 0 in a blank field is a change,
  // and clears a cushion that another tab has saved.
  if read_dollars(@cushion) == read_dollars(@original_cushion) { none } else { cushion }
}

// What's still to be asked before this balance can be saved, if anything is.
fn CheckInDraft.question_about(
  self,
  balance: Balance,
  books: Books,
  today: Day,
  answer: Answer?,
) -> Question? {
  // Another tab may have filled the books since they were cleared.
  if @is_first and books.is_cleared() { return none }

  question = Question { balance, payments: awaited(books, @ticked, today) }
  needed = question.answer_needed(cash_after(books, @ticked, today))
  is_answered = answer is some(given) and given.covers(needed)
  if needed.excess > 0 and not is_answered { question } else { none }
}

// The customers' payments that are still expected, even past the forecast's end, and aren't ticked.
fn awaited(books: Books, ticked: [Id], today: Day) -> List<Item> {
  claim every customer in books.customers {
    every invoice in customer.invoices {
      books.arrival(customer, invoice, today) is none
        or ticked.has(invoice.id)
        or result.any(item => item.invoice == invoice)
    }
  }

  books.customers.flat_map(customer => {
    customer.invoices
      .filter(
        invoice => books.arrival(customer, invoice, today) is not none
          and not ticked.has(invoice.id)
      )
      .map(invoice => receipt_item(customer, invoice, today))
  })
}

// With no `balance`, the cash follows from the ticks. With no `cushion`, that stays as it is.
fn record(edit books: Books, ticked: [Id], balance: Balance?, cushion: Amount?, today: Day) {
  if balance is some(cash) {
    books.cash = cash
    strike_off(edit books, ticked)
  } else {
    settle(edit books, ticked, today)
  }

  books.cash_day = today
  if cushion is some(changed) { books.cushion = changed }
}

// Whether a ticked id is now that of some item that isn't among those `listed`.
fn CheckInDraft.has_stray_tick(self, books: Books, today: Day) -> Bool {
  open_items(books, today).any(item => {
    @ticked.has(item.id)
      and not @listed.any(
        was => (was.id, was.flow, was.title, was.day) == (item.id, item.flow, item.title, item.day)
      )
  })
}
