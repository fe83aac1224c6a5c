// Small books for the tests. Days are given as a number of days from today.
import ./books { Bill, Books, Customer, Invoice, Payroll, PlanAhead }
import ./money { Amount, Percent, Rate, Usd }
import ./planner { make_plan }
import ./terms { Discount, Terms }
import ./wide_books { wide_books }

pub const today = 20_878  // Monday 1 March 2027

// There's $1,000 in the bank, a payroll takes $700 on day 10, and a customer pays $500 on day 20.
// So $300 is free for bills before day 20, and $800 from then on.
pub fn books_with(bills: [Bill]) -> Books {
  invoice = Invoice { id: 100, due: today + 15, amount: 500 }
  Books {
    cash: 1000,
    cash_day: today,
    bills: List.filled_by(bills.size, i => Bill { ..bills[i], id: i }),
    payrolls: [Payroll { id: 101, day: today + 10, amount: 700 }],
    customers: [Customer { id: 102, name: "Slow Co", days_late: 5, invoices: [invoice] }],
    next_id: 103,
  }
}

// Books that have no payroll and no customer.
pub fn with_cash(cash: Usd, bills: [Bill] = []) -> Books {
  Books { ..books_with(bills), cash, payrolls: [], customers: [] }
}

// A customer who's never late. Each payment is an amount and its day.
pub fn northwind(payments: [(Amount, Int)]) -> Customer {
  invoices = List.filled_by(payments.size, i => {
    (amount, due) = payments[i]
    Invoice { id: 100 - i, due: today + due, amount }
  })

  Customer { id: 102, name: "Northwind", days_late: 0, invoices }
}

pub fn terms_of(amount: Amount, due: Int) -> Terms { Terms { amount, due: today + due } }

pub fn bill_from(supplier: Str, terms: Terms) -> Bill { Bill { id: 0, supplier, terms } }

pub fn bill_of(terms: Terms) -> Bill { bill_from("Acme", terms) }

pub fn decided(terms: Terms, day: Int) -> Bill {
  Bill { ..bill_of(terms), verdict: :pay_on(today + day) }
}

pub fn with_discount(terms: Terms, percent: Percent, last_day: Int) -> Terms {
  Terms { ..terms, discount: Discount { percent, last_day: today + last_day } }
}

// The day that each bill is given in `books_with`. Day 4 is a Friday, and 5 and 6 are its weekend.
pub fn planned_days(bills: [Bill]) -> List<Int?> {
  make_plan(books_with(bills), today).slots.map(slot => slot.day.map(day => day - today))
}

// There's $1 billion in the bank, and five bills that cost $332 billion each, all to be paid today.
pub fn ruinous_books() -> Books {
  terms = Terms { ..terms_of(1_000_000_000, -9900), flat_fee: 1_000_000_000, monthly_interest: 100 }
  bills = List.filled_by(5, i => Bill { ..decided(terms, 0), supplier: "Lender {i + 1}" })
  Books { ..books_with(bills), cash: 1_000_000_000 }
}

// These generate books that are small and tight enough for the bills to compete for the cash.
type Offset = Int where -10 <= it <= 40
type Few = Int where 0 <= it <= 12
type Cents = Int where 0 <= it <= 60_000

pub data DrawnBill {
  cents: Cents,
  due: Offset,
  discount: (Few, Few)?,
  grace_days: Few,
  flat_fee: Few,
  monthly_interest: Few,
  is_critical: Bool,
  paid_on: Offset?,
}

pub data DrawnBooks {
  cash: Cents,
  cushion: Few,
  extra_delay: Few,
  bills: List<DrawnBill>,
  payrolls: (Offset, Cents, Offset, Cents),
  invoices: List<(Offset, Few, Cents)>,
  seed: u32,
}

fn DrawnBill.bill(self, id: Int) -> Bill {
  var terms = Terms {
    ..terms_of(Usd.units(@cents), @due),
    grace_days: @grace_days,
    flat_fee: Usd(@flat_fee),
    monthly_interest: Rate(@monthly_interest),
  }

  if @discount is some((percent, days_early)) {
    terms = with_discount(terms, Rate(percent), @due - days_early)
  }

  bill = if @paid_on is some(day) and day % 2 == 0 { decided(terms, day) } else { bill_of(terms) }
  Bill { ..bill, id, is_critical: @is_critical }
}

// A test that calls this runs on both kinds of books, so it should call it just once.
pub fn DrawnBooks.books(self) -> Books {
  if each(true, false) { @small_books() } else { wide_books(@seed, today) }
}

// The same, with weeks chosen. In the small books, some bills are put off so that they straddle the
// end, and compete for the cash with those that don't.
pub fn DrawnBooks.books_in_weeks(self) -> Books {
  if each(true, false) {
    return Books { ..wide_books(@seed, today), plan_ahead: PlanAhead.all[@seed % 3] }
  }

  var books = Books { ..@small_books(), plan_ahead: :eight_weeks }
  for edit bill in books.bills {
    match (bill.id + @seed) % 4 {
      0 => bill.terms.grace_days += 60
      1 => bill.terms.due += 60
      else => {}
    }
  }

  books.payrolls.push(Payroll { id: 102, day: today + 75 + @seed % 40, amount: 150 })
  books
}

// A test that calls this runs with Everything and with weeks.
pub fn DrawnBooks.any_books(self) -> Books {
  if each(true, false) { @books() } else { @books_in_weeks() }
}

fn DrawnBooks.small_books(self) -> Books {
  (first_day, first_cents, second_day, second_cents) = @payrolls
  Books {
    cash: Usd.units(@cash) + 600,
    cash_day: today,
    cushion: Usd(@cushion),
    extra_delay: @extra_delay,
    bills: List.filled_by(min(@bills.size, 8), i => @bills[i].bill(i)),
    payrolls: [
      Payroll { id: 100, day: today + first_day, amount: Usd.units(first_cents) },
      Payroll { id: 101, day: today + second_day + 30, amount: Usd.units(second_cents) },
    ],
    customers: List.filled_by(min(@invoices.size, 6), i => {
      (due, days_late, cents) = @invoices[i]
      invoice = Invoice { id: 200 + i, due: today + due, amount: Usd.units(cents) }
      Customer { id: 300 + i, name: "Customer {i}", days_late, invoices: [invoice] }
    }),
    next_id: 400,
  }
}
