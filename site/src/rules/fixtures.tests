// Small books for the rules' tests. Days are given as a number of days from today.
import ./books { Bill, Books, Customer, Invoice, Payroll }
import ./money { Amount }
import ./terms { Terms }

pub const today = 20_829

// There's $1,000 in the bank, a payroll takes $700 on day 10, and a customer pays $500 on day 20.
// So $300 is free for bills before day 20, and $800 from then on.
pub fn books_with(bills: [Bill]) -> Books {
  invoice = Invoice { id: 100, due: today + 15, amount: 500 }
  Books {
    cash: 1000,
    cash_day: today,
    bills: List.filled_by(bills.size, i => Bill { ..bills[i], id: i }),
    payrolls: [Payroll { id: 101, day: today + 10, amount: 700 }],
    customers: [Customer { id: 102, name: "Slow Co", days_late: 5, invoices: [invoice] }],
    next_id: 103,
  }
}

pub fn terms_of(amount: Amount, due: Int) -> Terms { Terms { amount, due: today + due } }

pub fn bill_of(terms: Terms) -> Bill { Bill { id: 0, supplier: "Acme", terms } }

pub fn decided(terms: Terms, day: Int) -> Bill {
  Bill { ..bill_of(terms), verdict: :pay_on(today + day) }
}
