// Which form is open, and the changes to the books that need no form.
import widgets/toasts
import ./rules/bill_draft { BillDraft }
import ./rules/books { Bill, Customer, Id, Invoice, Payroll }
import ./rules/check_in { CheckInDraft, pay_today }
import ./rules/customer_drafts { CustomerDraft, InvoiceDraft }
import ./rules/days { short_date }
import ./rules/money { dollars }
import ./rules/payroll_draft { PayrollDraft }
import ./state

// Each case has what the form starts out with.
pub type Form =
  | bill(BillDraft)
  | payroll(PayrollDraft)
  | customer(CustomerDraft)
  | invoice(InvoiceDraft)
  | check_in(CheckInDraft)

pub var form: Form? = none

pub fn open(take wanted: Form) { @form = wanted }

pub fn check_in() { open(:check_in(CheckInDraft.of(state.books, state.today))) }

pub fn close() { @form = none }

pub fn mark_paid(id: Id) {
  today = state.today
  bill = copy (state.books.bills.first_where(bill => bill.id == id) else return)
  state.change(books => pay_today(edit books, id, today)) catch problem {
    toasts.show(problem.message, kind: :error)
    return
  }

  state.announce(
    "Paid {bill.title(today)}, and took {dollars(bill.terms.price_on(today))} off the balance."
  )
}

pub fn delete_bill(bill: Bill) {
  state.change(books => books.bills.retain(other => other.id != bill.id))
  state.announce("Deleted the bill from {bill.title(state.today)}.")
}

pub fn delete_payroll(payroll: Payroll) {
  state.change(books => books.payrolls.retain(other => other.id != payroll.id))
  state.announce("Deleted the payroll on {short_date(payroll.day, state.today)}.")
}

pub fn delete_customer(customer: Customer) {
  state.change(books => books.customers.retain(other => other.id != customer.id))
  state.announce("Deleted {customer.name}, and the payments expected from them.")
}

pub fn delete_invoice(customer: Customer, invoice: Invoice) {
  state.change(books => {
    for edit owner in books.customers { owner.invoices.retain(other => other.id != invoice.id) }
  })

  state.announce("Deleted a payment from {customer.name}.")
}
