// Which form is open, and the changes to the books that need no form.
import ./rules/bill_draft { BillDraft }
import ./rules/books { Bill, Payroll }
import ./rules/days { short_date }
import ./rules/payroll_draft { PayrollDraft }
import ./state

// Each case has what the form starts out with.
pub type Form = bill(BillDraft) | payroll(PayrollDraft)

pub var form: Form? = none

pub fn open(take wanted: Form) { @form = wanted }

pub fn close() { @form = none }

pub fn delete_bill(bill: Bill) {
  state.change(books => books.bills.retain(other => other.id != bill.id))
  state.announce("Deleted the bill from {bill.supplier}.")
}

pub fn delete_payroll(payroll: Payroll) {
  state.change(books => books.payrolls.retain(other => other.id != payroll.id))
  state.announce("Deleted the payroll on {short_date(payroll.day)}.")
}
