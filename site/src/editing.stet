// Which form is open, and the changes to the books that need no form.
import widgets/toasts
import ./rules/bill_draft { BillDraft }
import ./rules/books { Customer, Id }
import ./rules/check_in { CheckInDraft }
import ./rules/customer_drafts { CustomerDraft, InvoiceDraft }
import ./rules/deletion { Target }
import ./rules/money { dollars }
import ./rules/payroll_draft { PayrollDraft }
import ./rules/runs { Reach }
import ./rules/settling
import ./state
import ./words { describe_target }

// Each case has what the form starts out with.
pub type Form =
  | bill(BillDraft)
  | payroll(PayrollDraft)
  | customer(CustomerDraft)
  | invoice(InvoiceDraft)
  | check_in(CheckInDraft)
  | delete(Target)

pub var form: Form? = none

pub fn open(take wanted: Form) { @form = wanted }

pub fn check_in(is_first: Bool = false) {
  open(:check_in(CheckInDraft { ..CheckInDraft.of(state.books, state.today), is_first }))
}

pub fn close() { @form = none }

pub fn mark_paid(id: Id) {
  today = state.today
  bill = copy (state.books.bills.first_where(bill => bill.id == id) else return)
  state.change(books => settling.mark_paid(edit books, id, today)) catch problem {
    toasts.show(problem.message, kind: :error)
    return
  }

  state.announce(
    "Paid {bill.title(today)}, and took {dollars(bill.terms.price_on(today))} off the balance."
  )
}

// One of a run isn't deleted until the founder has said whether the later ones go too.
pub fn delete(target: Target) {
  if target.place().run is none { delete_now(target, :just_this) } else { open(:delete(target)) }
}

pub fn delete_now(target: Target, reach: Reach) {
  if not state.change(books => deletion.delete(edit books, target, reach)) {
    return toasts.show(
      "That has been changed or removed since, so nothing was deleted.",
      kind: :error,
    )
  }

  later = if reach == :this_and_later { ", and any later ones" } else { "" }
  state.announce("Deleted {describe_target(target, state.today)}{later}.")
}

pub fn delete_customer(customer: Customer) {
  state.change(books => books.customers.retain(other => other.id != customer.id))
  state.announce("Deleted {customer.name}, and the payments expected from them.")
}
