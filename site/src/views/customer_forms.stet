import ../editing
import ../rules/customer_drafts { CustomerDraft, InvoiceDraft }
import ../state
import ./form { Field, FieldRow, FormDialog, ReachField, RepeatFields, close_form, show_problem }

pub view CustomerForm(start: CustomerDraft) {
  var draft = start

  fn save() {
    typed = copy @draft
    state.change(books => typed.save(edit books)) catch problem { return show_problem(problem) }
    close_form()

    // A customer does nothing for the forecast until a payment is expected from them.
    if typed.original is none and state.books.customers.last() is some(added) {
      editing.open(:invoice(InvoiceDraft { customer: added }))
    }
  }

  <FormDialog
    title={if start.original is none { "New customer" } else { "Edit customer" }}
    save_label="Save customer"
    on.save={save()}
  >
    <FieldRow>
      <Field id="name" label="Name" text={edit @draft.name} maxlength="60" autofocus/>
      <Field
        id="days-late"
        label="Days late, usually"
        text={edit @draft.days_late}
        inputmode="numeric"
        placeholder="0"
        hint="If in doubt, guess high."
      />
    </FieldRow>
  </FormDialog>
}

pub view InvoiceForm(start: InvoiceDraft) {
  var draft = start

  fn save() {
    (typed, today) = (copy @draft, state.today)
    state.change(books => typed.save(edit books, today)) catch problem {
      return show_problem(problem)
    }

    close_form()
  }

  <FormDialog title="Payment from {start.customer.name}" save_label="Save payment" on.save={save()}>
    <FieldRow>
      <Field
        id="amount"
        label="Amount ($)"
        text={edit @draft.amount}
        inputmode="decimal"
        autofocus
      />
      <Field
        id="due"
        label="Due date"
        text={edit @draft.due}
        type="date"
        hint="Or the date that they last promised."
      />
    </FieldRow>
    if start.original is none {
      <RepeatFields plural="Payments" rhythm={edit @draft.rhythm} count={edit @draft.count}/>
    }
    <Field
      id="note"
      label="What it's for"
      text={edit @draft.note}
      maxlength="80"
      placeholder="Optional"
    />
    if start.original?.run is not none {
      <ReachField
        legend="Save for"
        reach={edit @draft.reach}
        hint="Later ones get only what you changed, and keep their due dates."
      />
    }
  </FormDialog>
}
