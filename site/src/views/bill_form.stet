import ../rules/bill_draft { BillDraft }
import ../state
import ./form { Field, FieldRow, FormDialog, ReachField, RepeatFields, close_form, show_problem }

pub view BillForm(start: BillDraft) {
  var draft = start

  fn save() {
    (typed, today) = (copy @draft, state.today)
    id = state.change(books => typed.save(edit books, today)) catch problem {
      return show_problem(problem)
    }

    state.open_bill(id)
    close_form()
  }

  <FormDialog
    title={if start.original is none { "New bill" } else { "Edit bill" }}
    save_label="Save bill"
    on.save={save()}
  >
    <FieldRow>
      <Field id="supplier" label="Supplier" text={edit @draft.supplier} maxlength="60" autofocus/>
      <Field
        id="note"
        label="What it's for"
        text={edit @draft.note}
        maxlength="80"
        placeholder="Optional"
      />
    </FieldRow>
    <FieldRow>
      <Field id="amount" label="Amount ($)" text={edit @draft.amount} inputmode="decimal"/>
      <Field id="due" label="Due date" text={edit @draft.due} type="date"/>
    </FieldRow>
    if start.original is none {
      <RepeatFields plural="Bills" rhythm={edit @draft.rhythm} count={edit @draft.count}/>
    }
    <h3 class="form-heading">"If you pay early"</h3>
    <FieldRow>
      <Field
        id="discount"
        label="Discount (%)"
        text={edit @draft.discount}
        inputmode="decimal"
        placeholder="None"
      />
      <Field
        id="discount-until"
        label="Its last day"
        text={edit @draft.discount_until}
        type="date"
      />
    </FieldRow>
    <h3 class="form-heading">"If you pay late"</h3>
    <FieldRow>
      <Field
        id="grace-days"
        label="Days of grace"
        text={edit @draft.grace_days}
        inputmode="numeric"
        placeholder="None"
        hint="No fee until these end."
      />
      <Field
        id="flat-fee"
        label="Late fee ($)"
        text={edit @draft.flat_fee}
        inputmode="decimal"
        placeholder="None"
        hint="Charged once."
      />
      <Field
        id="monthly-interest"
        label="Interest a month (%)"
        text={edit @draft.monthly_interest}
        inputmode="decimal"
        placeholder="None"
        hint="Counted from the due date."
      />
    </FieldRow>
    <label>
      <input type="checkbox" checked={edit @draft.is_critical}/>
      "Critical: pay this ahead of other bills"
    </label>
    if start.original?.run is not none {
      <ReachField
        legend="Save for"
        reach={edit @draft.reach}
        hint="Later ones get only what you changed, and keep their due dates."
      />
    }
  </FormDialog>
}
