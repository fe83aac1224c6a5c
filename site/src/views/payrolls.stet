// The payroll dates, each with what it leaves in the bank, and the form that adds them.
import icons { Icon }
import ../editing
import ../rules/books { Payroll }
import ../rules/days { long_date, relative, short_date }
import ../rules/money { Usd, dollars }
import ../rules/payroll_draft { PayrollDraft }
import ../state
import ./form { Field, FieldRow, FormDialog, ReachField, RepeatFields, close_form, show_problem }
import ./row_buttons { RowButtons }

pub view Payrolls() {
  live last_amount = state.books.payrolls.last().map(payroll => "{payroll.amount}") else ""
  live exception = if state.books.payrolls.any(
    payroll => payroll.day > state.plan.forecast.last_day()
  ) {
    ", apart from those marked Later"
  } else {
    ""
  }

  <section class="panel">
    <header>
      <hgroup>
        <h2>"Payroll"</h2>
        <p>"No suggested date leaves one of these short{@exception}."</p>
      </hgroup>
      <button on.click={editing.open(:payroll(PayrollDraft { amount: @last_amount }))}>
        <Icon name={icons.plus}/>"Add payroll"
      </button>
    </header>
    if state.books.payrolls.is_empty() {
      <p class="empty">
        "Enter each payroll for as far ahead as you can forecast what customers will pay."
      </p>
    }
    <ul class="entries payrolls">
      for payroll in state.books.payrolls { <PayrollRow payroll={payroll}/> }
    </ul>
  </section>
}

view PayrollRow(payroll: Payroll) {
  live day = payroll.forecast_day(state.today)
  live left: Usd? = if state.plan.forecast.covers(@day) {
    state.plan.forecast.row_on(@day).balance
  } else {
    none
  }

  <li>
    <span class="two-lines">
      <b>{long_date(payroll.day, state.today)}</b>
      <small>
        if payroll.day < state.today {
          "Not ticked off, so it counts today"
        } else {
          "{relative(payroll.day, state.today)}"
        }
      </small>
    </span>
    <span class="two-lines figure">
      <b>{dollars(payroll.amount)}</b>
      match @left {
        none => <small>"Later"</small>
        some(left) if left < 0 => <small class="danger">"{dollars(-left)} short"</small>
        some(left) => <small class="success">"leaves {dollars(left)}"</small>
      }
    </span>
    <RowButtons
      name="payroll on {short_date(payroll.day, state.today)}"
      on.revise={editing.open(:payroll(PayrollDraft.of(payroll)))}
      on.delete={editing.delete(:payroll(payroll))}
    />
  </li>
}

pub view PayrollForm(start: PayrollDraft) {
  var draft = start

  fn save() {
    (typed, today) = (copy @draft, state.today)
    state.change(books => typed.save(edit books, today)) catch problem {
      return show_problem(problem)
    }

    close_form()
  }

  <FormDialog
    title={if start.original is none { "New payroll" } else { "Edit payroll" }}
    save_label="Save payroll"
    on.save={save()}
  >
    <FieldRow>
      <Field
        id="amount"
        label="Amount ($)"
        text={edit @draft.amount}
        inputmode="decimal"
        hint="With taxes and benefits."
        autofocus
      />
      <Field
        id="day"
        label="Date"
        text={edit @draft.day}
        type="date"
        hint="When it leaves the bank."
      />
    </FieldRow>
    if start.original is none {
      <RepeatFields plural="Payrolls" rhythm={edit @draft.rhythm} count={edit @draft.count}/>
    }
    if start.original?.run is not none {
      <ReachField
        legend="Save for"
        reach={edit @draft.reach}
        hint="Later ones get a changed amount, but keep their dates."
      />
    }
  </FormDialog>
}
