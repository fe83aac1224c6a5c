// The queue of bills, with the lowest balance ahead for each day on which one might be paid.
import fields
import icons { Icon }
import time
import extra/data_table
import ../rules/books { Id }
import ../rules/choices { Choice, weigh }
import ../rules/days { Day, date_of, short_date }
import ../rules/money { Usd, dollars }
import ../rules/plan { Plan }
import ../rules/queue { queue_order }
import ../screens
import ../state
import ../words { describe_slot }

const rows_in_page = 25

// A `Low` is none if its day has passed or is past the end, or if the bill has no grace period.
data BillRow {
  id: Id,
  supplier: Text,
  title: Text,
  note: Text,
  amount: Usd,
  due: time.Date,
  if_today: Low?,
  if_due: Low?,
  if_grace: Low?,
  without_due: Text,
  without_grace: Text,
  plan: Text,
  is_decided: Bool,
  is_later: Bool,
}

BillRow is fields.Fields

data Low { balance: Usd, warning: Text }

fn row_for(plan: Plan, index: Size) -> BillRow {
  slot = plan.slots[index]
  terms = slot.bill.terms
  BillRow {
    id: slot.bill.id,
    supplier: slot.bill.supplier,
    title: slot.bill.title(plan.today),
    note: slot.bill.note,
    amount: terms.amount,
    due: date_of(terms.due),
    if_today: low_for(plan, index, plan.today),
    if_due: low_for(plan, index, terms.due),
    if_grace: if terms.grace_days > 0 {
      low_for(plan, index, terms.last_grace_day())
    } else {
      none
    },
    without_due: why_no_low(plan, terms.due),
    without_grace: if terms.grace_days > 0 {
      why_no_low(plan, terms.last_grace_day())
    } else {
      "No grace"
    },
    plan: describe_slot(plan, slot),
    is_decided: slot.bill.verdict is not none,
    is_later: plan.is_later(slot),
  }
}

fn low_for(plan: Plan, index: Size, day: Day) -> Low? {
  if not plan.forecast.covers(day) { return none }
  choice = weigh(plan, index, :other, day)
  Low { balance: choice.lowest.balance, warning: warning_for(choice) }
}

fn why_no_low(plan: Plan, day: Day) -> Str {
  if day < plan.today { "Passed" } else { "Later" }
}

fn warning_for(choice: Choice) -> Str {
  match choice.risk else return "" {
    :payroll_short(_, _) => "Payroll short"
    :overdrawn(_, _) => "Overdrawn"
    :under_cushion(_, _) => "Under cushion"
  }
}

pub view BillTable() {
  live rows = queue_order(state.plan).map(index => row_for(state.plan, index))
  live columns = [
    data_table.column("supplier", "Supplier"),
    data_table.column("amount", "Amount"),
    data_table.column("due", "Due"),
    data_table.column("if_today.balance", "Low if paid today", numeric: true),
    data_table.column("if_due.balance", "Low on due date", numeric: true),
    data_table.column("if_grace.balance", "Low after grace", numeric: true),
    data_table.column("plan", "Plan", sortable: false),
  ]
  live table = data_table.table(@rows, row => "{row.id}", @columns)

  <data_table.Table table={@table} label="Unpaid bills" class="bills">
    view cell(row, field) {
      match field {
        "supplier" => <SupplierCell row={row}/>
        "amount" => "{dollars(row.amount)}"
        "due" => "{short_date(row.due.day_number(), state.today)}"
        "if_today.balance" => <LowCell low={row.if_today}/>
        "if_due.balance" => <LowCell low={row.if_due} absent={row.without_due}/>
        "if_grace.balance" => <LowCell low={row.if_grace} absent={row.without_grace}/>
        else => <PlanBadge row={row}/>
      }
    }
  </data_table.Table>
  if @rows.size > rows_in_page or @table.page_count > 1 { <data_table.Footer table={@table}/> }
}

view SupplierCell(row: BillRow) {
  <button
    class="plain row-link two-lines"
    aria-label="Open {row.title}"
    aria-current={if state.open_id == row.id { "true" }}
    on.click={screens.show_bill(row.id)}
  >
    <b>{row.supplier}</b>
    <small class="muted">{row.note}</small>
  </button>
}

view LowCell(low: Low?, absent: Str = "") {
  if low is some(found) {
    <span class="two-lines low" class.danger={not found.warning.is_empty()}>
      {dollars(found.balance)}
      if not found.warning.is_empty() { <small>{found.warning}</small> }
    </span>
  } else {
    <span class="muted low">{absent}</span>
  }
}

view PlanBadge(row: BillRow) {
  if row.is_decided {
    <span class="badge primary plan"><Icon name={icons.check}/>{row.plan}</span>
  } else if row.is_later {
    <span class="muted plan">{row.plan}</span>
  } else {
    <span class="two-lines plan">{row.plan}<small>"Suggested"</small></span>
  }
}
