// The answer to "are we all right?", at the top of every screen.
import icons { Icon }
import ../editing
import ../rules/asks { asks }
import ../rules/books { PlanAhead }
import ../rules/days { Day, long_date, short_date }
import ../rules/money { dollars }
import ../rules/plan { Plan }
import ../rules/summary
import ../state

table Tone | icon: icons.Drawing {
  success  | icons.shield_check
  warning  | icons.triangle_alert
  danger   | icons.shield_alert
}

data Headline { tone: Tone, title: Text, detail: Text }

fn headline(plan: Plan, is_short_later: Bool) -> Headline {
  match summary.standing(plan) {
    :short_without_bills(row) => Headline {
      tone: :danger,
      title: "Payroll on {short_date(row.day, plan.today)} is {dollars(-row.balance)} short, even with no bills paid",
      detail: "No date can be recommended until more cash comes in by then. Have you entered every payment that you expect?{way_out(plan, row.day)}",
    }
    :short_by_verdicts(row) => Headline {
      tone: :danger,
      title: "Your verdicts leave payroll on {short_date(row.day, plan.today)} {dollars(-row.balance)} short",
      detail: "No date can be recommended until you move a bill to after that day.{way_out(plan, row.day)}",
    }
    :overdrawn(row) => Headline {
      tone: :danger,
      title: "The account is {dollars(-row.balance)} overdrawn on {short_date(row.day, plan.today)}",
      detail: "No date can be recommended until that's put right.",
    }
    :covered(row) => Headline {
      tone: if summary.undated(plan).is_empty() and not is_short_later {
        :success
      } else {
        :warning
      },
      title: if is_short_later {
        "Payroll is covered through {short_date(plan.forecast.last_day(), plan.today)}"
      } else {
        "Every payroll is covered"
      },
      detail: "The tightest is on {long_date(row.day, plan.today)}, and leaves {dollars(row.balance)}.{asking(plan)}",
    }
    :no_payroll => Headline {
      tone: :warning,
      title: "There's no payroll to protect yet",
      detail: "Add your payroll dates under Cash, and each bill will be tested against them.",
    }
  }
}

fn way_out(plan: Plan, short_day: Day) -> Text {
  shorter = summary.setting_that_leaves_out(plan, short_day) else return ""
  " To leave that payroll out of the forecast, set Plan ahead to {shorter.label}."
}

fn asking(plan: Plan) -> Text {
  count = asks(plan).size
  if count == 0 {
    ""
  } else {
    " The plan needs more time on {count.with_noun("bill", "bills")}."
  }
}

pub view Overview() {
  live short_later = summary.short_past_the_end(state.plan)
  live heading = headline(state.plan, @short_later is not none)
  live lowest = state.plan.forecast.lowest()
  live fees = summary.late_fees(state.plan)

  <section class="overview" aria-label="Overview">
    <div class="headline" data-tone={@heading.tone}>
      <span class="emblem"><Icon name={@heading.tone.icon}/></span>
      <div role="status">
        <h2>{@heading.title}</h2>
        <p>{@heading.detail}</p>
        if @short_later is some(row) {
          <p class="danger caveat short-later">
            "Past the end of the forecast, payroll on {short_date(row.day, state.today)} would be {dollars(-row.balance)} short."
          </p>
        }
        <Caveats/>
      </div>
    </div>
    <dl class="figures">
      <div>
        <dt>"In the bank"</dt>
        <dd>
          <button
            class="plain cash"
            aria-label="Update the balance, which is {dollars(state.books.cash)}"
            on.click={editing.check_in()}
          >
            {dollars(state.books.cash)}<Icon name={icons.pencil}/>
          </button>
        </dd>
      </div>
      <div>
        <dt>"Lowest, {short_date(@lowest.day, state.today)}"</dt>
        <dd class.danger={@lowest.balance < state.books.cushion}>{dollars(@lowest.balance)}</dd>
      </div>
      <div><dt>"Discounts"</dt><dd>{dollars(summary.discounts_caught(state.plan))}</dd></div>
      <div><dt>"Late fees"</dt><dd class.warning={@fees > 0}>{dollars(@fees)}</dd></div>
    </dl>
    <PlanAheadField/>
  </section>
}

view PlanAheadField() {
  live last = state.plan.forecast.row_on(state.plan.forecast.last_day())

  fn choose(ahead: PlanAhead) { state.change(books => books.set_plan_ahead(ahead)) }

  <div class="plan-ahead">
    <label for="plan-ahead">"Plan ahead"</label>
    <select id="plan-ahead" value={state.books.plan_ahead} on.change={choose(value)}>
      for ahead in PlanAhead.all { <option value={ahead.name}>{ahead.label}</option> }
    </select>
    if state.books.plan_ahead != :everything {
      <p>
        "The forecast ends on {long_date(@last.day, state.today)}, at {dollars(@last.balance)}."
      </p>
    }
  </div>
}

// What the forecast supposes or leaves out, without which the headline could mislead.
view Caveats() {
  live undated = summary.undated(state.plan).size
  live untested = summary.untested_count(state.plan)
  live overdue = summary.overdue_receipts(state.plan)

  if state.books.extra_delay > 0 {
    <p class="warning caveat">
      "This supposes that customers pay {state.books.extra_delay} days later than usual."
    </p>
  }
  if @undated > 0 {
    <p class="warning caveat">
      "The forecast leaves out {@undated.with_noun("bill", "bills")} with no date, for {dollars(summary.undated_total(state.plan))}."
    </p>
  }
  if @overdue > 0 {
    <p class="warning caveat">
      "The forecast doesn't count {dollars(@overdue)} from customers who are later than usual."
    </p>
  }
  if not state.books.payrolls.is_empty() and summary.needs_more_payrolls(state.plan) {
    <p class="warning caveat">
      "Your payroll dates run out within three weeks. Add the next ones."
    </p>
  } else if @untested > 0 {
    <p class="warning caveat">
      "The plan has {@untested.with_noun("payment", "payments")} after your last payroll date. Add the next payrolls to be sure."
    </p>
  }
}
