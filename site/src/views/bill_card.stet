// One bill, and a button for each way of dealing with it.
import icons { Icon }
import ../deciding
import ../editing
import ../rules/bill_draft { BillDraft }
import ../rules/choices { Choice, Timing }
import ../rules/days { Day, long_date }
import ../rules/money { dollars }
import ../rules/plan { Slot }
import ../state
import ../words { choice_title, describe_adjustment, describe_risk, describe_terms }

// `on.point` says which choice has the pointer or the focus.
pub view BillCard(
  slot: Slot,
  choices: List<Choice>,
  later_days: List<(Timing, Day)>,
  on.point: Timing?,
) {
  bill = slot.bill

  <article class="bill-card" aria-label="Open bill">
    <header>
      <div>
        <h3>{bill.supplier}</h3>
        <p class="muted">{bill.note}</p>
      </div>
      <b class="amount">{dollars(bill.terms.amount)}</b>
    </header>
    <ul class="terms" aria-label="Terms">
      if bill.is_critical { <li class="badge warning">"Critical"</li> }
      for part in describe_terms(bill.terms, state.today) { <li class="badge">{part}</li> }
    </ul>
    <div class="choices" role="group" aria-label="When to pay">
      <p class="captions" aria-hidden="true">
        <span>"When to pay"</span><span>"Lowest balance ahead"</span>
      </p>
      for place, choice in choices {
        <ChoiceButton
          slot={slot}
          choice={choice}
          number={place + 1}
          on.pointerenter={on.point(choice.timing)}
          on.pointerleave={on.point(none)}
          on.focus={on.point(choice.timing)}
          on.blur={on.point(none)}
        />
      }
      for (timing, day) in later_days key day { <LaterDay slot={slot} timing={timing} day={day}/> }
    </div>
    if state.plan.is_later(slot) {
      <p class="muted for-later">
        "Later: this can wait until after the forecast ends, so no day is suggested."
      </p>
    }
    <footer>
      <button class="ghost small" on.click={editing.open(:bill(BillDraft.of(bill)))}>
        <Icon name={icons.pencil}/>"Edit"
      </button>
      <button class="ghost small" on.click={editing.delete(:bill(bill))}>
        <Icon name={icons.trash_2}/>"Delete"
      </button>
      if bill.verdict is not none {
        <button class="ghost small" on.click={deciding.reopen(bill.id)}>
          <Icon name={icons.rotate_ccw}/>"Clear verdict"
        </button>
      }
      <Pager/>
    </footer>
  </article>
}

view Pager() {
  place = deciding.place else return

  <span class="pager">
    <Arrow id="previous-bill" label="Previous bill" icon={icons.chevron_left} step={-1}/>
    <small class="place muted">"{place + 1} of {state.books.bills.size}"</small>
    <Arrow id="next-bill" label="Next bill" icon={icons.chevron_right} step={1}/>
  </span>
}

view Arrow(id: HtmlName, label: Str, icon: icons.Drawing, step: Int) {
  // Each bill has a card of its own, so the focus has to be passed to the next card's arrow.
  fn go() {
    deciding.browse(step)
    Window.focus("{id}")
  }

  <button
    id={id}
    class="ghost icon small"
    aria-label={label}
    data-allow-double-press=""
    on.click={go()}
  >
    <Icon name={icon}/>
  </button>
}

view ChoiceButton(slot: Slot, choice: Choice, number: Int, ...button) {
  is_planned = choice.day == slot.day and not state.plan.is_later(slot)
  is_decided = slot.bill.verdict is not none

  <button
    class="plain choice"
    class.planned={is_planned}
    class.risky={choice.risk is not none}
    data-timing={choice.timing}
    on.click={deciding.choose(slot.bill, choice.verdict())}
    ...
  >
    <kbd aria-hidden="true">{number}</kbd>
    <span class="title">
      <b>{choice_title(slot.bill, choice.timing, choice.day, state.today)}</b>
      if is_planned {
        <span class="badge primary">
          if is_decided { "Your verdict" } else { "Suggested" }
        </span>
      }
    </span>
    <b class="lowest">{dollars(choice.lowest.balance)}</b>
    <small class="when">{describe_payment(slot, choice.day)}</small>
    <small class="outcome">
      if choice.risk is some(risk) {
        <Icon name={icons.triangle_alert}/>{describe_risk(risk, state.today)}
      } else if choice.day is none {
        <span class="muted">"without this bill"</span>
      } else {
        <Icon name={icons.check}/>"Safe"
      }
    </small>
  </button>
}

// A day past the end of the forecast, which can't be tested and so can't be chosen.
view LaterDay(slot: Slot, timing: Timing, day: Day) {
  <div class="later-day" class.planned={slot.day == day}>
    <span class="title">
      <b>{choice_title(slot.bill, timing, day, state.today)}</b>
      if slot.day == day { <span class="badge primary">"Your verdict"</span> }
    </span>
    <b class="lowest">"Later"</b>
    <small class="when">{describe_payment(slot, day)}</small>
  </div>
}

fn describe_payment(slot: Slot, paid_on: Day?) -> Text {
  day = paid_on else return "With no date promised"
  terms = slot.bill.terms
  "{long_date(day, state.today)} · {describe_adjustment(terms, day) else dollars(terms.price_on(day))}"
}
