// The suppliers to ask for more time, each with a note that's ready to send.
import icons { Icon }
import web
import widgets/toasts
import ../deciding
import ../editing
import ../rules/asks { asks, message }
import ../rules/bill_draft { BillDraft }
import ../rules/days { long_date, short_date }
import ../rules/money { dollars }
import ../rules/plan { Slot }
import ../rules/status { status_of }
import ../screens
import ../state
import ../words { refusal_title }

pub view AsksScreen() {
  live slots = asks(state.plan)

  <section class="panel">
    <header>
      <hgroup>
        <h2>"Suppliers to ask for more time"</h2>
        <p>"Until a supplier agrees, the forecast includes their late fee."</p>
      </hgroup>
    </header>
    if @slots.is_empty() {
      <p class="empty">"There's nobody to ask. No bill is planned past its terms."</p>
    }
    for slot in @slots key slot.bill.id { <AskCard slot={slot}/> }
  </section>
}

view AskCard(slot: Slot) {
  <article class="ask">
    <div class="facts">
      <h3>{slot.bill.supplier}</h3>
      if slot.bill.is_refused { <span class="badge warning">"Refused"</span> }
      <Facts slot={slot}/>
      <Answers slot={slot}/>
    </div>
    <Note
      subject={if slot.bill.is_refused { "Your invoice" } else { "More time to pay your invoice" }}
      text={message(slot, state.today)}
    />
  </article>
}

view Facts(slot: Slot) {
  terms = slot.bill.terms

  <dl>
    <dt>"Owed"</dt><dd>{dollars(terms.amount)}</dd>
    <dt>"Due"</dt>
    <dd>
      {short_date(terms.due, state.today)}
      if terms.grace_days > 0 {
        ", with grace to {short_date(terms.last_grace_day(), state.today)}"
      }
    </dd>
    <dt>{refusal_title(status_of(state.plan, slot)) else "Ask for"}</dt>
    if slot.day is some(day) {
      <dd>
        <b>{long_date(day, state.today)}</b>
        ", {(day - terms.due).with_noun("day", "days")} after it's due"
      </dd>
      <dt>"Late fee"</dt>
      <dd>
        if terms.fee_on(day) > 0 { "{dollars(terms.fee_on(day))}" } else { "None" }
      </dd>
    } else {
      <dd class="warning">"No date yet, so it's not in the forecast"</dd>
    }
  </dl>
}

view Answers(slot: Slot) {
  bill = slot.bill

  <div class="row">
    if bill.verdict is none {
      <span class="muted">"This is only a suggestion so far."</span>
      <button class="small" on.click={screens.show_bill(bill.id)}>"Decide"</button>
    } else {
      if slot.day is none {
        <button class="small" on.click={editing.open(:bill(BillDraft.of(bill)))}>
          "They gave new terms"
        </button>
      } else {
        <button class="small" on.click={deciding.agreed(bill)}>
          <Icon name={icons.thumbs_up}/>"They agreed, with no fee"
        </button>
      }
      if not bill.is_refused {
        <button class="small" on.click={deciding.refused(bill)}>
          <Icon name={icons.thumbs_down}/>"They said no"
        </button>
      }
    }
  </div>
}

view Note(subject: Str, text: Text) {
  live with_subject = web.with_query_param("mailto:", "subject", subject)

  action copy_note() {
    skip if running

    is_copied = await Clipboard.write(text)
    toasts.show(
      if is_copied {
        "Copied the note."
      } else {
        "This browser wouldn't copy it. Select the note instead."
      }
    )
  }

  <div class="note">
    <blockquote>{text}</blockquote>
    <div class="row">
      <button class="small ghost" on.click={copy_note()}>
        <Icon name={icons.copy_icon}/>"Copy"
      </button>
      <a class="button small ghost" href={web.with_query_param(@with_subject, "body", text)}>
        <Icon name={icons.mail}/>"Email"
      </a>
    </div>
  </div>
}
