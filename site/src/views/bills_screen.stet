// The Monday routine: one bill at a time on the desk, and the whole queue under it.
import icons { Icon }
import ../deciding
import ../editing
import ../rules/asks { count_suppliers_to_ask }
import ../rules/bill_draft { BillDraft }
import ../rules/calendar { payments }
import ../rules/queue { later_count }
import ../screens
import ../state
import ./bill_table { BillTable }
import ./desk { Desk, PlannedForecast }

pub view BillsScreen() {
  live total = state.books.bills.size
  live decided = state.books.bills.count(bill => bill.verdict is not none)
  live later = later_count(state.plan)
  live for_later = if @later == 0 { "" } else { ", and {@later} for later" }

  <section id="desk" class="desk panel" tabindex="-1" aria-label="Decide">
    if state.open_index is some(index) and state.plan.slots.get(index) is some(slot) {
      <Desk key={slot.bill.id} index={index} slot={slot}/>
    } else {
      if @total == 0 { <NoBills/> } else { <AllDecided/> }
      <PlannedForecast/>
    }
  </section>
  if @total > 0 {
    <section class="panel">
      <header>
        <hgroup>
          <h2>"Unpaid bills"</h2>
          <p class="progress">
            "{@decided} of {@total - @later} decided{@for_later}. Each low assumes that the other bills go as planned."
          </p>
        </hgroup>
        <button disabled={deciding.suggestion_count == 0} on.click={deciding.accept_all()}>
          <Icon name={icons.check_check}/>"Take all suggestions"
        </button>
        <AddBillButton/>
      </header>
      <BillTable/>
    </section>
  }
}

view NoBills() {
  <div class="finished">
    <Icon name={icons.inbox}/>
    <h3>"No unpaid bills"</h3>
    <p class="muted">
      "Add one, and each date that you could pay it on is tested against the forecast."
    </p>
    <AddBillButton/>
  </div>
}

view AllDecided() {
  live to_ask = count_suppliers_to_ask(state.plan)
  live later = later_count(state.plan)
  live paid = payments(state.plan).count(payment => state.plan.forecast.covers(payment.day))

  <div class="finished">
    <Icon name={icons.coffee}/>
    <h3>
      if @later == 0 { "Every bill has a verdict" } else { "No bill needs a verdict yet" }
    </h3>
    <p class="muted">
      "That makes {@paid.with_noun("payment", "payments")} on the calendar, and {@to_ask.with_noun("supplier", "suppliers")} to ask for more time."
    </p>
    if @later > 0 {
      <p class="muted">
        "{@later.with_noun("bill", "bills")} can wait until after the forecast ends."
      </p>
    }
    <div class="row">
      <button on.click={screens.show(:calendar)}>"See the calendar"</button>
      if @to_ask > 0 {
        <button on.click={screens.show(:asks)}>"See who to ask"</button>
      }
    </div>
  </div>
}

view AddBillButton() {
  <button class="primary" on.click={editing.open(:bill(BillDraft {}))}>
    <Icon name={icons.plus}/>"Add a bill"
  </button>
}
