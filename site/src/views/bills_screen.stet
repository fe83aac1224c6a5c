// The Monday routine: one bill at a time on the desk, and the whole queue under it.
import icons { Icon }
import ../deciding
import ../state
import ./bill_table { BillTable }
import ./desk { Desk, PlannedForecast }

pub view BillsScreen() {
  live open_index = state.books.bills.find_where(bill => bill.id == state.open_id)
  live total = state.books.bills.size
  live decided = state.books.bills.count(bill => bill.verdict is not none)

  <section id="desk" class="desk panel" tabindex="-1" aria-label="Decide">
    if @open_index is some(index) and state.plan.slots.get(index) is some(slot) {
      <Desk key={slot.bill.id} index={index} slot={slot}/>
    } else {
      <div class="finished">
        <Icon name={icons.coffee}/>
        <h3>"Every bill has a verdict"</h3>
      </div>
      <PlannedForecast/>
    }
  </section>
  if @total > 0 {
    <section class="panel">
      <header>
        <hgroup>
          <h2>"Unpaid bills"</h2>
          <p class="progress">
            "{@decided} of {@total} decided. Each low assumes that the other bills go as planned."
          </p>
        </hgroup>
        <button disabled={@decided == @total} on.click={deciding.accept_all()}>
          <Icon name={icons.check_check}/>"Take all suggestions"
        </button>
      </header>
      <BillTable/>
    </section>
  }
}
