// A slider along the chart's dates, colored by what paying the open bill on each day would mean.
import ../deciding
import ../rules/choices { Outcome, outcomes_by_day, weigh }
import ../rules/days { Day, long_date, short_date }
import ../rules/money { dollars }
import ../rules/plan { Slot }
import ../rules/status { status_on }
import ../state
import ../words { describe_adjustment, describe_risk, describe_status }

table name_of(outcome: Outcome) -> Str {
  :discount => "Discount"
  :on_time  => "On time"
  :late     => "Late"
  :unsafe   => "Not safe"
}

// `picked` is the day that the slider was moved to. Until then, it rests on the bill's planned day,
// or as near to that as it can go.
pub view DayPicker(index: Size, slot: Slot, picked: Day?, on.pick: Day) {
  live outcomes = outcomes_by_day(state.plan, index)
  day = min(picked else slot.day else state.today, state.plan.forecast.last_day())

  <div class="day-picker">
    <div class="track" style.--days="{@outcomes.size}">
      for offset, outcome in @outcomes key offset { <i data-outcome={outcome}></i> }
      <input
        type="range"
        aria-label="Try any day"
        aria-valuetext={long_date(day, state.today)}
        min="0"
        max={@outcomes.size - 1}
        value={day - state.today}
        on.input={on.pick(state.today + value)}
      />
    </div>
    <div class="under-track">
      if picked is some(tried) {
        <Trial index={index} slot={slot} day={tried}/>
      } else {
        <p class="muted">"Slide to try any day."</p>
        for outcome in Outcome.all {
          <small><i data-outcome={outcome}></i>{name_of(outcome)}</small>
        }
      }
    </div>
  </div>
}

view Trial(index: Size, slot: Slot, day: Day) {
  live choice = weigh(state.plan, index, :other, day)
  adjustment = describe_adjustment(slot.bill.terms, day).map(text => ", {text}") else ""
  status = status_on(slot.bill, day, state.today)

  <p class="trial">
    <span>
      <b>{long_date(day, state.today)}</b>": {dollars(slot.bill.terms.price_on(day))}{adjustment}"
    </span>
    if @choice.risk is some(risk) {
      <span class="danger">{describe_risk(risk, state.today)}</span>
    } else {
      <span class="success">"Safe, with a low of {dollars(@choice.lowest.balance)}"</span>
    }
  </p>
  <button class="small" on.click={deciding.choose(slot.bill, :pay_on(day))}>
    if status.misses_terms() {
      {describe_status(status, state.today)}
    } else {
      "Pay on {short_date(day, state.today)}"
    }
  </button>
}
