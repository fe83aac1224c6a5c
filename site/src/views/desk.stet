// The open bill beside the forecast, which previews whichever choice is pointed at.
import ../rules/books { DaysLate }
import ../rules/choices { choices_for, days_past_the_end, forecast_for, Timing }
import ../rules/days { Day }
import ../rules/plan { Slot }
import ../state
import ./bill_card { BillCard }
import ./chart { Chart }
import ./chart_scale { scale_for }
import ./day_picker { DayPicker }

pub view Desk(index: Size, slot: Slot) {
  var pointed: Timing? = none
  var picked: Day? = none

  live choices = choices_for(state.plan, index)

  // A day that was picked can drop out of the forecast, as it does at midnight.
  live tried: Day? = if @picked is some(day) and state.plan.forecast.covers(day) {
    day
  } else {
    none
  }

  live pointed_choice = @choices.first_where(choice => choice.timing == @pointed)
  live day: Day? = if @pointed_choice is some(choice) { choice.day } else { @tried else slot.day }
  live shown = forecast_for(state.plan, index, @day)

  // The scale has room for every choice, so that it keeps still while they're compared.
  live scale =
    scale_for(@choices.map(choice => forecast_for(state.plan, index, choice.day)) + [@shown])

  <BillCard
    slot={slot}
    choices={@choices}
    later_days={days_past_the_end(state.plan, index)}
    on.point={@pointed = value}
  />
  <div class="forecast">
    <Legend/>
    <Chart
      shown={@shown}
      planned={state.plan.forecast}
      scale={@scale}
      cushion={state.books.cushion}
      pay_day={@day}
    />
    <DayPicker
      index={index}
      slot={slot}
      picked={@tried}
      on.pick={(@picked, @pointed) = (value, none)}
    />
  </div>
}

// The forecast by itself, for when no bill is open.
pub view PlannedForecast() {
  live forecast = state.plan.forecast

  <div class="forecast">
    <Legend/>
    <Chart
      shown={@forecast}
      planned={@forecast}
      scale={scale_for([@forecast])}
      cushion={state.books.cushion}
      pay_day={none}
    />
  </div>
}

view Legend() {
  <header>
    <h3>"Daily balance"</h3>
    <small class="payroll-key">"Payroll"</small>
    if state.books.cushion > 0 { <small class="cushion-key">"Cushion"</small> }
    <WhatIf/>
  </header>
}

view WhatIf() {
  fn set_delay(days: DaysLate) { state.change(books => books.extra_delay = days) }

  <label class="what-if">
    "If customers pay"
    <select value={state.books.extra_delay} on.change={set_delay(value)}>
      <option value="0">"as usual"</option>
      for days in [3, 7, 14, 30] { <option value={days}>"{days} days later still"</option> }
    </select>
  </label>
}
