// The open bill beside the forecast, which previews whichever choice is pointed at.
import ../rules/choices { choices_for, forecast_for, Timing }
import ../rules/plan { Slot }
import ../state
import ./bill_card { BillCard }
import ./chart { Chart }
import ./chart_scale { scale_for }

pub view Desk(index: Size, slot: Slot) {
  var pointed: Timing? = none

  live choices = choices_for(state.plan, index)
  live day = if @choices.first_where(choice => choice.timing == @pointed) is some(choice) {
    choice.day
  } else {
    slot.day
  }

  live shown = forecast_for(state.plan, index, @day)

  // The scale has room for every choice, so that it keeps still while they're compared.
  live scale =
    scale_for(@choices.map(choice => forecast_for(state.plan, index, choice.day)) + [@shown])

  <BillCard slot={slot} choices={@choices} on.point={@pointed = value}/>
  <div class="forecast">
    <Legend/>
    <Chart
      shown={@shown}
      planned={state.plan.forecast}
      scale={@scale}
      cushion={state.books.cushion}
      pay_day={@day}
    />
  </div>
}

// The forecast by itself, for when no bill is open.
pub view PlannedForecast() {
  live forecast = state.plan.forecast

  <div class="forecast">
    <Legend/>
    <Chart
      shown={@forecast}
      planned={@forecast}
      scale={scale_for([@forecast])}
      cushion={state.books.cushion}
      pay_day={none}
    />
  </div>
}

view Legend() {
  <header>
    <h3>"Daily balance"</h3>
    <small class="payroll-key">"Payroll"</small>
    if state.books.cushion > 0 { <small class="cushion-key">"Cushion"</small> }
  </header>
}
