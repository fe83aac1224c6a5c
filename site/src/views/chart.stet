// The daily balance as a picture. Lines are SVG that stretches to fit, and the labels are HTML over
// it, so that text keeps its size on a phone.
import ../rules/days { Day, long_date, month_and_day, short_date }
import ../rules/forecast { Forecast, Row }
import ../rules/money { Usd, dollars, short_dollars }
import ../state
import ./chart_scale { Scale }

// Beyond this many, the payrolls' lines would hide the balance, so most are left out.
const most_payroll_lines = 7

// `planned` is drawn faintly behind `shown` while they differ. `pay_day` marks the open bill.
pub view Chart(shown: Forecast, planned: Forecast, scale: Scale, cushion: Usd, pay_day: Day?) {
  var pointed: Day? = none
  lowest = shown.lowest()

  <div class="chart">
    <div
      class="plot"
      role="img"
      aria-label="Daily balance. It's lowest on {long_date(lowest.day, state.today)}, at {dollars(lowest.balance)}."
      on.pointermove={@pointed = scale.day_at(event.x / max(event.width, 1.0))}
      on.pointerleave={@pointed = none}
    >
      <Grid scale={scale} cushion={cushion}/>
      <svg viewBox="0 0 100 100" preserveAspectRatio="none">
        <clipPath id="below-zero"><rect y={scale.y(0)} width="100" height="100"/></clipPath>
        <path class="area" d={scale.area(shown)}/>
        if planned != shown { <path class="planned-line" d={scale.line(planned)}/> }
        <path class="line" d={scale.line(shown)}/>
        if lowest.balance < 0 {
          <g clip-path="url(#below-zero)">
            <path class="short-area" d={scale.area(shown)}/>
            <path class="short-line" d={scale.line(shown)}/>
          </g>
        }
      </svg>
      <Payrolls rows={shown.rows.filter(row => row.payroll > 0)} scale={scale}/>
      if pay_day is some(day) and shown.covers(day) {
        <span class="pay-day" style.left="{scale.x(day)}%" data-side={side_of(scale, day)}>
          <b>"This bill"</b>
        </span>
      }
      <span
        class="low-point"
        class.short={lowest.balance < 0}
        data-side={side_of(scale, lowest.day)}
        style.left="{scale.x(lowest.day)}%"
        style.top="{scale.y(lowest.balance)}%"
      >
        "Low {dollars(lowest.balance)}"
      </span>
      if @pointed is some(day) and shown.covers(day) {
        <Readout row={shown.row_on(day)} scale={scale}/>
      }
    </div>
    <div class="dates" aria-hidden="true">
      for day in scale.labeled_days() if scale.x(day) < 94.0 {
        <span style.left="{scale.x(day)}%">{month_and_day(day)}</span>
      }
    </div>
  </div>
}

// A label goes on the side of its day that has room.
fn side_of(scale: Scale, day: Day) -> Literal {
  if scale.x(day) < 62.0 { "right" } else { "left" }
}

view Grid(scale: Scale, cushion: Usd) {
  for amount in scale.gridlines() key amount.units {
    <span class="gridline" class.zero={amount == 0} style.top="{scale.y(amount)}%">
      <small>{short_dollars(amount)}</small>
    </span>
  }
  if 0 < cushion < scale.top {
    <span class="cushion" style.top="{scale.y(cushion)}%"></span>
  }
}

view Payrolls(rows: List<Row>, scale: Scale) {
  is_crowded = rows.size > most_payroll_lines
  labeled = scale.labeled_paydays(rows.map(row => row.day))

  for row in rows key row.day {
    <span
      class="payroll"
      class.crowded={is_crowded and not labeled.has(row.day)}
      class.short={row.balance < 0}
      style.left="{scale.x(row.day)}%"
    >
      if labeled.has(row.day) { <small>{short_date(row.day, state.today)}</small> }
      <i style.top="{scale.y(row.balance)}%"></i>
    </span>
  }
}

view Readout(row: Row, scale: Scale) {
  <span class="readout" data-side={side_of(scale, row.day)} style.left="{scale.middle(row.day)}%">
    <dl>
      <dt>{long_date(row.day, state.today)}</dt>
      <dd><b>{dollars(row.balance)}</b></dd>
      if row.receipts > 0 { <dt>"Receipts"</dt><dd>"+{dollars(row.receipts)}"</dd> }
      if row.payroll > 0 { <dt>"Payroll"</dt><dd>{dollars(-row.payroll)}</dd> }
      if row.bills > 0 { <dt>"Bills"</dt><dd>{dollars(-row.bills)}</dd> }
    </dl>
  </span>
}
