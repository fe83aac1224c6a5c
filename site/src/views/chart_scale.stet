// Where days and dollars fall on the chart, as percentages of its width and height.
import ../rules/days { Day, monday_of }
import ../rules/forecast { Forecast }
import ../rules/money { Usd }

const least_top_cents = 100_000
const most_gridlines = 6
const most_date_labels = 9

// chart.css keeps a payroll's label within this percentage of the chart's width.
const payroll_label_width = 16

pub data Scale { first_day: Day, day_count: Int, bottom: Usd, top: Usd, step: Usd }

// A scale that has room for zero and for all of these forecasts, which cover the same days.
pub fn scale_for(forecasts: [Forecast]) -> Scale {
  var low = 0, high = least_top_cents
  for forecast in forecasts {
    for row in forecast.rows {
      low = min(low, row.balance.units)
      high = max(high, row.balance.units)
    }
  }

  // The margins leave room for labels over the highest point and under the lowest.
  span = high - low
  Scale {
    first_day: forecasts[0].first_day,
    day_count: forecasts[0].rows.size,
    bottom: Usd.units(low - span / 8),
    top: Usd.units(high + span / 6),
    step: Usd.units(round_step(span)),
  }
}

// The smallest step of 1, 2 or 5 dollars, times a power of ten, that needs few enough gridlines.
fn round_step(span_cents: Int) -> Int {
  var power = 100
  loop {
    if [1, 2, 5].first_where(digit => digit * power * most_gridlines >= span_cents) is some(digit) {
      return digit * power
    }

    power *= 10
  }
}

// The left edge of a day.
pub fn Scale.x(self, day: Day) -> F64 { F64(day - @first_day) * 100.0 / F64(@day_count) }

pub fn Scale.middle(self, day: Day) -> F64 { (@x(day) + @x(day + 1)) / 2.0 }

// This is measured from the top.
pub fn Scale.y(self, amount: Usd) -> F64 { F64(@top - amount) * 100.0 / F64(@top - @bottom) }

pub fn Scale.day_at(self, fraction_of_width: F64) -> Day {
  @first_day + (fraction_of_width * F64(@day_count)).floor().to_int_clamped(0, @day_count - 1)
}

pub fn Scale.gridlines(self) -> List<Usd> {
  var lines = List<Usd>()
  for count in @bottom.units.ceil_div(@step.units)..=@top.units.floor_div(@step.units) {
    lines.push(@step * count)
  }

  lines
}

// The Mondays that get a label. In a long forecast, that's only some of them.
pub fn Scale.labeled_days(self) -> List<Day> {
  stride = 7 * @day_count.ceil_div(7 * most_date_labels)
  var days = List<Day>(), day = monday_of(@first_day + 6)
  while day < @first_day + @day_count {
    days.push(day)
    day += stride
  }

  days
}

// Those of the paydays, which are in order, whose labels have room beside the one before.
pub fn Scale.labeled_paydays(self, paydays: [Day]) -> List<Day> {
  claim every day in result { paydays.has(day) }
  claim every i in 1..result.size {
    (result[i] - result[i - 1]) * 100 >= payroll_label_width * @day_count
  }

  var days = List<Day>()
  for day in paydays {
    if days.last() is some(last) and (day - last) * 100 < payroll_label_width * @day_count {
      continue
    }

    days.push(day)
  }

  days
}

// An SVG path that's level through each day, and steps where the balance changes.
pub fn Scale.line(self, forecast: Forecast) -> Text {
  var path = "M0 {@y(forecast.rows[0].balance).to_fixed(2)}"
  for i in 1..forecast.rows.size {
    row = forecast.rows[i]
    if row.balance != forecast.rows[i - 1].balance {
      path.add(" H{@x(row.day).to_fixed(2)} V{@y(row.balance).to_fixed(2)}")
    }
  }

  "{path} H100"
}

// The same path, closed along the zero line.
pub fn Scale.area(self, forecast: Forecast) -> Text {
  "{@line(forecast)} V{@y(0).to_fixed(2)} H0 Z"
}
