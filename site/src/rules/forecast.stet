// A balance for each day ahead, and what one more payment would do to it.
import ./days { Day }
import ./money { Usd }

// `balance` is what's in the bank at the end of the day.
pub data Row { day: Day, receipts: Usd, payroll: Usd, bills: Usd, balance: Usd }

pub type Forecast {
  pub readonly first_day: Day,
  pub readonly opening: Usd,
  pub readonly rows: List<Row>,
}
  claim @rows.size > 0
  claim every i, row in @rows { row.day == @first_day + i }
  // Each day's balance is the previous one, plus receipts, minus payments.
  claim every i, row in @rows {
    previous = if i == 0 { @opening } else { @rows[i - 1].balance }
    row.balance == previous + row.receipts - row.payroll - row.bills
  }

pub type Flow = receipt | payroll | bill

// A forecast in which no money moves yet.
pub fn Forecast.new(opening: Usd, first_day: Day, last_day: Day) -> Forecast {
  require first_day <= last_day
  claim result.first_day == first_day
    and result.last_day() == last_day
    and result.opening == opening
  claim every row in result.rows {
    row.balance == opening and row.receipts == 0 and row.payroll == 0 and row.bills == 0
  }

  rows = List.filled_by(last_day - first_day + 1, i => Row {
    day: first_day + i,
    receipts: 0,
    payroll: 0,
    bills: 0,
    balance: opening,
  })

  Forecast { first_day, opening, rows }
}

pub fn Forecast.last_day(self) -> Day { @first_day + @rows.size - 1 }

pub fn Forecast.covers(self, day: Day) -> Bool { @first_day <= day <= @last_day() }

pub fn Forecast.row_on(self, day: Day) -> Row {
  require @covers(day)

  @rows[day - @first_day]
}

// Enters money that moves on one day. A negative amount takes back an earlier entry, and money that
// moves past the end changes nothing.
pub fn Forecast.enter(edit self, flow: Flow, day: Day, amount: Usd) {
  require day >= @first_day
  claim @first_day == old @first_day and @opening == old @opening and @rows.size == old @rows.size
  claim every i, row in @rows { row == (old @rows)[i].with_entry(flow, day, amount) }

  for edit row in @rows { row = row.with_entry(flow, day, amount) }
}

fn Row.with_entry(self, flow: Flow, day: Day, amount: Usd) -> Row {
  if @day < day { return self }
  on_the_day: Usd = if @day == day { amount } else { 0 }
  match flow {
    :receipt => Row { ..self, receipts: @receipts + on_the_day, balance: @balance + amount }
    :payroll => Row { ..self, payroll: @payroll + on_the_day, balance: @balance - amount }
    :bill => Row { ..self, bills: @bills + on_the_day, balance: @balance - amount }
  }
}

// Whether this forecast is `before` with more money of one kind, and nothing else changed. `total`
// gives how much more moves between two days.
pub spec fn Forecast.has_gained(
  self,
  before: Forecast,
  flow: Flow,
  total: fn(Day, Day) -> Usd,
) -> Bool {
  @first_day == before.first_day
    and @opening == before.opening
    and @rows.size == before.rows.size
    and every i, row in @rows {
      (was, that_day, so_far) =
        (before.rows[i], total(row.day, row.day), total(@first_day, row.day))
      row.receipts == was.receipts + (if flow == :receipt { that_day } else { 0 })
        and row.payroll == was.payroll + (if flow == :payroll { that_day } else { 0 })
        and row.bills == was.bills + (if flow == :bill { that_day } else { 0 })
        and row.balance == was.balance + (if flow == :receipt { so_far } else { -so_far })
    }
}

// Whether `day` is the first in the forecast whose row passes the test.
pub spec fn Forecast.is_first(self, day: Day, passes: fn(Row) -> Bool) -> Bool {
  @first_day <= day < @first_day + @rows.size
    and passes(@rows[day - @first_day])
    and every row in @rows { row.day >= day or not passes(row) }
}

// The first of the days that have the lowest balance.
pub fn Forecast.lowest(self) -> Row {
  claim @rows.has(result)
  claim every row in @rows { result.balance <= row.balance }
  claim @is_first(result.day, row => row.balance == result.balance)

  @rows.min_by(row => row.balance) else panic("a forecast has at least one day")
}

// Whether a bill can be paid that day. No day may be overdrawn, even an earlier one, and the days
// that the payment affects have to keep the cushion too.
pub fn Forecast.can_afford(self, day: Day, price: Usd, cushion: Usd) -> Bool {
  @rows.all(row => if row.day < day { row.balance >= 0 } else { row.balance - price >= cushion })
}

// What stands in the way of a payment. Each case has the first day that it happens, and how many
// dollars are missing then.
pub type Risk =
  | payroll_short(day: Day, missing: Usd)
  | overdrawn(day: Day, missing: Usd)
  | under_cushion(day: Day, missing: Usd)

// The gravest risk in this forecast, counting the cushion only from `cushion_from` on.
pub fn Forecast.risk(self, cushion: Usd, cushion_from: Day) -> Risk? {
  claim (result is none)
    == @rows.all(row => row.balance >= 0 and (row.day < cushion_from or row.balance >= cushion))
  claim (result is some(:payroll_short(_, _)))
    == @rows.any(row => row.payroll > 0 and row.balance < 0)

  // The day is the first on which it happens, and the sum is just what would put that day right.
  claim match result {
    some(:payroll_short(day, missing)) => @is_first(day, row => row.payroll > 0 and row.balance < 0)
      and @rows[day - @first_day].balance + missing == 0
    some(:overdrawn(day, missing)) =>
      @is_first(day, row => row.balance < 0) and @rows[day - @first_day].balance + missing == 0
    some(:under_cushion(day, missing)) => @is_first(
      day,
      row => row.day >= cushion_from and row.balance < cushion,
    ) and @rows[day - @first_day].balance + missing == cushion
    none => true
  }

  // An overdraft is never passed off as a dip into the cushion.
  claim if result is some(:under_cushion(_, _)) {
    every row in @rows { row.balance >= 0 }
  }

  if @rows.first_where(row => row.payroll > 0 and row.balance < 0) is some(row) {
    return :payroll_short(row.day, -row.balance)
  }

  if @rows.first_where(row => row.balance < 0) is some(row) {
    return :overdrawn(row.day, -row.balance)
  }

  row = try @rows.first_where(row => row.day >= cushion_from and row.balance < cushion)
  :under_cushion(row.day, cushion - row.balance)
}
