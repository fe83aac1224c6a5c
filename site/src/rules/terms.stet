// What a bill costs on each day that it might be paid.
import ./days { Day, SavedDay }
import ./money { Amount, Percent, Usd, share }

pub const days_in_interest_period = 30

pub type GraceDays = Int where 0 <= it <= 365

pub data Discount { percent: Percent, last_day: SavedDay }

// Paying on any day up to `due + grace_days` costs nothing extra. After that there's `flat_fee`,
// and `monthly_interest` for each 30 days since the due date, counting a part as a whole.
pub data Terms {
  amount: Amount,
  due: SavedDay,
  discount: Discount? = none,
  grace_days: GraceDays = 0,
  flat_fee: Amount = 0,
  monthly_interest: Percent = 0,
} where (@discount?.last_day else @due) <= @due

pub fn Terms.last_grace_day(self) -> Day { @due + @grace_days }

pub fn Terms.discount_on(self, day: Day) -> Amount {
  claim if @discount is some(offer) and day <= offer.last_day {
    result == share(@amount, offer.percent)
  } else {
    result == 0
  }

  offer = @discount else return 0
  if day <= offer.last_day { share(@amount, offer.percent) } else { 0 }
}

pub fn Terms.fee_on(self, day: Day) -> Usd {
  claim if day <= @due + @grace_days { result == 0 }
  claim if day > @due + @grace_days {
    result.units
      == @flat_fee.units + share(@amount, @monthly_interest).units * ((day - @due + 29) / 30)
  }

  claim result >= 0

  if day <= @last_grace_day() { return 0 }
  periods = (day - @due).ceil_div(days_in_interest_period)
  @flat_fee + share(@amount, @monthly_interest) * periods
}

// A day's price in cents, straight from the terms. Unlike `price_on`, it can't overflow.
pub spec fn Terms.cents_on(self, day: Day) -> Int {
  if @discount is some(offer) and day <= offer.last_day {
    @amount.units - share(@amount, offer.percent).units
  } else if day <= @due + @grace_days {
    @amount.units
  } else {
    @amount.units
      + @flat_fee.units
      + share(@amount, @monthly_interest).units * ((day - @due + 29) / 30)
  }
}

pub fn Terms.price_on(self, day: Day) -> Usd {
  claim result.units == @cents_on(day)
  claim result == @amount - @discount_on(day) + @fee_on(day)
  claim result >= 0

  // Nobody is charged extra for paying on time, or pays a supplier too little by paying late.
  claim if day <= @due + @grace_days { result <= @amount }
  claim if day > @due { result >= @amount }

  @amount - @discount_on(day) + @fee_on(day)
}

pub proof fn waiting_is_never_cheaper(terms: Terms, earlier: Day, later: Day) {
  require earlier <= later
  claim terms.price_on(earlier) <= terms.price_on(later)
}
