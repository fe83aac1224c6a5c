// Dollars and percentages, which are exact, and how people write them.

pub type Usd = Decimal(2)

// The limit is far above any startup's bill, and keeps every total well inside a Usd's range.
pub type Amount = Usd where 0 <= it <= 1_000_000_000
pub type Balance = Usd where -1_000_000_000_000 <= it <= 1_000_000_000_000

pub type Rate = Decimal(2)
pub type Percent = Rate where 0 <= it <= 100

// Takes a percentage of an amount, to the nearest cent. Half a cent rounds up.
pub fn share(amount: Amount, percent: Percent) -> Amount {
  claim -5000 < result.units * 10_000 - amount.units * percent.units <= 5000
  claim result <= amount

  Usd.units((amount.units * percent.units + 5000) / 10_000)
}

// Writes an amount to the cent, as in "$1,250.00" or "−$0.40".
pub fn dollars(amount: Usd) -> Text {
  cents = amount.units.abs()
  "{sign(amount)}${(cents / 100).with_commas()}.{(cents % 100).zero_pad(2)}"
}

// Writes a round amount for a chart's axis, as in "$500", "$2.5k" or "$40k".
pub fn short_dollars(amount: Usd) -> Text {
  whole = amount.units.abs() / 100
  (hundredths, suffix) = match whole {
    0..=999 => (whole * 100, "")
    1000..=999_999 => (whole / 10, "k")
    else => (whole / 10_000, "M")
  }

  "{sign(amount)}${plain_number(Rate.units(hundredths))}{suffix}"
}

fn sign(amount: Usd) -> Str {
  if amount < 0 { "−" } else { "" }
}

// Writes a number without needless zeros, as in "2" or "1.5".
pub fn plain_number(number: Rate) -> Text {
  text = "{number}"
  text.strip_suffix(".00") else text.strip_suffix("0") else text
}

// Reads an amount such as "$1,250.5" or "-40". Commas have to mark thousands, so that "12,50" is
// refused, and isn't taken for 1,250.
pub fn read_dollars(typed: Str) -> Usd? {
  text = typed.trim()
  unsigned = text.strip_prefix("-") else text.strip_prefix("−") else text
  (whole, fraction) = (unsigned.strip_prefix("$") else unsigned).trim().cut('.')
  cents = fraction else ""
  if (whole.is_empty() and cents.is_empty()) or cents.size > 2 { return none }
  if not has_sound_commas(whole) { return none }

  digits = whole.replace(",", "") + cents.pad_end(2, fill: '0')
  units = try digits.parse_digits(10)
  Usd.units(if unsigned.size < text.size { -units } else { units })
}

fn has_sound_commas(whole: Str) -> Bool {
  groups = whole.split(',').list()
  groups.size == 1 or (1 <= groups[0].size <= 3 and groups[1..].all(group => group.size == 3))
}
