// Generated books that range over what the forms allow. They're drawn from a seed, so that the sums
// can be kept in proportion. Otherwise nearly all would be overdrawn, with nothing to recommend.
import random
import ./books { Bill, Books, Customer, Invoice, Payroll, Verdict }
import ./days { Day }
import ./money { Amount, Rate, Usd }
import ./planner { make_plan }
import ./terms { Discount, Terms }

// `reach` is how many days ahead the books go, and `most_cents` is the largest bill or invoice.
type Dice { rng: random.Rng, today: Day, reach: Int, most_cents: Int }

fn Dice.between(edit self, low: Int, high: Int) -> Int { low + @rng.below(high - low + 1) }

fn Dice.one_in(edit self, count: Int) -> Bool { @rng.below(count) == 0 }

// A number that's usually small, but is sometimes zero or the limit.
fn Dice.up_to(edit self, usual: Int, limit: Int) -> Int {
  match @rng.below(10) {
    0 | 1 => 0
    2 => limit
    3 => @between(0, limit)
    else => @between(0, usual)
  }
}

fn Dice.day(edit self) -> Day {
  @today + match @rng.below(12) {
    0 => 0
    1 | 2 => @reach
    3 => -@between(1, 400)
    else => @between(-3, @reach)
  }
}

fn Dice.amount(edit self, divided_by: Int = 1) -> Amount {
  Usd.units(@between(1, max(@most_cents / divided_by, 1)))
}

fn Dice.terms(edit self) -> Terms {
  var terms = Terms {
    amount: @amount(),
    due: @day(),
    grace_days: @up_to(14, 365),
    monthly_interest: Rate.units(@up_to(300, 10_000)),
  }

  if @one_in(2) { terms.flat_fee = @amount(divided_by: 10) }
  if @one_in(2) {
    percent = Rate.units(1 + @up_to(500, 9999))
    terms.discount = Discount { percent, last_day: terms.due - @up_to(10, 60) }
  }

  terms
}

fn Dice.verdict(edit self) -> Verdict? {
  match @rng.below(6) {
    0 => :hold
    1 => :pay_on(@day())
    else => none
  }
}

fn Dice.cash(edit self) -> Usd {
  match @rng.below(10) {
    0 => -@amount(divided_by: 2)
    1 => 0
    2 => @amount()
    else => @amount() + @amount() + @amount() + @amount()
  }
}

pub fn wide_books(seed: u32, today: Day) -> Books {
  var rng = random.new(seed)

  // Few days and few cents make for ties, and for balances of exactly zero.
  reach = [4, 40, 150, 366, 366][rng.below(5)]
  most_cents = [3, 12, 60_000, 100_000_000_000][rng.below(4)]
  var dice = Dice { rng, today, reach, most_cents }

  var books = Books { cash: dice.cash(), cash_day: today - dice.up_to(7, 60) }
  if dice.one_in(2) { books.cushion = dice.amount(divided_by: 3) }
  if dice.one_in(4) { books.extra_delay = dice.between(1, 30) }
  for _ in 0..dice.between(0, 8) {
    (id, terms, verdict) = (books.take_id(), dice.terms(), dice.verdict())
    books.bills.push(Bill { id, supplier: "Acme", terms, is_critical: dice.one_in(4), verdict })
  }

  payroll_count = dice.up_to(6, 53)
  for _ in 0..payroll_count {
    (id, amount) = (books.take_id(), dice.amount(divided_by: payroll_count.ceil_div(3)))
    books.payrolls.push(Payroll { id, day: dice.day(), amount })
  }

  for _ in 0..dice.between(0, 3) {
    id = books.take_id()
    var customer = Customer { id, name: "Customer {id}", days_late: dice.up_to(10, 180) }
    for _ in 0..dice.between(0, 4) {
      customer.invoices.push(Invoice {
        id: books.take_id(),
        due: dice.day(),
        amount: dice.amount(),
      })
    }

    books.customers.push(customer)
  }

  for edit bill in books.bills { bill.is_refused = dice.one_in(5) }
  books
}

// Books in which one bill's discount often decides whether another can be on time. There are many
// bills of a few dollars, due within two weeks, with steep discounts. The books differ only in
// their cash, which is enough for more and more of the bills.
pub fn tight_books(seed: u32, today: Day) -> List<Books> {
  var dice = Dice { rng: random.new(seed), today, reach: 13, most_cents: 900 }
  var books = Books { cash: 0, cash_day: today }
  if dice.one_in(2) { books.plan_ahead = :eight_weeks }
  if dice.one_in(3) { books.cushion = dice.amount(divided_by: 3) }
  for _ in 0..dice.between(5, 10) {
    var terms = Terms { amount: dice.amount(), due: today + dice.between(-1, dice.reach) }
    if dice.one_in(2) { terms.flat_fee = dice.amount(divided_by: 10) }
    if dice.one_in(2) {
      last_day = terms.due - dice.between(0, 10)
      terms.discount = Discount { percent: Rate(dice.between(1, 50)), last_day }
    }

    // With eight weeks, the longer of these runs past the end.
    if dice.one_in(2) {
      terms.grace_days = if dice.one_in(2) { dice.between(1, 14) } else { 70 }
    }

    verdict = if dice.one_in(4) { dice.verdict() } else { none }
    id = books.take_id()
    books.bills.push(Bill { id, supplier: "Acme", terms, is_critical: dice.one_in(3), verdict })
  }

  books.payrolls.push(Payroll { id: books.take_id(), day: dice.day(), amount: dice.amount() })
  var customer = Customer { id: books.take_id(), name: "Slow Co", days_late: 0 }
  for _ in 0..dice.between(0, 3) {
    due = today + dice.between(3, 25)
    customer.invoices.push(Invoice { id: books.take_id(), due, amount: dice.amount() })
  }

  books.customers.push(customer)
  List.filled_by(16, step => Books { ..books, cash: Usd(5 + 2 * step) })
}

// The tests that use these books would still pass if the books stopped being a challenge.
test "the books often have each of the awkward cases" {
  today = 20_878
  plans = List.filled_by(300, seed => make_plan(wide_books(u32(seed), today), today))
  advised = plans.filter(plan => plan.slots.any(slot => slot.is_recommended()))
  expect advised.size >= 120
  expect plans.count(plan => plan.books.cash < 0) >= 15
  expect advised.count(plan => plan.books.payrolls.any(payroll => payroll.day == today + 366)) >= 10
  expect advised.count(plan => plan.books.payrolls.size > 12) >= 10
  expect advised.count(plan => plan.books.customers.any(customer => customer.invoices.size > 1))
    >= 10
  expect advised.count(plan => plan.books.bills.any(bill => bill.verdict == some(:hold))) >= 10
  expect advised.count(plan => plan.forecast.lowest().balance == 0) >= 10
  expect advised.count(
    plan => plan.slots.any(slot => slot.bill.verdict is none and slot.day is none)
  ) >= 10
}
