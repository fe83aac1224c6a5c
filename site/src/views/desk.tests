import test_tabs { css }
import ../rules/books { Books, Payroll }
import ../rules/fixtures { bill_from, terms_of, today, with_cash, with_discount }
import ../rules/terms { Terms }
import ../visits { open_sample, open_with, plans, show, texts, verdicts }

with test_tabs

test "the chart previews the choice that's pointed at, and then goes back to the plan" {
  tab = open_sample()
  planned_line = tab.attribute(css(".line"), "d")
  expect texts(tab, ".payroll") == ["Mar 5", "Mar 19", "Apr 2", "Apr 16"]
  expect texts(tab, ".low-point") == ["Low $4,874.19"] and texts(tab, ".payroll.short") == []

  tab.hover(css(".choice[data-timing=today]"))
  expect texts(tab, ".low-point") == ["Low −$3,341.82"]
    and texts(tab, ".payroll.short") == ["Mar 5"]
  expect tab.attribute(css(".line"), "d") != planned_line
  expect tab.attribute(css(".planned-line"), "d") == planned_line

  tab.hover(css("h1"))
  expect tab.attribute(css(".line"), "d") == planned_line
}

test "pointing at a day reads out its balance and what moved" {
  tab = open_sample()
  tab.point_at(css(".plot"), tab.bounding_box(css(".plot")).width * 37.5 / 56.0, 50.0)
  expect texts(tab, ".readout dt, .readout dd")
    == ["Wed, Apr 7", "$18,884.19", "Receipts", "+$21,500.00", "Bills", "−$11,750.00"]
}

test "the track has an outcome for every day" {
  tab = open_sample()

  // Kestrel is safe once Northwind pays on day 9, and late after its grace ends on day 26.
  expect ["unsafe", "discount", "on_time", "late"].map(
    name => tab.count(css(".track [data-outcome={name}]"))
  ) == [9, 0, 18, 29]
}

test "any day can be tried, and then chosen" {
  tab = open_sample()
  tab.type("Try any day", "8")
  expect texts(tab, ".trial span") == ["Tue, Mar 9: $12,400.00", "$3,589.82 overdrawn on Mar 9"]
  expect texts(tab, ".low-point") == ["Low −$3,589.82"]
  tab.type("Try any day", "47")
  expect texts(tab, ".trial span")
    == ["Sat, Apr 17: $12,772.00, with $372.00 late fee", "Safe, with a low of $6,912.19"]
  expect tab.is_visible("Ask for Apr 17")
  tab.type("Try any day", "9")
  tab.click("Pay on Mar 10")
  expect verdicts(tab) == ["Pay Mar 10"]
  expect texts(tab, ".trial") == []
}

test "an overdue bill can be paid today without asking, though the track has today as late" {
  terms = with_discount(Terms { ..terms_of(100, -9), flat_fee: 7 }, 2, -19)
  tab = open_with(with_cash(1000, [bill_from("Hosting", terms)]))
  expect texts(tab, ".terms li") == ["2% off ended Feb 10", "Was due Feb 20", "$7.00 if late"]
  expect texts(tab, ".choice.planned :is(.title, .lowest)") == ["Pay today Suggested", "$893.00"]
  expect plans(tab) == ["Pay today Suggested"]

  expect tab.attribute(css(".track i:first-child"), "data-outcome") == "late"
  tab.type("Try any day", "1")
  expect texts(tab, ".under-track button") == ["Ask for Mar 2"]
  tab.type("Try any day", "0")
  expect texts(tab, ".under-track button") == ["Pay on Mar 1"]

  show(tab, "Ask for time")
  expect tab.is_visible("There's nobody to ask. No bill is planned past its terms.")
}

test "a what-if tests the verdicts against slower customers" {
  tab = open_sample()
  tab.click("Take all suggestions")
  tab.type(css(".what-if select"), "14")
  expect texts(tab, ".headline h2") == ["Your verdicts leave payroll on Mar 19 $23,425.81 short"]
  expect texts(tab, ".caveat") == ["This supposes that customers pay 14 days later than usual."]
  tab.type(css(".what-if select"), "0")
  expect texts(tab, ".headline h2") == ["Every payroll is covered"]
}

test "the chart's marks are at the right dates and heights" {
  tab = open_sample()
  plot = tab.bounding_box(css(".plot"))
  pay_day = (tab.bounding_box(css(".pay-day")).x - plot.x) * 56.0 / plot.width
  expect (pay_day - 16.0).abs() < 0.2

  zero = tab.bounding_box(css(".gridline", text: "$0")).y
  top = tab.bounding_box(css(".gridline", text: "$40k")).y
  dot = tab.bounding_box(css(".payroll:not(.payroll ~ .payroll) i"))
  first_payroll_day = (dot.x + dot.width / 2.0 - plot.x) * 56.0 / plot.width
  left_after_it = (zero - dot.y - dot.height / 2.0) * 40_000.0 / (zero - top)
  expect (first_payroll_day - 4.0).abs() < 0.2 and (left_after_it - 11_994.80).abs() < 300.0
}

test "payroll labels don't overlap, at any width, however close the paydays are" {
  set_time_limit(120s)
  paydays: List<Int> = if each(true, false) {
    [4, 11, 12, 300, 360, 361, 366]
  } else {
    List.filled_by(53, week => 2 + week * 7)
  }

  payrolls = paydays.map(day => Payroll { id: day, day: today + day, amount: 10 })
  tab = open_with(Books { cash: 9000, cash_day: today, payrolls, next_id: 400 })
  for width in [320, 360, 641, 921, 1280] {
    tab.resize(width, 900)
    labels = tab.bounding_boxes(css(".payroll small"))
    expect labels.size >= 3 and tab.count(css(".payroll i")) == paydays.size
    for i in 1..labels.size { expect labels[i - 1].x + labels[i - 1].width <= labels[i].x }
    expect not tab.overflows_horizontally(css("html"))
  }
}
