import test_tabs { css }
import ../visits { open_sample, texts }

with test_tabs

test "the chart previews the choice that's pointed at, and then goes back to the plan" {
  tab = open_sample()
  planned_line = tab.attribute(css(".line"), "d")
  expect texts(tab, ".payroll") == ["Mar 5", "Mar 19", "Apr 2", "Apr 16"]
  expect texts(tab, ".low-point") == ["Low $4,874.19"] and texts(tab, ".payroll.short") == []

  tab.hover(css(".choice[data-timing=today]"))
  expect texts(tab, ".low-point") == ["Low −$3,341.82"]
    and texts(tab, ".payroll.short") == ["Mar 5"]
  expect tab.attribute(css(".line"), "d") != planned_line
  expect tab.attribute(css(".planned-line"), "d") == planned_line

  tab.hover(css("h1"))
  expect tab.attribute(css(".line"), "d") == planned_line
}

test "pointing at a day reads out its balance and what moved" {
  tab = open_sample()
  tab.point_at(css(".plot"), tab.bounding_box(css(".plot")).width * 37.5 / 56.0, 50.0)
  expect texts(tab, ".readout dt, .readout dd")
    == ["Wed, Apr 7", "$18,884.19", "Receipts", "+$21,500.00", "Bills", "−$11,750.00"]
}
