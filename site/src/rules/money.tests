expect share(100.25, 2) == 2.01
expect share(100.24, 2) == 2.00
expect share(33.33, 100) == 33.33

expect dollars(1_234_567.05) == "$1,234,567.05"
expect dollars(-0.40) == "−$0.40"
expect short_dollars(0) == "$0"
expect short_dollars(500) == "$500"
expect short_dollars(-2500) == "−$2.5k"
expect short_dollars(40_000) == "$40k"
expect short_dollars(1_250_000) == "$1.25M"

test "amounts are read as people write them" {
  expect read_dollars(" $1,250.5 ") == 1250.50
  expect read_dollars("1250") == 1250
  expect read_dollars(".75") == 0.75
  expect read_dollars("-$40.") == -40
}

test "text that isn't clearly one amount is refused" {
  typed =
    each("", "$", ".", "12,50", "1,2345", ",100", "1.234", "1e3", "--4", "4.-5", "1.2.3", "ten")
  expect read_dollars(typed) is none
  expect read_dollars("9".repeat(30)) is none
}

test "what's written reads back" (amount: Balance) {
  expect read_dollars(dollars(amount)) == amount
}
