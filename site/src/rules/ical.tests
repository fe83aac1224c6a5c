import ./fixtures { today }

fn payment_to(title: Str) -> Event {
  Event { id: 7, day: today + 9, flow: :bill, title, change: -1250 }
}

test "a payment is an all-day event" {
  expect write_ical([payment_to("Nuts; Bolts")], today).split_text("\r\n").list()[3..] == [
    "BEGIN:VEVENT",
    "UID:bill-7@pay-now-or-wait",
    "DTSTAMP:20270301T000000Z",
    "DTSTART;VALUE=DATE:20270310",
    `SUMMARY:Pay Nuts\; Bolts $1\,250.00`,
    "END:VEVENT",
    "END:VCALENDAR",
    "",
  ]
}

test "a long name is folded between characters" {
  name = "é".repeat(90)
  file = write_ical([payment_to(name)], today)
  expect file.split_text("\r\n").all(line => line.size <= 75)
  expect file.replace("\r\n ", "").contains(name)
}
