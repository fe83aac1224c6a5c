// The decided payments as an iCalendar file (RFC 5545), which any calendar app can import.
import ./calendar { Event }
import ./days { Day, date_of }
import ./money { dollars }

const most_bytes_in_line = 75

pub fn write_ical(payments: [Event], today: Day) -> Text {
  var lines: List<Text> = ["BEGIN:VCALENDAR", "VERSION:2.0", "PRODID:-//Pay Now or Wait//EN"]
  for payment in payments {
    // The UID leaves out the date, so that importing again moves a payment and doesn't repeat it.
    lines += [
      "BEGIN:VEVENT",
      "UID:bill-{payment.id}@pay-now-or-wait",
      "DTSTAMP:{digits_of(today)}T000000Z",
      "DTSTART;VALUE=DATE:{digits_of(payment.day)}",
      "SUMMARY:{escape("Pay {payment.title} {dollars(-payment.change)}")}",
      "END:VEVENT",
    ]
  }

  lines.push("END:VCALENDAR")
  lines.map(line => fold(line)).join("")
}

fn digits_of(day: Day) -> Text { "{date_of(day)}".replace("-", "") }

fn escape(text: Str) -> Text {
  text
    .replace("\\", "\\\\")
    .replace(";", "\\;")
    .replace(",", "\\,")
    .replace("\r", "")
    .replace("\n", "\\n")
}

// A long line goes on in further lines, each of which begins with a space.
fn fold(line: Str) -> Text {
  first = line.first_bytes(most_bytes_in_line)
  rest = line.strip_prefix(first) else panic("a text begins with its first bytes")
  if rest.is_empty() { "{first}\r\n" } else { "{first}\r\n{fold(" {rest}")}" }
}
