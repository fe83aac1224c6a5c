// Phrases that several screens use.
import ./rules/plan { Slot }
import ./rules/days { Day, short_date }

// What's planned for a bill, as in "Pay Jan 27" or "Ask for Feb 17".
pub fn describe_slot(slot: Slot, today: Day) -> Text {
  day = slot.day else return "Ask for time"
  if day > slot.bill.last_free_day(today) { return "Ask for {short_date(day)}" }
  if day == today { "Pay today" } else { "Pay {short_date(day)}" }
}
