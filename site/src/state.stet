// The page's state: today's date, the books, which are saved in the browser, and their plan.
import json { Json }
import locale
import storage
import ./rules/books { Books }
import ./rules/days { Day }
import ./rules/planner { make_plan }
import ./rules/sample { sample_books }

// Until something is saved, the sample is shown, with dates that follow today's.
data Saved { books: Books? = none }
Saved is Json

pub var today = local_day()

live store = storage.slot("pay-now-or-wait", Saved {})

pub live books = @store.value.books else sample_books(@today)
pub live plan = make_plan(@books, @today)

fn local_day() -> Day {
  (locale.local_date(Clock.now()) else panic("the device's clock is out of range")).day_number()
}

// A tab that's left open overnight mustn't go on offering yesterday's discounts.
task follow_the_date {
  loop {
    await sleep(30s)
    @today = local_day()
  }
}
