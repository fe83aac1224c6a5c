// The page's state: today's date, the books, which are saved in the browser, and their plan.
import json { Json }
import locale
import storage
import extra/undo
import widgets/toasts
import ./rules/books { Books, Id }
import ./rules/days { Day }
import ./rules/planner { make_plan }
import ./rules/queue { next_undecided }
import ./rules/sample { sample_books }

// Until something is saved, the sample is shown, with dates that follow today's.
data Saved { books: Books? = none }
Saved is Json

// Undo brings back the bill that was open, as well as the books.
data Snapshot { books: Books, open_id: Id? }

pub var today = local_day()
var chosen_id: Id? = none
var history = undo.History<Snapshot>.new(max_steps: 100)

// Whether the latest call of `change` made any difference, and so has a step in the history.
var has_own_step = false

// Undoing after another tab's change would erase that change.
live store = storage.slot("pay-now-or-wait", Saved {}, on.outside_change: forget_history())

pub live books = @store.value.books else sample_books(@today)
pub live plan = make_plan(@books, @today)
pub live is_unreadable = @store.is_unreadable
pub live can_undo = @history.can_undo()
pub live can_redo = @history.can_redo()

// The rules are proved of a plan, and this ties the page's plan to its books after each event.
tested claim @plan.books == @books and @plan.today == @today

// The bill that's open is the one that was chosen, or else the first that needs a verdict.
pub live open_id: Id? =
  @books.bills.first_where(bill => bill.id == @chosen_id)?.id else next_undecided(@plan, none)

pub live open_index = @books.bills.find_where(bill => bill.id == @open_id)

pub fn open_bill(id: Id?) { @chosen_id = id }

// Changes the books, as one step that can be undone. If the change fails, nothing is saved. Each
// caller has to prove that it gives no bill a day, since that takes a test against the forecast.
pub fn change<R: Owned, E>(make_change: pure fn(edit Books) -> R fails E) -> R fails E {
  change_days(books => {
    before = copy books
    made = make_change(edit books)
    must_give_no_day(before, books)
    made
  })
}

// To give a bill a day, call `deciding.choose`, which warns if it isn't safe.
fn must_give_no_day(before: Books, after: Books) {
  proved require every bill in after.bills {
    bill.verdict is not some(:pay_on(_))
      or any was in before.bills { was.id == bill.id and was.verdict == bill.verdict }
  }
}

// The same as `change`, but it may give bills days. app.stet lists the functions that can call it.
pub fn change_days<R: Owned, E>(make_change: pure fn(edit Books) -> R fails E) -> R fails E {
  before = Snapshot { books: @books, open_id: @open_id }
  answer = @store.change(saved => {
    var changed = saved.books else before.books
    made = make_change(edit changed)
    saved.books = changed
    made
  })

  // An earlier notice's Undo would now undo something else.
  announce.stop()
  @has_own_step = @books != before.books
  if @has_own_step { @history.record(before) }
  answer
}

// Says what the latest change did, and offers to undo it if it changed anything.
pub action announce(text: Text) {
  restart if running

  if not @has_own_step { return toasts.show(text) }
  if await toasts.show_with_button(text, "Undo") { step_back() }
}

pub fn undo_last() {
  announce.stop()
  step_back()
}

fn step_back() {
  var snapshot = Snapshot { books: @books, open_id: @open_id }
  if @history.undo(edit snapshot) { restore(snapshot) }
}

pub fn redo_last() {
  var snapshot = Snapshot { books: @books, open_id: @open_id }
  if @history.redo(edit snapshot) { restore(snapshot) }
}

fn restore(snapshot: Snapshot) {
  @store.set(Saved { books: snapshot.books })
  @chosen_id = snapshot.open_id
}

fn forget_history() {
  announce.stop()
  @history.clear()
}

fn local_day() -> Day {
  (locale.local_date(Clock.now()) else panic("the device's clock is out of range")).day_number()
}

// A tab that's left open overnight mustn't go on offering yesterday's discounts.
task follow_the_date {
  loop {
    await sleep(30s)
    @today = local_day()
  }
}
