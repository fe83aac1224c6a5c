// The ways to replace all of the books at once.
import widgets/dialog
import widgets/toasts
import ./editing
import ./rules/backup { read_backup }
import ./rules/books { Books }
import ./rules/sample { sample_books }
import ./screens
import ./state

pub action start_afresh() {
  skip if running

  if not await replace_with(Books { cash: 0, cash_day: state.today }, "Start with empty books?") {
    return
  }

  screens.show(:cash)
  editing.check_in(is_first: true)
}

pub action load_sample() {
  skip if running

  if await replace_with(sample_books(state.today), "Load the sample?") { screens.show(:bills) }
}

pub action restore(file: File) {
  skip if running

  text = await Files.read_text(file) else ""
  books = read_backup(text, state.today) else {
    toasts.show("That isn't a backup from this page, so nothing was changed.", kind: :error)
    return
  }

  if await replace_with(books, "Restore this backup?") { state.announce("Restored the backup.") }
}

// Asks first, unless there's only the untouched sample to lose. Returns whether it went ahead.
fn replace_with(replacement: Books, question: Str) -> Bool {
  if state.books != sample_books(state.today) {
    detail = "This replaces every bill, payroll and customer that's here now."
    if not await dialog.confirm(question, detail: detail, accept: "Replace", is_destructive: true) {
      return false
    }
  }

  state.change_days(books => books = replacement)
  state.open_bill(none)
  true
}
