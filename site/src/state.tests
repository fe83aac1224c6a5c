import test_tabs { css }
import ./rules/backup { write_backup }
import ./rules/fixtures { books_with }
import ./visits { open_sample, restore_file, saved, show }

with test_tabs

test "a notice's Undo takes back just what the notice reports" {
  set_time_limit(120s)
  tab = open_sample()
  tab.click("Take all suggestions")
  tab.click("Open Marlow & Finch")
  before = saved(tab)

  (screen, button) = each(
    ("Bills", "Delete"),
    ("Bills", css(".choice[data-timing=ask]")),
    ("Calendar", "Mark Paper Kite Design paid"),
    ("Ask for time", "They agreed, with no fee"),
    ("Ask for time", "They said no"),
    ("Cash", "Delete payroll on Mar 5"),
    ("Cash", "Delete Juniper Schools"),
    ("Cash", "Delete Juniper Schools payment due Mar 3"),
    ("Cash", "Back up"),
  )
  show(tab, screen)
  tab.click(button)
  if tab.downloads().first() is some(backup) {
    restore_file(
      tab,
      if each(true, false) { backup.body } else { write_backup(books_with([])).bytes },
    )
    tab.click("Replace")
  }

  expect tab.is_visible("Undo") or saved(tab) == before
  if tab.is_visible("Undo") { tab.click("Undo") }
  expect saved(tab) == before
}
