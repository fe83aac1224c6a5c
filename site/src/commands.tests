import test_tabs { css }
import ./visits { open_sample, texts, verdicts }

with test_tabs

test "the queue can be worked through by keys alone" {
  tab = open_sample()
  tab.press("4")
  tab.press("s")
  tab.press("j")
  expect texts(tab, ".bill-card h3") == ["Stratus Cloud"] and texts(tab, ".place") == ["4 of 7"]
  tab.press("1")
  expect verdicts(tab) == ["Pay Mar 27", "Pay Mar 3", "Pay today"]
  tab.press("ctrl+z")
  tab.press("k")
  expect verdicts(tab).size == 2
  expect texts(tab, ".bill-card h3") == ["Foundry Lane Studios"]
}

test "the arrows go round the queue" {
  tab = open_sample()
  tab.click("Previous bill")
  expect texts(tab, ".bill-card h3") == ["Pinecrest Insurance"]
  tab.click("Next bill")
  expect texts(tab, ".place") == ["1 of 7"] and tab.is_focused("Next bill")
}

test "a key that's held down gives one verdict" {
  tab = open_sample()
  tab.key_down("s")
  tab.key_repeat("s")
  tab.key_up("s")
  expect verdicts(tab).size == 1
}

test "keys give no verdict from a dialog or another screen" {
  tab = open_sample()
  tab.press("n")
  tab.press("3")
  tab.press("escape")
  tab.press("?")
  expect tab.has_text(css("dialog"), "After the grace period")
  tab.press("3")
  tab.click("Close")
  tab.click("Cash")
  tab.press("3")
  expect tab.is_disabled("Undo last change")
}
