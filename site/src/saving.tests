// Saves that fail, and the setting aside of a log that can't be read.
import test_tabs { css, open_tab, wait }

import ./helpers {
  choose, january, open_today, open_with_log, result_line, text_at, tries_in, try_out,
  unreadable_notice,
}
import ./rules/log_helpers { log_with_bacon }

with test_tabs

const not_saved = "Your changes couldn't be saved on this device."

test "a save that fails is told of, and goes in with the next that doesn't"
    with Clock = january(9) {
  tab = open_with_log(log_with_bacon())
  tab.set_storage_full(true)
  tab.click("Sound")
  try_out(tab, "gold")
  tab.click("Ask the mate")
  wait(1m)
  expect tab.has_text(css("body"), not_saved)
  expect tab.attribute("Sound", "aria-pressed") == "true"
  expect tab.count(css(".tries li")) == 2 and tab.count(css(".nudge")) == 1
  expect tab.stored(:local, "logbook") == log_with_bacon()

  tab.set_storage_full(false)
  tab.click("Sound")
  try_out(tab, "gold yard oar")
  expect not tab.has_text(css("body"), not_saved)
  tab.reload()
  choose(tab, "Dawn")
  expect result_line(tab, 1) == "Dawn: ⭐ grip 5, 3 tries, 1 nudge"
}

test "a failed save's toast can be dismissed, and is back with the next that fails"
    with Clock = january(9) {
  tab = open_today()
  tab.set_storage_full(true)
  try_out(tab, "BACON")
  expect tab.has_text(css(".toast"), not_saved)
  tab.click("OK")
  wait(1s)
  expect tab.count(css(".toast")) == 0 and tries_in(tab) == ["BACON, grip 0"]
  tab.click("Ask the bosun")
  expect tab.has_text(css(".toast"), not_saved)

  tab.set_storage_full(false)
  try_out(tab, "GOLD")
  expect tab.count(css(".toast")) == 0
  tab.reload()
  expect tries_in(tab) == ["GOLD, grip 0", "BACON, grip 0"]
  expect text_at(tab, ".tries .hint") == "The bosun would begin with GOLD."
}

test "each different log that can't be read is kept" {
  tab = open_tab("/")
  for text in ["one", "two", "two", "three"] {
    tab.store(:local, "logbook", text)
    tab.reload()
    tab.click("Ask the bosun")
  }

  kept = ["", ".2", ".3", ".4"].map(ending => tab.stored(:local, "logbook.unread{ending}"))
  expect kept == [some("one"), some("two"), some("three"), none]
}

test "a log that can't be read is left alone until it can be set aside" {
  text = `{"entries": {"lesson nest": {"nudged": 7}}}`
  tab = open_with_log(text)
  tab.set_storage_full(true)
  tab.click("Ask the bosun")
  expect tab.has_text(css("body"), not_saved) and tab.is_visible(unreadable_notice)
  expect tab.stored(:local, "logbook") == text
}
