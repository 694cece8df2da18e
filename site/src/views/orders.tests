import test_tabs { css, open_blank_tab, open_tab }

import ../helpers { open_today, report_of, text_at, try_out }

with test_tabs

test "each sailing has its own rope, tide and phrase" {
  tab = open_today()
  expect tab.is_visible("Neap tide") and tab.is_visible("Monday, March 1, 2027")
  expect text_at(tab, ".demand")
    == "This tide demands a grip of 4 from 11 letters of rope. The bosun’s best is 6."
  tab.click("moon")
  tab.click("Night")
  expect text_at(tab, ".demand")
    == "This tide demands a grip of 10 from 19 letters of rope. The bosun’s best is 16."
  expect tab.count(css(".spare")) == 19 and tab.count(css(".locker button")) == 12
  tab.type("Your phrase", "trawler sextant noon")
  tab.click("Dawn")
  expect tab.texts(css(".bead")).join("") == "MOON" and tab.count(css(".spare")) == 7
  tab.click("Night")
  expect tab.texts(css(".bead")).join("") == "TRAWLERSEXTANTNOON"
}

test "today is the date where the player is" {
  tab = open_blank_tab()
  tab.set_time_zone("Pacific/Honolulu")
  tab.visit("/")
  tab.click("Today’s tide")
  expect tab.is_visible("Sunday, February 28, 2027")
}

test "a newcomer is led through the lessons to today's tide" {
  set_time_limit(120s)
  tab = open_tab("/")
  for (opening, answer) in [("ONION", "onion"), ("REDDER", "church"), ("NEEDED", "pepper")] {
    expect tab.texts(css(".bead")).join("") == opening and not tab.is_visible("Next lesson")
    try_out(tab, answer)
    expect report_of(tab) == "A perfect hitch! A grip of 1 holds, and matches the bosun."
    tab.click("Next lesson")
  }

  tab.reload()
  expect tab.is_visible("Loops reach across words") and tab.count(css(".segmented .medal")) == 3
  try_out(tab, "boat oats")
  tab.click("On to today’s tide")
  expect tab.is_visible("Neap tide")
  tab.reload()
  expect tab.is_visible("Neap tide")
}

test "someone who skips the lessons isn't sent back to them" {
  tab = open_today()
  try_out(tab, "old")
  tab.reload()
  expect tab.is_visible("Neap tide")
  tab.click("Lessons")
  expect tab.is_visible("Interlocking loops grip")
}
