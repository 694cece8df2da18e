import test_tabs { css, open_blank_tab }

import ../helpers { open_today, text_at }

with test_tabs

test "each sailing has its own rope, tide and phrase" {
  tab = open_today()
  expect tab.is_visible("Neap tide") and tab.is_visible("Monday, March 1, 2027")
  expect text_at(tab, ".demand") == "This tide demands a grip of 4 from 11 letters of rope."
  tab.click("moon")
  tab.click("Night")
  expect text_at(tab, ".demand") == "This tide demands a grip of 10 from 19 letters of rope."
  expect tab.count(css(".spare")) == 19 and tab.count(css(".locker button")) == 12
  tab.type("Your phrase", "trawler sextant noon")
  tab.click("Dawn")
  expect tab.texts(css(".bead")).join("") == "MOON" and tab.count(css(".spare")) == 7
}

test "today is the date where the player is" {
  tab = open_blank_tab()
  tab.set_time_zone("Pacific/Honolulu")
  tab.visit("/")
  tab.click("Today’s tide")
  expect tab.is_visible("Sunday, February 28, 2027")
}
