import test_tabs { css, open_blank_tab, open_tab }

import ../helpers { go_to, january, open_today, report_of, text_at, try_out }

with test_tabs

test "each sailing has its own rope, tide and phrase" {
  tab = open_today()
  expect tab.is_visible("Neap tide") and tab.is_visible("Monday, March 1, 2027")
  expect text_at(tab, ".demand")
    == "This tide demands a grip of 4 from 11 letters of rope. The bosun’s best is 6."
  tab.click("moon")
  tab.click("Night")
  expect text_at(tab, ".demand")
    == "This tide demands a grip of 10 from 19 letters of rope. The bosun’s best is 16."
  expect tab.count(css(".spare")) == 19 and tab.count(css(".locker button")) == 12
  tab.type("Your phrase", "trawler sextant noon")
  tab.click("Dawn")
  expect tab.texts(css(".bead")).join("") == "MOON" and tab.count(css(".spare")) == 7
  tab.click("Night")
  expect tab.texts(css(".bead")).join("") == "TRAWLERSEXTANTNOON"
}

test "today is the date where the player is" {
  tab = open_blank_tab()
  tab.set_time_zone("Pacific/Honolulu")
  tab.visit("/")
  tab.click("Today’s tide")
  expect tab.is_visible("Sunday, February 28, 2027")
}

test "a newcomer is led through the lessons to today's tide" {
  set_time_limit(120s)
  tab = open_tab("/")
  for (opening, answer) in [("ONION", "onion"), ("REDDER", "church"), ("NEEDED", "pepper")] {
    expect tab.texts(css(".bead")).join("") == opening and not tab.is_visible("Next lesson")
    try_out(tab, answer)
    expect report_of(tab) == "A perfect hitch! A grip of 1 holds, and matches the bosun."
    tab.click("Next lesson")
  }

  tab.reload()
  expect tab.is_visible("Loops reach across words") and tab.count(css(".segmented .medal")) == 3
  try_out(tab, "boat oats")
  tab.click("On to today’s tide")
  expect tab.is_visible("Neap tide")
  tab.reload()
  expect tab.is_visible("Neap tide")
}

test "once the lessons are done, the page opens at dawn, and Lessons opens the first again"
    with Clock = january(9) {
  set_time_limit(120s)
  tab = open_tab("/")
  for number, answer in ["ONION", "CHURCH", "PEPPER", "BOAT OATS"] {
    if number > 0 { tab.click("Next lesson") }
    try_out(tab, answer)
  }

  tab.reload()
  expect tab.is_visible("Saturday, January 9, 2027")
  expect text_at(tab, ".segmented [aria-pressed=true]") == "Dawn"
  tab.click("Lessons")
  expect tab.is_visible("Interlocking loops grip") and tab.texts(css(".bead")).join("") == "ONION"
  expect tab.count(css(".segmented .perfect")) == 4
}

test "someone who skips the lessons isn't sent back to them" {
  tab = open_today()
  try_out(tab, "old")
  tab.reload()
  expect tab.is_visible("Neap tide")
  tab.click("Lessons")
  expect tab.is_visible("Interlocking loops grip")
}

test "the days on either side of a gale have none" {
  (day, heading, demands) = each((25, "Middling tide", [4, 6, 11]), (27, "Neap tide", [4, 9, 12]))
  tab = open_today()
  for i, sailing in ["Dawn", "Noon", "Night"] {
    go_to(tab, "Feb {day}", sailing)
    expect text_at(tab, "#orders h2") == heading and not tab.has_text(css("#orders"), "gale")
    expect text_at(tab, ".demand").starts_with("This tide demands a grip of {demands[i]} from")
  }
}

test "the first gale is on January 15, and only at its sailings" with Clock = january(15) {
  tab = open_today()
  tab.click("Night")
  expect text_at(tab, ".demand")
    == "This tide demands a grip of 16 from 19 letters of rope. The bosun’s best is 22."
      + " The gale adds 3."
  tab.click("Tide table")
  tab.click("Jan 8, 2027: Spring tide, 0 of 3 moored")
  tab.click("Night")
  expect text_at(tab, "#orders h2") == "Spring tide"
  expect text_at(tab, ".demand")
    == "This tide demands a grip of 17 from 19 letters of rope. The bosun’s best is 20."
  for job in ["Lessons", "2", "3", "4", "Practice"] {
    tab.click(job)
    expect not tab.has_text(css("#orders"), "gale") and tab.count(css(".gale, .storm")) == 0
  }
}

// At this moment it's still Thursday in Honolulu.
test "a gale goes by the player's own date" with Clock = january(15) {
  (zone, has_gale) = each(("Asia/Tokyo", true), ("Pacific/Honolulu", false))
  tab = open_blank_tab()
  tab.set_time_zone(zone)
  tab.visit("/")
  tab.click("Today’s tide")
  expect tab.has_text(css("#orders"), "gale") == has_gale
}

// The moon's shares are 5, 8 and 13.
test "the orders say what a gale adds when it stops at the bosun's best" with Clock = january(22) {
  tab = open_today()
  for (sailing, best, rope, added) in [
    ("Dawn", 5, 11, 0), ("Noon", 9, 15, 1), ("Night", 15, 19, 2),
  ] {
    tab.click(sailing)
    expect text_at(tab, "#orders h2") == "Spring tide and a gale"
    expect text_at(tab, ".demand")
      == "This tide demands a grip of {best} from {rope} letters of rope."
        + " The bosun’s best is {best}. The gale adds {added}."
  }
}
