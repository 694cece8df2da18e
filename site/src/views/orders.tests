import test_tabs { BrowserTab, css, open_blank_tab, open_tab }

import ../helpers {
  ask_mate, go_to, january, mate_says, medals_in, open_today, report_of, text_at, try_out,
}

with test_tabs

test "each sailing has its own rope, tide and phrase" {
  tab = open_today()
  expect tab.is_visible("Neap tide") and tab.is_visible("Monday, March 1, 2027")
  expect text_at(tab, ".demand")
    == "This tide demands a grip of 4 from 11 letters of rope. The bosun’s best is 6."
  tab.click("moon")
  tab.click("Night")
  expect text_at(tab, ".demand")
    == "This tide demands a grip of 10 from 19 letters of rope. The bosun’s best is 16."
  expect tab.count(css(".spare")) == 19 and tab.count(css(".locker button")) == 12
  tab.type("Your phrase", "trawler sextant noon")
  tab.click("Dawn")
  expect tab.texts(css(".bead")).join("") == "MOON" and tab.count(css(".spare")) == 7
  tab.click("Night")
  expect tab.texts(css(".bead")).join("") == "TRAWLERSEXTANTNOON"
}

test "today is the date where the player is" {
  tab = open_blank_tab()
  tab.set_time_zone("Pacific/Honolulu")
  tab.visit("/")
  tab.click("Today’s tide")
  expect tab.is_visible("Sunday, February 28, 2027")
}

test "a newcomer is led through the lessons to today's tide" {
  set_time_limit(120s)
  tab = open_tab("/")
  for (opening, answer) in [("ONION", "onion"), ("REDDER", "church"), ("NEEDED", "pepper")] {
    expect tab.texts(css(".bead")).join("") == opening and not tab.is_visible("Next lesson")
    try_out(tab, answer)
    expect report_of(tab) == "A perfect hitch! A grip of 1 holds, and matches the bosun."
    tab.click("Next lesson")
  }

  tab.reload()
  expect tab.is_visible("Loops reach across words") and tab.count(css(".segmented .medal")) == 3
  try_out(tab, "boat oats")
  tab.click("On to today’s tide")
  expect tab.is_visible("Neap tide")
  tab.reload()
  expect tab.is_visible("Neap tide")
}

test "once the lessons are done, the page opens at dawn, and Lessons opens the first again"
    with Clock = january(9) {
  set_time_limit(120s)
  tab = open_tab("/")
  for number, answer in ["ONION", "CHURCH", "PEPPER", "BOAT OATS"] {
    if number > 0 { tab.click("Next lesson") }
    try_out(tab, answer)
  }

  tab.reload()
  expect tab.is_visible("Saturday, January 9, 2027")
  expect text_at(tab, ".segmented [aria-pressed=true]") == "Dawn"
  tab.click("Lessons")
  expect tab.is_visible("Interlocking loops grip") and tab.texts(css(".bead")).join("") == "ONION"
  expect tab.count(css(".segmented .perfect")) == 4
}

test "someone who skips the lessons isn't sent back to them" {
  tab = open_today()
  try_out(tab, "old")
  tab.reload()
  expect tab.is_visible("Neap tide")
  tab.click("Lessons")
  expect tab.is_visible("Interlocking loops grip")
}

fn expect_pull(tab: BrowserTab, phrase: Str, verdict: Str, count: Str) {
  try_out(tab, phrase)
  expect report_of(tab) == verdict and mate_says(tab) == count
}

test "a gale at dawn is in the heading, the orders, the verdict and the results" {
  tab = open_today()
  go_to(tab, "Feb 26", "Dawn")
  expect text_at(tab, "#orders h2") == "Neap tide and a gale"
  expect text_at(tab, ".demand")
    == "This tide demands a grip of 5 from 11 letters of rope. The bosun’s best is 6."
      + " The gale adds 1."
  expect_pull(
    tab,
    "angler eager",
    "Adrift! A grip of 4 is 1 short of the tide.",
    "1 change from holding.",
  )
  expect tab.count(css(".segmented .medal")) == 0
  try_out(tab, "eager angler")
  expect report_of(tab) == "Made fast! A grip of 5 holds. The bosun can get 6."
  tab.click("Copy results")
  expect tab.copied() == """
    A Hitch in the Word, 2027-02-26, in a gale
    Dawn: ⚓ grip 5, 2 tries
    Noon: not tried
    Night: not tried
    """
}

test "a gale at noon is in the harbor's gauge, and the mate's count and nudge" {
  tab = open_today()
  go_to(tab, "Feb 12", "Noon")
  expect text_at(tab, ".gauge small") == "Grip ? · Tide 7 · Bosun 8"
  expect tab.count(css(".pips :not(.extra)")) == 7
  expect text_at(tab, ".demand").ends_with(" The gale adds 2.")
  expect_pull(
    tab,
    "lost ramp steam",
    "Adrift! A grip of 6 is 1 short of the tide.",
    "3 changes from holding.",
  )
  expect ask_mate(tab) == "3 changes from holding. The mate would move STEAM."
  try_out(tab, "curlew iron line")
  expect report_of(tab) == "Made fast! A grip of 7 holds. The bosun can get 8."
  try_out(tab, "steam ticket mast")
  expect report_of(tab) == "A perfect hitch! A grip of 8 holds, and matches the bosun."
  expect medals_in(tab) == ["none", "perfect", "none"]
}

test "an anchor that's won in a gale at night outlasts a reload" {
  tab = open_today()
  go_to(tab, "Feb 12", "Night")
  expect text_at(tab, ".demand")
    == "This tide demands a grip of 16 from 19 letters of rope. The bosun’s best is 20."
      + " The gale adds 3."
  expect_pull(
    tab,
    "cruise hand pier sound",
    "Adrift! A grip of 15 is 1 short of the tide.",
    "3 changes from holding.",
  )
  expect_pull(
    tab,
    "liner scale pier sea",
    "Made fast! A grip of 16 holds. The bosun can get 20.",
    "3 changes from the bosun’s best.",
  )
  tab.reload()
  go_to(tab, "Feb 12", "Night")
  expect medals_in(tab) == ["none", "none", "moored"]
}

test "the days on either side of a gale have none" {
  (day, heading, demands) = each((25, "Middling tide", [4, 6, 11]), (27, "Neap tide", [4, 9, 12]))
  tab = open_today()
  for i, sailing in ["Dawn", "Noon", "Night"] {
    go_to(tab, "Feb {day}", sailing)
    expect text_at(tab, "#orders h2") == heading and not tab.has_text(css("#orders"), "gale")
    expect text_at(tab, ".demand").starts_with("This tide demands a grip of {demands[i]} from")
  }
}

test "the first gale is on January 15, and only at its sailings" with Clock = january(15) {
  tab = open_today()
  tab.click("Night")
  expect text_at(tab, ".demand")
    == "This tide demands a grip of 16 from 19 letters of rope. The bosun’s best is 22."
      + " The gale adds 3."
  tab.click("Tide table")
  tab.click("Jan 8, 2027: Spring tide, 0 of 3 moored")
  tab.click("Night")
  expect text_at(tab, "#orders h2") == "Spring tide"
  expect text_at(tab, ".demand")
    == "This tide demands a grip of 17 from 19 letters of rope. The bosun’s best is 20."
  for job in ["Lessons", "2", "3", "4", "Practice"] {
    tab.click(job)
    expect not tab.has_text(css("#orders"), "gale") and tab.count(css(".gale, .storm")) == 0
  }
}

// At this moment it's still Thursday in Honolulu.
test "a gale goes by the player's own date" with Clock = january(15) {
  (zone, has_gale) = each(("Asia/Tokyo", true), ("Pacific/Honolulu", false))
  tab = open_blank_tab()
  tab.set_time_zone(zone)
  tab.visit("/")
  tab.click("Today’s tide")
  expect tab.has_text(css("#orders"), "gale") == has_gale
}

// The moon's shares are 5, 8 and 13.
test "the orders say what a gale adds when it stops at the bosun's best" with Clock = january(22) {
  tab = open_today()
  for (sailing, best, rope, added) in [
    ("Dawn", 5, 11, 0), ("Noon", 9, 15, 1), ("Night", 15, 19, 2),
  ] {
    tab.click(sailing)
    expect text_at(tab, "#orders h2") == "Spring tide and a gale"
    expect text_at(tab, ".demand")
      == "This tide demands a grip of {best} from {rope} letters of rope."
        + " The bosun’s best is {best}. The gale adds {added}."
  }
}
