import test_tabs { css, wait }

import ../helpers { january, open_practice, open_today, report_of, text_at, try_out }

with test_tabs

test "words are picked from the locker and put back, and one that won't fit replaces the last" {
  tab = open_today()
  expect tab.texts(css(".locker button")).join(" ").lower_ascii()
    == "bait bitter green hoist honest moon old sheet"
  expect text_at(tab, "#advice") == "Room for 11 letters." and tab.count(css("#advice.danger")) == 0
  tab.click("moon")
  tab.click("bait")
  expect tab.value("Your phrase") == "moon bait "
    and text_at(tab, "#advice") == "Room for 3 letters."
  expect tab.texts(css(".crowded")).join(" ").lower_ascii() == "bitter green hoist honest sheet"
  tab.click("old")
  expect text_at(tab, "#advice") == "The rope is full."
  tab.click("moon")
  expect tab.texts(css(".bead")).join("") == "BAITOLD"
  expect tab.count(css(".locker [aria-pressed=true]")) == 2
  tab.click("green")
  expect tab.value("Your phrase") == "bait green "
  tab.click("Clear")
  expect tab.value("Your phrase") == "" and tab.count(css(".bead")) == 0
}

test "picking a word finishes one that's half typed" {
  tab = open_today()
  tab.type("Your phrase", "OLD ho")
  expect text_at(tab, "#advice") == "“ho” isn’t finished. Room for 6 letters."
  tab.click("honest")
  expect tab.value("Your phrase") == "old honest "
}

test "a mistake is named" {
  (typed, advice) = each(
    ("old salt", "“salt” isn’t in the locker."),
    ("hon ", "“hon” isn’t in the locker."),
    ("hon old", "“hon” isn’t in the locker."),
    ("old OLD", "The locker has only one “old”."),
    ("honest bitter", "That’s 1 letter too long for this rope."),
  )

  tab = open_today()
  tab.type("Your phrase", typed)
  expect text_at(tab, "#advice") == advice and tab.count(css("#advice.danger")) == 1
}

test "starting another word doesn't hide a mistake in those before it" {
  (typed, advice) = each(
    ("honest bitter ho", "That’s 3 letters too long for this rope."),
    ("hon old hon", "“hon” isn’t in the locker."),
  )

  tab = open_today()
  tab.type("Your phrase", typed)
  expect text_at(tab, "#advice") == advice
}

test "an unfinished last word is pointed out calmly, unless it overruns the rope" {
  (typed, advice, is_mistake) = each(
    ("HOIST HONES", "“hones” isn’t finished. Room for 1 letter.", false),
    ("BITTER MOON H", "“h” isn’t finished. The rope is full.", false),
    ("HO", "“ho” isn’t finished. Room for 9 letters.", false),
    ("HOIST HONEST M", "That’s 1 letter too long for this rope.", true),
    ("HONEST BITTER HO", "That’s 3 letters too long for this rope.", true),
  )

  tab = open_today()
  tab.type("Your phrase", typed)
  expect text_at(tab, "#advice") == advice
  expect tab.count(css("#advice.danger")) == Int(is_mistake)
  expect tab.is_disabled("Let the ferry pull")
}

test "the start of a used word is calmly unfinished, and a pick replaces a mistyped word"
    with Clock = january(9) {
  tab = open_today()
  tab.click("Night")
  tab.type("Your phrase", "TRUE TRU")
  expect text_at(tab, "#advice") == "“tru” isn’t finished. Room for 12 letters."
  expect tab.count(css("#advice.danger")) == 0
  tab.type("Your phrase", "TRUE PARROT TUF")
  expect text_at(tab, "#advice") == "“tuf” isn’t in the locker."
  expect tab.count(css("#advice.danger")) == 1
  tab.click("near")
  expect tab.value("Your phrase") == "true parrot near "
}

test "a phone's dashes and ellipsis count as spaces" {
  tab = open_today()
  for typed in ["HOIST—HONEST…", "HOIST – HONEST"] {
    tab.type("Your phrase", typed)
    expect text_at(tab, "#advice") == "The rope is full."
    try_out(tab, typed)
    expect report_of(tab) == "A perfect hitch! A grip of 6 holds, and matches the bosun."
  }

  expect tab.count(css(".tries li")) == 1
  tab.type("Your phrase", "HOIST HONES…")
  expect text_at(tab, "#advice") == "“hones” isn’t in the locker."
  tab.click("Practice")
  try_out(tab, "ON—ION")
  expect report_of(tab) == "A grip of 1. The pull leaves 2 loops."
}

test "the practice rope takes any 20 letters, and nothing else" {
  tab = open_practice()
  tab.type("Your phrase", "zzz zzz")
  expect text_at(tab, "#advice") == "Room for 14 letters."
  tab.type("Your phrase", "José 7")
  expect text_at(tab, "#advice") == "Only the letters A to Z go on a rope."
  tab.type("Your phrase", "a".repeat(23))
  expect text_at(tab, "#advice") == "That’s 3 letters too long for this rope."
  expect tab.count(css(".bead")) == 20
}

test "the practice rope won't pull only marks, too many letters, or one that it doesn't take"
    with Clock = january(9) {
  (typed, advice, is_mistake, drawn) = each<(Text, Text, Bool, Text)>(
    ("' ’ -", "Room for 20 letters.", false, ""),
    ("É".repeat(21), "That’s 1 letter too long for this rope.", true, "E".repeat(20)),
    ("Ł" + "A".repeat(21), "Only the letters A to Z go on a rope.", true, "A".repeat(20)),
  )

  tab = open_practice()
  tab.type("Your phrase", typed)
  expect text_at(tab, "#advice") == advice
  expect tab.count(css("#advice.danger")) == Int(is_mistake)
  expect tab.texts(css(".bead")).join("") == drawn and tab.is_disabled("Let the ferry pull")
}

test "the practice rope takes a name with an apostrophe or an accent" {
  tab = open_practice()
  for (typed, advice) in [
    ("O'Brien", "Room for 14 letters."),
    ("José", "Room for 16 letters."),
    ("Łukasz", "Only the letters A to Z go on a rope."),
    ("R2D2", "Only the letters A to Z go on a rope."),
  ] {
    tab.type("Your phrase", typed)
    expect text_at(tab, "#advice") == advice
  }

  for (typed, letters, grip) in [
    ("D’Andrade", "DANDRADE", 1),
    ("ÓNIÖN", "ONION", 1),
    ("JOSÉ jose", "JOSEJOSE", 6),
  ] {
    try_out(tab, typed)
    expect tab.value("Your phrase") == typed and tab.texts(css(".bead")).join("") == letters
    expect report_of(tab).starts_with("A grip of {grip}.")
  }
}

test "an apostrophe that's typed during a practice pull is only a space" {
  tab = open_practice()
  tab.set_frame_rate(4)
  tab.type("Your phrase", "ÓNIÖN")
  tab.press("enter")
  wait(500ms)
  tab.press("'")
  wait(6s)
  expect report_of(tab) == "A grip of 1. The pull leaves 2 loops."
}

test "a berth takes no accent or apostrophe" with Clock = january(9) {
  word = each("góld", "gold'")
  tab = open_today()
  tab.type("Your phrase", "{word} ")
  expect text_at(tab, "#advice") == "“{word}” isn’t in the locker."
  expect tab.is_disabled("Let the ferry pull")
}
