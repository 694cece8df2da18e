// What the page saves as its log, and how it opens a saved one, however old or spoiled.
import test_tabs { css }

import ./helpers {
  ask_mate, box_for, choose, go_to, january, mate_says, medals_in, open_today, open_with_log,
  report_of, result_line, sample_log, text_at, tries_in, try_out, unreadable_notice,
}
import ./rules/log_helpers { RowText, log_of, log_with_bacon, log_with_try, try_of }

with test_tabs

test "tries, a nudge and a hint are saved as exactly this text" with Clock = january(9) {
  tab = open_today()
  try_out(tab, "BACON")
  tab.click("Ask the mate")
  tab.click("Ask the bosun")
  try_out(tab, "GOLD YARD")
  expect tab.stored(:local, "logbook")
    == `{"entries":{"2027-01-09 dawn":{"trials":[{"words":["bacon"],"grip":0,"outcome":"adrift"},{"words":["gold","yard"],"grip":0,"outcome":"adrift"}],"hints":1},"2027-01-09 dawn nudged bacon":{"trials":[],"hints":0}}}`
}

test "a log that was saved earlier gives its medals, hints and tries" {
  tab = open_with_log(sample_log)
  expect text_at(tab, ".segmented [aria-pressed=true]") == "Night"
  expect medals_in(tab) == ["perfect", "perfect", "moored"]
  expect text_at(tab, ".tries .hint") == "The bosun would begin with ALOFT WADE."
  expect tab.texts(css(".tries .grip")) == ["grip 11", "grip 14", "grip 10"]
  expect tab.texts(css(".tries .actions button")) == ["Ask for another word", "Copy results"]

  // There's nothing left to ask the bosun once he's been matched.
  choose(tab, "Dawn")
  expect tab.texts(css(".tries .actions button")) == ["Copy results", "On to noon"]
  tab.click("On to noon")
  expect tab.texts(css(".tries .actions button")) == ["Copy results", "On to night"]

  tab.click("Lessons")
  expect tab.is_visible("Nested loops slip")
  expect medals_in(tab) == ["perfect", "none", "none", "none"]
}

test "the copied results have each sailing's best try, wherever it comes in the log" {
  tab = open_with_log(sample_log)
  tab.click("Copy results")
  expect tab.copied() == """
    A Hitch in the Word, 2027-03-01
    Dawn: ⭐ grip 6, 3 tries
    Noon: ⭐ grip 10, 1 try, 3 hints
    Night: ⚓ grip 14, 3 tries, 2 hints
    """
}

test "the tide table has each day's own medals, and opens a day at its first sailing to moor" {
  tab = open_with_log(sample_log)
  tab.click("Tide table")
  expect tab.count(css(".day .medal")) == 4 and tab.count(css("{box_for("Feb 6")} .perfect")) == 1
  expect tab.count(css(".day[aria-current] .medal")) == 3
  expect tab.count(css(".day[aria-current] .perfect")) == 2
  tab.click("Feb 6, 2027: Spring tide, 1 of 3 moored")
  expect text_at(tab, ".segmented [aria-pressed=true]") == "Dawn"
  expect medals_in(tab) == ["none", "perfect", "none"]
}

test "a log from before there was a mate opens whole, and its tries get counts" {
  trials = [try_of("wade last rower aloft", 14, "moored")]
  tab = open_with_log(log_of([RowText { name: "2027-03-01 night", trials, hints: 2 }]))
  choose(tab, "Night")
  expect tab.count(css(".alert")) == 0
  expect result_line(tab, 3) == "Night: ⚓ grip 14, 1 try, 2 hints"
  tab.click("Tie WADE LAST ROWER ALOFT again")
  expect mate_says(tab) == "1 change from the bosun’s best."
  expect ask_mate(tab) == "1 change from the bosun’s best. The mate would move WADE."
  expect result_line(tab, 3) == "Night: ⚓ grip 14, 1 try, 2 hints, 1 nudge"
}

test "a log that an interim release saved opens with its try, its hint and its nudge"
    with Clock = january(9) {
  tab = open_with_log(log_with_bacon(hints: 1, nudged: [["bacon"]]))
  for _ in 0..2 {
    tab.click("Tie BACON again")
    expect mate_says(tab) == "3 changes from holding. The mate would swap BACON for another word."
    expect tab.count(css(".tries li")) == 1
    expect text_at(tab, ".tries .hint") == "The bosun would begin with GOLD."
    tab.reload()
  }
}

// Without its gale, this night demanded 13, and with it 16.
test "an anchor that was won without the gale stands, and its phrase still counts once" {
  text = log_with_try("2027-02-12 night", "cruise hand pier sound", 15, "moored")
  tab = open_today()
  tab.store(:local, "logbook", text)
  go_to(tab, "Feb 12", "Night")
  try_out(tab, "cruise hand pier sound")
  expect report_of(tab) == "Adrift! A grip of 15 is 1 short of the tide."
  expect medals_in(tab) == ["none", "none", "moored"] and tab.count(css(".tries li")) == 1
  expect result_line(tab, 3) == "Night: ⚓ grip 15, 1 try"
}

test "a player is told that their log couldn't be read, the game goes on, and the text is kept" {
  (text, section, phrase, listed, medals) = each<(Text, Text, Text, Text, List<Text>)>(
    ("garbage", "Lessons", "onion", "ONION, grip 1", ["perfect", "none", "none", "none"]),
    (`{"entries": 7`, "Today’s tide", "old", "OLD, grip 0", ["none", "none", "none"]),
  )

  tab = open_with_log(text)
  expect tab.is_visible(unreadable_notice) and tab.is_visible("Interlocking loops grip")
  tab.click(section)
  try_out(tab, phrase)
  expect tries_in(tab) == [listed]
  tab.reload()
  expect not tab.is_visible(unreadable_notice) and medals_in(tab) == medals
  expect tab.stored(:local, "logbook.unread") == text
}

test "the notice shows each time that the page opens on a log that it can't read, and only then" {
  (text, is_readable) = each<(Text?, Bool)>(
    (none, true),
    (sample_log, true),
    (`{"entries": {}}`, true),
    ("", false),
    ("null", false),
    ("[]", false),
    (sample_log[..sample_log.size / 2], false),
    (sample_log.replace("moored", "sunk"), false),
    (sample_log.replace(`"hints": 3`, `"hints": 300`), false),
  )

  tab = open_with_log(text)
  for _ in 0..2 {
    expect tab.is_visible(unreadable_notice) == not is_readable
    expect tab.stored(:local, "logbook") == text
    tab.reload()
  }
}
