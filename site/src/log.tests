import json { Json }
import test_tabs { BrowserTab, css, open_tab, wait }

import ./helpers {
  box_for, choose, go_to, january, mate_says, medals_in, open_today, open_with_log, report_of,
  result_line, text_at, tries_in, try_out,
}
import ./rules/log_helpers { log_with_bacon, log_with_try }

with test_tabs

// Players' browsers hold logs like this one, so the page has to go on reading it, names and all.
const sample: Str = embed "log_sample.json"

test "a log that was saved earlier gives its medals, hints and tries" {
  tab = open_with_log(sample)
  expect text_at(tab, ".segmented [aria-pressed=true]") == "Night"
  expect medals_in(tab) == ["perfect", "perfect", "moored"]
  expect text_at(tab, ".tries .hint") == "The bosun would begin with ALOFT WADE."
  expect tab.texts(css(".tries .grip")) == ["grip 11", "grip 14", "grip 10"]
  expect tab.texts(css(".tries .actions button")) == ["Ask for another word", "Copy results"]

  // There's nothing left to ask the bosun once he's been matched.
  choose(tab, "Dawn")
  expect tab.texts(css(".tries .actions button")) == ["Copy results", "On to noon"]
  tab.click("On to noon")
  expect tab.texts(css(".tries .actions button")) == ["Copy results", "On to night"]

  tab.click("Lessons")
  expect tab.is_visible("Nested loops slip")
  expect medals_in(tab) == ["perfect", "none", "none", "none"]
}

test "the copied results have each sailing's best try, wherever it comes in the log" {
  tab = open_with_log(sample)
  tab.click("Copy results")
  expect tab.copied() == """
    A Hitch in the Word, 2027-03-01
    Dawn: ⭐ grip 6, 3 tries
    Noon: ⭐ grip 10, 1 try, 3 hints
    Night: ⚓ grip 14, 3 tries, 2 hints
    """
}

test "the tide table has each day's own medals, and opens a day at its first sailing to moor" {
  tab = open_with_log(sample)
  tab.click("Tide table")
  expect tab.count(css(".day .medal")) == 4 and tab.count(css("{box_for("Feb 6")} .perfect")) == 1
  expect tab.count(css(".day[aria-current] .medal")) == 3
  expect tab.count(css(".day[aria-current] .perfect")) == 2
  tab.click("Feb 6, 2027: Spring tide, 1 of 3 moored")
  expect text_at(tab, ".segmented [aria-pressed=true]") == "Dawn"
  expect medals_in(tab) == ["none", "perfect", "none"]
}

test "a tab that hasn't heard of another's hints and tries doesn't take them back" {
  tab = open_today()
  tab.click("Night")
  tab.store(:local, "logbook", sample, is_heard: false)
  tab.click("Ask the bosun")
  tab.reload()
  expect text_at(tab, ".tries .hint") == "The bosun would begin with ALOFT WADE."
  expect tab.count(css(".tries li")) == 3
}

// Without its gale, this night demanded 13, and with it 16.
test "an anchor that was won without the gale stands, and its phrase still counts once" {
  text = log_with_try("2027-02-12 night", "cruise hand pier sound", 15, "moored")
  tab = open_today()
  tab.store(:local, "logbook", text)
  go_to(tab, "Feb 12", "Night")
  try_out(tab, "cruise hand pier sound")
  expect report_of(tab) == "Adrift! A grip of 15 is 1 short of the tide."
  expect medals_in(tab) == ["none", "none", "moored"] and tab.count(css(".tries li")) == 1
  expect result_line(tab, 3) == "Night: ⚓ grip 15, 1 try"
}

const notice = "Your saved log couldn’t be read, so you’re starting afresh."

test "a player is told that their log couldn't be read, and its text is kept" {
  tab = open_with_log("garbage")
  expect tab.is_visible(notice) and tab.is_visible("Interlocking loops grip")
  try_out(tab, "onion")
  tab.reload()
  expect not tab.is_visible(notice) and medals_in(tab) == ["perfect", "none", "none", "none"]
  expect tab.stored(:local, "logbook.unread") == "garbage"
}

test "the notice shows each time that the page opens on a log that it can't read, and only then" {
  (text, is_readable) = each<(Text?, Bool)>(
    (none, true),
    (sample, true),
    (`{"entries": {}}`, true),
    ("", false),
    ("null", false),
    ("[]", false),
    (sample[..sample.size / 2], false),
    (sample.replace("moored", "sunk"), false),
    (sample.replace(`"hints": 3`, `"hints": 300`), false),
  )

  tab = open_with_log(text)
  for _ in 0..2 {
    expect tab.is_visible(notice) == not is_readable
    expect tab.stored(:local, "logbook") == text
    tab.reload()
  }
}

// All that a tab from before the mate knows of a log. These mustn't follow the page's own types.
data OldLog { entries: Map<Text, OldEntry> = Map() }
data OldEntry { trials: List<OldTrial> = [], hints: u8 = 0 }
data OldTrial { words: List<Text>, grip: Int, outcome: OldOutcome }
type OldOutcome = adrift | moored | perfect
OldLog is Json
OldEntry is Json
OldTrial is Json
OldOutcome is Json

// Once a newer release has saved, such a tab refuses to save over anything that it wouldn't write
// back.
fn win_dawn_in_an_old_tab(tab: BrowserTab) {
  text = tab.stored(:local, "logbook") else json.encode(OldLog {})
  var old_log = json.decode<OldLog>(text)
  expect json.encode(old_log) == text
  edit dawn = old_log.entries.get_or_insert("2027-01-09 dawn", OldEntry {})
  dawn.hints += 1
  dawn.trials.push(OldTrial { words: ["gold", "yard", "oar"], grip: 5, outcome: :perfect })
  tab.store(:local, "logbook", json.encode(old_log))
}

type Act = nothing | sound | new_try | hint | nudge

test "whatever the page does to any release's log, an old tab can save, and nothing is lost"
    with Clock = january(9) {
  set_time_limit(120s)
  (text, was_nudged) = each(
    (log_with_bacon(), false),
    (log_with_bacon(nudged: []), false),
    (log_with_bacon(nudged: [["bacon"]]), true),
  )

  act = each(Act.all)
  tab = open_with_log(text)
  tab.click("Tie BACON again")
  wait(50ms)
  match act {
    :nothing => {}
    :sound => tab.click("Sound")
    :new_try => try_out(tab, "gold")
    :hint => tab.click("Ask the bosun")
    :nudge => tab.click("Ask the mate")
  }

  win_dawn_in_an_old_tab(tab)
  tab.reload()
  choose(tab, "Dawn")
  tries = if act == :new_try { "3 tries" } else { "2 tries" }
  hints = if act == :hint { "2 hints" } else { "1 hint" }
  nudges = if was_nudged or act == :nudge { ", 1 nudge" } else { "" }
  expect result_line(tab, 1) == "Dawn: ⭐ grip 5, {tries}, {hints}{nudges}"
}

test "a log that an interim release saved opens with its try, its hint and its nudge"
    with Clock = january(9) {
  tab = open_with_log(log_with_bacon(hints: 1, nudged: [["bacon"]]))
  for _ in 0..2 {
    tab.click("Tie BACON again")
    expect mate_says(tab) == "3 changes from holding. The mate would swap BACON for another word."
    expect tab.count(css(".tries li")) == 1
    expect text_at(tab, ".tries .hint") == "The bosun would begin with GOLD."
    tab.reload()
  }
}

const not_saved = "Your changes couldn't be saved on this device."

test "a save that fails is told of, and goes in with the next that doesn't"
    with Clock = january(9) {
  tab = open_with_log(log_with_bacon())
  tab.set_storage_full(true)
  tab.click("Sound")
  try_out(tab, "gold")
  tab.click("Ask the mate")
  wait(1m)
  expect tab.has_text(css("body"), not_saved)
  expect tab.attribute("Sound", "aria-pressed") == "true"
  expect tab.count(css(".tries li")) == 2 and tab.count(css(".nudge")) == 1
  expect tab.stored(:local, "logbook") == log_with_bacon()

  tab.set_storage_full(false)
  tab.click("Sound")
  try_out(tab, "gold yard oar")
  expect not tab.has_text(css("body"), not_saved)
  tab.reload()
  choose(tab, "Dawn")
  expect result_line(tab, 1) == "Dawn: ⭐ grip 5, 3 tries, 1 nudge"
}

test "each different log that can't be read is kept" {
  tab = open_tab("/")
  for text in ["one", "two", "two", "three"] {
    tab.store(:local, "logbook", text)
    tab.reload()
    tab.click("Ask the bosun")
  }

  kept = ["", ".2", ".3", ".4"].map(ending => tab.stored(:local, "logbook.unread{ending}"))
  expect kept == [some("one"), some("two"), some("three"), none]
}

test "what couldn't be saved is added to what another tab has saved meanwhile"
    with Clock = january(9) {
  tab = open_with_log(log_with_bacon())
  tab.set_storage_full(true)
  try_out(tab, "gold")
  tab.set_storage_full(false)
  win_dawn_in_an_old_tab(tab)
  try_out(tab, "oar")
  tab.reload()
  choose(tab, "Dawn")
  expect tries_in(tab) == ["OAR, grip 0", "GOLD, grip 0", "GOLD YARD OAR, grip 5", "BACON, grip 0"]
}

test "a log that can't be read is left alone until it can be set aside" {
  text = `{"entries": {"lesson nest": {"nudged": 7}}}`
  tab = open_with_log(text)
  tab.set_storage_full(true)
  tab.click("Ask the bosun")
  expect tab.has_text(css("body"), not_saved) and tab.is_visible(notice)
  expect tab.stored(:local, "logbook") == text
}

test "tries, a nudge and a hint are saved as exactly this text" with Clock = january(9) {
  tab = open_today()
  try_out(tab, "BACON")
  tab.click("Ask the mate")
  tab.click("Ask the bosun")
  try_out(tab, "GOLD YARD")
  expect tab.stored(:local, "logbook")
    == `{"entries":{"2027-01-09 dawn":{"trials":[{"words":["bacon"],"grip":0,"outcome":"adrift"},{"words":["gold","yard"],"grip":0,"outcome":"adrift"}],"hints":1},"2027-01-09 dawn nudged bacon":{"trials":[],"hints":0}}}`
}

test "a failed save's toast can be dismissed, and is back with the next that fails"
    with Clock = january(9) {
  tab = open_today()
  tab.set_storage_full(true)
  try_out(tab, "BACON")
  expect tab.has_text(css(".toast"), not_saved)
  tab.click("OK")
  wait(1s)
  expect tab.count(css(".toast")) == 0 and tries_in(tab) == ["BACON, grip 0"]
  tab.click("Ask the bosun")
  expect tab.has_text(css(".toast"), not_saved)

  tab.set_storage_full(false)
  try_out(tab, "GOLD")
  expect tab.count(css(".toast")) == 0
  tab.reload()
  expect tries_in(tab) == ["GOLD, grip 0", "BACON, grip 0"]
  expect text_at(tab, ".tries .hint") == "The bosun would begin with GOLD."
}
