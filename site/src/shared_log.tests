// Tabs that share one log, whether they're of this release or an earlier one.
import json { Json }
import test_tabs { BrowserTab, css, wait }

import ./helpers {
  ask_mate, choose, january, mate_says, open_today, open_with_log, result_line, sample_log, text_at,
  tries_in, try_out,
}
import ./rules/log_helpers { RowText, log_of, log_with_bacon, try_of }

with test_tabs

test "two tabs that pull at once both get into the log" {
  first = open_today()
  second = open_today()
  first.type("Your phrase", "old")
  first.press("enter")
  try_out(second, "bait bitter")
  expect tries_in(first) == ["BAIT BITTER, grip 3", "OLD, grip 0"]
  expect tries_in(second) == tries_in(first)
}

test "two tabs share their nudges, and one's try or hint doesn't lose the other's" {
  first = open_today()
  second = open_today()
  try_out(first, "moon old")
  second.click("Tie MOON OLD again")
  expect mate_says(second) == "2 changes from holding."
  said = ask_mate(first)
  expect mate_says(second) == said and ask_mate(second) == said
  first.type("Your phrase", "honest sheet")
  first.press("enter")
  try_out(second, "hoist old")
  _ = ask_mate(second)
  first.click("Ask the bosun")
  expect result_line(first, 1) == "Dawn: ⚓ grip 4, 3 tries, 1 hint, 2 nudges"
}

test "a tab that hasn't heard of another's hints and tries doesn't take them back" {
  tab = open_today()
  tab.click("Night")
  tab.store(:local, "logbook", sample_log, is_heard: false)
  tab.click("Ask the bosun")
  tab.reload()
  expect text_at(tab, ".tries .hint") == "The bosun would begin with ALOFT WADE."
  expect tab.count(css(".tries li")) == 3
}

test "a tab that hasn't heard of another's nudge and hint doesn't take them back" {
  tab = open_today()
  try_out(tab, "moon old")
  try_out(tab, "honest sheet")
  dawn = RowText {
    name: "2027-03-01 dawn",
    trials: [try_of("moon old", 0, "adrift"), try_of("honest sheet", 4, "moored")],
    hints: 1,
  }

  // The other tab is of an interim release, or of this one.
  newer = each(
    log_of([RowText { ..dawn, nudged: [["moon", "old"]] }]),
    log_of([dawn, RowText { name: "2027-03-01 dawn nudged moon old" }]),
  )

  tab.store(:local, "logbook", newer, is_heard: false)
  _ = ask_mate(tab)
  expect result_line(tab, 1) == "Dawn: ⚓ grip 4, 2 tries, 1 hint, 2 nudges"
}

// All that a tab from before the mate knows of a log. These mustn't follow the page's own types.
data OldLog { entries: Map<Text, OldEntry> = Map() }
data OldEntry { trials: List<OldTrial> = [], hints: u8 = 0 }
data OldTrial { words: List<Text>, grip: Int, outcome: OldOutcome }
type OldOutcome = adrift | moored | perfect
OldLog is Json
OldEntry is Json
OldTrial is Json
OldOutcome is Json

// Once a newer release has saved, such a tab refuses to save over anything that it wouldn't write
// back.
fn win_dawn_in_an_old_tab(tab: BrowserTab) {
  text = tab.stored(:local, "logbook") else json.encode(OldLog {})
  var old_log = json.decode<OldLog>(text)
  expect json.encode(old_log) == text
  edit dawn = old_log.entries.get_or_insert("2027-01-09 dawn", OldEntry {})
  dawn.hints += 1
  dawn.trials.push(OldTrial { words: ["gold", "yard", "oar"], grip: 5, outcome: :perfect })
  tab.store(:local, "logbook", json.encode(old_log))
}

type Act = nothing | sound | new_try | hint | nudge

test "whatever the page does to any release's log, an old tab can save, and nothing is lost"
    with Clock = january(9) {
  set_time_limit(120s)
  (text, was_nudged) = each(
    (log_with_bacon(), false),
    (log_with_bacon(nudged: []), false),
    (log_with_bacon(nudged: [["bacon"]]), true),
  )

  act = each(Act.all)
  tab = open_with_log(text)
  tab.click("Tie BACON again")
  wait(50ms)
  match act {
    :nothing => {}
    :sound => tab.click("Sound")
    :new_try => try_out(tab, "gold")
    :hint => tab.click("Ask the bosun")
    :nudge => tab.click("Ask the mate")
  }

  win_dawn_in_an_old_tab(tab)
  tab.reload()
  choose(tab, "Dawn")
  tries = if act == :new_try { "3 tries" } else { "2 tries" }
  hints = if act == :hint { "2 hints" } else { "1 hint" }
  nudges = if was_nudged or act == :nudge { ", 1 nudge" } else { "" }
  expect result_line(tab, 1) == "Dawn: ⭐ grip 5, {tries}, {hints}{nudges}"
}

test "what couldn't be saved is added to what another tab has saved meanwhile"
    with Clock = january(9) {
  tab = open_with_log(log_with_bacon())
  tab.set_storage_full(true)
  try_out(tab, "gold")
  tab.set_storage_full(false)
  win_dawn_in_an_old_tab(tab)
  try_out(tab, "oar")
  tab.reload()
  choose(tab, "Dawn")
  expect tries_in(tab) == ["OAR, grip 0", "GOLD, grip 0", "GOLD YARD OAR, grip 5", "BACON, grip 0"]
}
