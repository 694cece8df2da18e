import test_tabs { BrowserTab, css, open_tab, wait }

import ../helpers {
  ask_mate, mate_says, open_practice, open_today, report_of, result_line, text_at, try_out,
}
import ../rules/log_helpers { log_with_try }

with test_tabs

fn is_mate_silent(tab: BrowserTab) -> Bool {
  mate_says(tab) == "" and not tab.is_visible("Ask the mate")
}

fn open_night() -> BrowserTab {
  tab = open_today()
  tab.set_frame_rate(4)
  tab.click("Night")
  tab
}

test "the count comes with the verdict, and is away while the ferry pulls again" {
  tab = open_night()
  tab.type("Your phrase", "aloft wade last snail")
  expect is_mate_silent(tab)
  for _ in 0..2 {
    tab.press("enter")
    always(
      () => tab.count(css(".count, .mate button"))
        == 2 * Int(report_of(tab).starts_with("Adrift!")),
      () => wait(8s),
    )
    expect report_of(tab) == "Adrift! A grip of 5 is 5 short of the tide."
    expect mate_says(tab) == "1 change from holding."
  }
}

test "the first try that holds has its count, for the new goal, with its verdict" {
  tab = open_night()
  tab.type("Your phrase", "trawler aloft wade")
  tab.press("enter")
  always(
    () => tab.count(css(".count")) == Int(report_of(tab).starts_with("Made fast!")),
    () => wait(8s),
  )
  expect mate_says(tab) == "2 changes from the bosun’s best."
}

test "a count is only for a phrase that's logged at this berth" {
  tab = open_today()
  try_out(tab, "moon old")
  for (typed, said) in [
    ("old moon", ""),
    ("Moon, OLD!", "2 changes from holding."),
    ("moon old b", ""),
    ("moonold", ""),
    ("moon", ""),
    ("moon old", "2 changes from holding."),
  ] {
    tab.type("Your phrase", typed)
    expect mate_says(tab) == said
  }

  tab.click("Noon")
  tab.type("Your phrase", "moon old")
  expect is_mate_silent(tab)
  tab.click("Dawn")
  expect mate_says(tab) == "2 changes from holding."
}

test "a pull that's called off gives no count away" {
  tab = open_today()
  tab.type("Your phrase", "moon old")
  tab.press("enter")
  wait(500ms)
  tab.click("old")
  tab.click("old")
  expect is_mate_silent(tab)
}

test "the goal follows the berth's medal, even one that another tab earns" {
  tab = open_today()
  other = open_today()
  try_out(tab, "bait bitter")
  expect mate_says(tab) == "2 changes from holding."
  try_out(other, "honest sheet")
  expect mate_says(tab) == "2 changes from the bosun’s best."
  try_out(other, "hoist honest")
  expect is_mate_silent(tab) and is_mate_silent(other)
}

test "the practice rope has no mate" {
  tab = open_practice()
  try_out(tab, "onion")
  expect report_of(tab) == "A grip of 1. The pull leaves 2 loops." and tab.count(css(".mate")) == 0
}

test "a try that was put in the log by hand, and makes no sense, gets no count" {
  word = each("salt", "honest sheet", "old old")
  tab = open_today()
  tab.store(:local, "logbook", log_with_try("2027-03-01 dawn", word, 0, "adrift"))
  tab.click("Tie {word.upper_ascii()} again")
  expect is_mate_silent(tab)
}

test "the mate nudges each of dawn's tries, until there's a star" {
  set_time_limit(120s)
  tab = open_today()
  for (phrase, count, nudge) in [
    ("bait moon old", "3 changes from holding.", "The mate would take out BAIT."),
    ("moon old", "2 changes from holding.", "The mate would swap MOON for another word."),
    ("hoist old", "1 change from holding.", "The mate would swap OLD for another word."),
  ] {
    try_out(tab, phrase)
    expect mate_says(tab) == count
    expect ask_mate(tab) == "{count} {nudge}"
  }

  try_out(tab, "hoist honest")
  expect is_mate_silent(tab)
  tab.click("Tie MOON OLD again")
  expect is_mate_silent(tab)
  expect result_line(tab, 1) == "Dawn: ⭐ grip 6, 4 tries, 3 nudges"
}

test "the nudge is for the change that leaves the most grip, and then the word nearest the quay" {
  tab = open_night()
  try_out(tab, "aloft wade last snail")
  expect ask_mate(tab) == "1 change from holding. The mate would swap SNAIL for another word."
  try_out(tab, "aloft last wade rower")
  expect ask_mate(tab) == "1 change from the bosun’s best. The mate would move LAST."
}

test "the bosun's grip is still the goal after a try that goes adrift" {
  tab = open_night()
  try_out(tab, "trawler aloft wade")
  expect ask_mate(tab)
    == "2 changes from the bosun’s best. The mate would swap TRAWLER for another word."
  try_out(tab, "rower aloft wade")
  expect report_of(tab) == "Adrift! A grip of 8 is 2 short of the tide."
  expect ask_mate(tab) == "1 change from the bosun’s best. The mate would put in another word."
}

test "a nudge is logged once, is no hint, and comes back unasked for the goal at that time" {
  said = "1 change from holding. The mate would swap SHEET for another word."
  tab = open_today()
  try_out(tab, "hoist sheet")
  tab.double_click("Ask the mate")
  expect mate_says(tab) == said and text_at(tab, ".tries .hint") == ""
  expect tab.is_focused("Ask the mate")
  tab.click("sheet")
  expect is_mate_silent(tab)
  tab.reload()
  tab.click("Tie HOIST SHEET again")
  expect mate_says(tab) == said
  tab.click("Ask the bosun")
  try_out(tab, "honest sheet")
  expect mate_says(tab) == "1 change from the bosun’s best."
  tab.click("Tie HOIST SHEET again")
  expect mate_says(tab) == said.replace("holding", "the bosun’s best")
  expect result_line(tab, 1) == "Dawn: ⚓ grip 4, 2 tries, 1 hint, 1 nudge"
}

test "the mate helps in the lessons" {
  (lesson, phrase, nudge) = each(
    ("2", "redder", "The mate would swap REDDER for another word."),
    ("4", "boat", "The mate would put in another word."),
  )

  tab = open_tab("/")
  tab.click(lesson)
  try_out(tab, phrase)
  expect ask_mate(tab) == "1 change from holding. {nudge}"
}
