import test_tabs { BrowserTab, css, wait }

import ../helpers { open_practice, open_today, report_of, text_at, try_out }

with test_tabs

// All that the mate has to say in the harbor, once any search is over.
fn mate_says(tab: BrowserTab) -> Text {
  wait(50ms)
  text_at(tab, "#harbor .mate [role=status]")
}

fn open_night() -> BrowserTab {
  tab = open_today()
  tab.set_frame_rate(4)
  tab.click("Night")
  tab
}

test "the count comes with the verdict, and is away while the ferry pulls again" {
  tab = open_night()
  tab.type("Your phrase", "aloft wade last snail")
  expect mate_says(tab) == ""
  for _ in 0..2 {
    tab.press("enter")
    always(
      () => tab.count(css(".count")) == Int(report_of(tab).starts_with("Adrift!")),
      () => wait(8s),
    )
    expect report_of(tab) == "Adrift! A grip of 5 is 5 short of the tide."
    expect mate_says(tab) == "1 change from holding."
  }
}

test "the first try that holds has its count, for the new goal, with its verdict" {
  tab = open_night()
  tab.type("Your phrase", "trawler aloft wade")
  tab.press("enter")
  always(
    () => tab.count(css(".count")) == Int(report_of(tab).starts_with("Made fast!")),
    () => wait(8s),
  )
  expect mate_says(tab) == "2 changes from the bosun’s best."
}

test "a count is only for a phrase that's logged at this berth" {
  tab = open_today()
  try_out(tab, "moon old")
  for (typed, said) in [
    ("old moon", ""),
    ("Moon, OLD!", "2 changes from holding."),
    ("moon old b", ""),
    ("moonold", ""),
    ("moon", ""),
    ("moon old", "2 changes from holding."),
  ] {
    tab.type("Your phrase", typed)
    expect mate_says(tab) == said
  }

  tab.click("Noon")
  tab.type("Your phrase", "moon old")
  expect mate_says(tab) == ""
  tab.click("Dawn")
  expect mate_says(tab) == "2 changes from holding."
}

test "a pull that's called off gives no count away" {
  tab = open_today()
  tab.type("Your phrase", "moon old")
  tab.press("enter")
  wait(500ms)
  tab.click("old")
  tab.click("old")
  expect mate_says(tab) == ""
}

test "the goal follows the berth's medal, even one that another tab earns" {
  tab = open_today()
  other = open_today()
  try_out(tab, "bait bitter")
  expect mate_says(tab) == "2 changes from holding."
  try_out(other, "honest sheet")
  expect mate_says(tab) == "2 changes from the bosun’s best."
  try_out(other, "hoist honest")
  expect mate_says(tab) == "" and mate_says(other) == ""
}

test "the practice rope has no mate" {
  tab = open_practice()
  try_out(tab, "onion")
  expect report_of(tab) == "A grip of 1. The pull leaves 2 loops." and tab.count(css(".mate")) == 0
}

test "a try that was put in the log by hand, and makes no sense, gets no count" {
  word = each("salt", "honest sheet", "old old")
  tab = open_today()
  trial = `{"words": ["` + word.replace(" ", `", "`) + `"], "grip": 0, "outcome": "adrift"}`
  tab.store(:local, "logbook", `{"entries": {"2027-03-01 dawn": {"trials": [` + trial + "]}}}")
  tab.click("Tie {word.upper_ascii()} again")
  expect mate_says(tab) == ""
}
