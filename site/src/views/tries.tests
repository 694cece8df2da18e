import json
import test_tabs { BrowserTab, css, wait }

import ../helpers {
  choose, medals_in, open_today, report_of, result_line, text_at, tries_in, try_out,
}

with test_tabs

test "each different phrase is logged once, and can be tied again" {
  tab = open_today()
  try_out(tab, "bait bitter")
  expect not tab.is_visible("On to noon")
  try_out(tab, "honest sheet")
  try_out(tab, "Bait, bitter!")
  expect tries_in(tab) == ["HONEST SHEET, grip 4", "BAIT BITTER, grip 3"]
  expect medals_in(tab) == ["moored", "none", "none"]
  tab.click("Tie HONEST SHEET again")
  expect tab.texts(css(".bead")).join("") == "HONESTSHEET"
  tab.click("On to noon")
  expect tab.count(css(".spare")) == 15 and tries_in(tab) == []
}

test "after a reload, the page opens at the first sailing that's still to moor" {
  tab = open_today()
  try_out(tab, "hoist honest")
  tab.reload()
  expect text_at(tab, ".segmented [aria-pressed=true]") == "Noon"
  expect medals_in(tab) == ["perfect", "none", "none"]
}

test "the bosun gives a phrase away a word at a time, and it's perfect" {
  tab = open_today()
  tab.click("Ask the bosun")
  expect text_at(tab, ".tries .hint") == "The bosun would begin with HOIST."
  wait(500ms)
  tab.click("Ask for another word")
  expect text_at(tab, ".tries .hint") == "The bosun would tie HOIST HONEST."
  expect not tab.is_visible("Ask for another word")
  try_out(tab, "hoist honest")
  expect tries_in(tab) == ["HOIST HONEST, grip 6"] and tab.count(css(".tries .perfect")) == 1
  tab.click("Night")
  expect not tab.has_text(css(".tries"), "The bosun would")
}

test "a double click on Ask the bosun takes one hint" {
  tab = open_today()
  tab.double_click("Ask the bosun")
  expect text_at(tab, ".tries .hint") == "The bosun would begin with HOIST."
  tab.reload()
  expect text_at(tab, ".tries .hint") == "The bosun would begin with HOIST."
  try_out(tab, "hoist honest")
  expect result_line(tab, 1) == "Dawn: ⭐ grip 6, 1 try, 1 hint"
}

test "a hasty second press gives nothing, and a later one gives the next word" {
  tab = open_today()
  tab.click("Night")
  tab.click("Ask the bosun")
  wait(300ms)
  tab.click("Ask for another word")
  expect text_at(tab, ".tries .hint") == "The bosun would begin with ALOFT."
  wait(1s)
  tab.click("Ask for another word")
  expect text_at(tab, ".tries .hint") == "The bosun would begin with ALOFT WADE."
}

type Press = mouse | finger | enter | space

fn press_for_a_word(tab: BrowserTab, how: Press) {
  button = css(".tries .actions button")
  match how {
    :mouse => tab.click(button)
    :finger => tab.tap(button)
    :enter => tab.press_in(button, "enter")
    :space => tab.press_in(button, "space")
  }
}

// A press that gives nothing doesn't put off the next word, however many of them there are.
test "a press gives and logs a word just if none was given in the last half second" {
  set_time_limit(120s)
  presses = each([Press.mouse; 4], [Press.finger; 4], [Press.enter; 4], [Press.space; 4], [
    Press.mouse,
    :enter,
    :finger,
    :space,
  ])

  gap = each(0ms, 250ms, 499ms, 500ms)
  tab = open_today()
  tab.set_frame_rate(1)
  tab.click("Night")
  var given = 0, since_given = 1s
  for how in presses {
    press_for_a_word(tab, how)
    if since_given >= 500ms {
      given += 1
      since_given = 0s
    }

    expect text_at(tab, ".tries .hint b") == ["ALOFT", "WADE", "LAST", "ROWER"][..given].join(" ")
    wait(gap)
    since_given += gap
  }

  saved = json.parse(tab.stored(:local, "logbook") else "")
  expect saved.at("entries").at("2027-03-01 night").at("hints").int() == given
}

test "the day's results are copied, with each sailing's best grip, tries and hints" {
  tab = open_today()
  tab.click("Noon")
  tab.click("Ask the bosun")
  try_out(tab, "rise")
  expect not tab.is_visible("Copy results")
  tab.click("Dawn")
  try_out(tab, "honest sheet")
  try_out(tab, "old")
  tab.click("Copy results")
  expect tab.copied() == """
    A Hitch in the Word, 2027-03-01
    Dawn: ⚓ grip 4, 2 tries
    Noon: 🌊 grip 0, 1 try, 1 hint
    Night: not tried
    """
  expect tab.is_visible("The day’s results are copied. They give no words away.")
}

// Tonight's tide demands 10, and the bosun gets 16.
test "a night's tries are each judged and logged, and a later, worse one doesn't cost the star" {
  set_time_limit(120s)
  tab = open_today()
  tab.click("Night")
  for (phrase, verdict) in [
    ("aloft wade last", "Adrift! A grip of 3 is 7 short of the tide."),
    ("aloft last wade rower", "Made fast! A grip of 10 holds. The bosun can get 16."),
    ("aloft wake last rower", "A perfect hitch! A grip of 16 holds, and matches the bosun."),
    ("wade last rower aloft", "Made fast! A grip of 14 holds. The bosun can get 16."),
  ] {
    try_out(tab, phrase)
    expect report_of(tab) == verdict
  }

  // The tries outlast a reload, and the phrase that's being typed doesn't.
  tab.reload()
  choose(tab, "Night")
  expect tries_in(tab) == [
    "WADE LAST ROWER ALOFT, grip 14",
    "ALOFT WAKE LAST ROWER, grip 16",
    "ALOFT LAST WADE ROWER, grip 10",
    "ALOFT WADE LAST, grip 3",
  ]

  expect medals_in(tab) == ["none", "none", "perfect"]
  expect tab.value("Your phrase") == ""
}
