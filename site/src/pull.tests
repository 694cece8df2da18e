import sim
import test_tabs { BrowserTab, css, wait }

import ./helpers {
  choose, january, open_practice, open_today, report_of, text_at, tries_in, try_out,
}
import ./rules/log_helpers { log_with_try }

with test_tabs

// Today's dawn tide demands a grip of 4, and the bosun gets 6.
test "the verdict and the gauge give the phrase's grip" {
  (phrase, grip, verdict) = each(
    // No letter is repeated.
    ("old", 0, "Adrift! A grip of 0 is 4 short of the tide."),
    // B, I and T all grip each other.
    ("bait bitter", 3, "Adrift! A grip of 3 is 1 short of the tide."),
    // H, E and T all grip each other, and S grips T.
    ("honest sheet", 4, "Made fast! A grip of 4 holds. The bosun can get 6."),
    // H, O, S and T all grip each other.
    ("honest hoist", 6, "A perfect hitch! A grip of 6 holds, and matches the bosun."),
  )

  tab = open_today()
  expect text_at(tab, ".gauge small") == "Grip ? · Tide 4 · Bosun 6"
  try_out(tab, phrase)
  expect report_of(tab) == verdict
  expect text_at(tab, ".gauge small") == "Grip {grip} · Tide 4 · Bosun 6"
  expect tab.count(css(".pips span")) == 6 and tab.count(css(".pips .extra")) == 2
  expect tab.count(css(".pips .lit")) == grip and tab.count(css(".crossing.counted")) == grip
  expect tab.count(css(".bunting")) == Int(grip >= 4)
  expect (tab.count(css(".turn")) > 0) == (grip >= 4)
}

test "loose loops run out one by one, from the ferry's end, and the rest stay" {
  tab = open_practice()
  tab.type("Your phrase", "noon murmur ee")
  expect report_of(tab) == "6 loops on the rope."
  tab.press("enter")
  expect report_of(tab) == "The ferry takes the strain…"
  wait(1s)
  for gone, letter in ["E", "N", "O"] {
    expect report_of(tab) == "The {letter} loop grips nothing, and runs out."
    expect tab.count(css(".pinch")) == 6 - gone and tab.count(css(".bracket.gone")) == gone
    expect tab.count(css(".pinch.slipping")) == 1
    wait(900ms)
  }

  expect report_of(tab) == "3 loops bite down…"
  wait(2s)
  expect report_of(tab) == "A grip of 3. The pull leaves 3 loops."
  expect tab.texts(css(".tile.paired")).join("") == "MURMUR" and tab.count(css(".pinch")) == 3
}

test "a practice pull that leaves no loop says so, and saves nothing" with Clock = january(9) {
  tab = open_practice()
  tab.set_frame_rate(4)
  tab.type("Your phrase", "NOON")
  tab.click("Let the ferry pull")
  var said = List<Text>()
  for _ in 0..50 {
    if said.last() != report_of(tab) { said.push(report_of(tab)) }
    wait(100ms)
  }

  expect said == [
    "The ferry takes the strain…",
    "The N loop grips nothing, and runs out.",
    "The O loop grips nothing, and runs out.",
    "There isn’t a loop left…",
    "A grip of 0. No two loops interlock.",
  ]

  expect tab.stored(:local, "logbook") is none
}

test "a phrase that may not be tied can't be pulled" {
  tab = open_today()
  tab.type("Your phrase", each(" ", "hoist hoist", "hoist hones", "hoist honest old"))
  expect tab.is_disabled("Let the ferry pull")
  before = report_of(tab)
  tab.press("enter")
  wait(1s)
  expect report_of(tab) == before
}

test "changing the phrase or the sailing calls a pull off, at any point" {
  set_time_limit(120s)
  tab = open_today()
  tab.set_frame_rate(4)
  tab.type("Your phrase", "hoist sheet")
  tab.press("enter")
  wait(each(100ms, 1s, 2s, 5s))
  tab.click(each("sheet", "Clear", "Night"))
  wait(10s)
  expect report_of(tab) == "No loops yet. It takes two of a letter to make one."
  expect tab.count(css(".pips .lit")) == 0 and tab.count(css(".turn")) == 2
}

test "pressing Enter again doesn't start the pull over" {
  tab = open_today()
  tab.type("Your phrase", "hoist sheet")
  tab.press("enter")
  wait(1s)
  tab.press("enter")
  expect report_of(tab) == "The E loop grips nothing, and runs out."
}

test "a pull that's called off isn't logged, here or at the next berth" {
  tab = open_today()
  tab.type("Your phrase", "hoist honest")
  tab.press("enter")
  wait(1s)
  tab.click("Noon")
  wait(10s)
  expect tries_in(tab) == []
  tab.click("Dawn")
  expect tries_in(tab) == []
}

test "a space that's typed during a pull doesn't cost the try" {
  tab = open_today()
  tab.set_frame_rate(4)
  tab.type("Your phrase", "hoist honest")
  tab.press("enter")
  wait(1s)
  tab.press("space")
  wait(10s)
  expect tries_in(tab) == ["HOIST HONEST, grip 6"]
}

type Fidget = space | full_stop | letter | backspace | pick | tie_again | sailing | section | enter

fn fidget(tab: BrowserTab, how: Fidget) {
  match how {
    :space => tab.press_in("Your phrase", "space")
    :full_stop => tab.press_in("Your phrase", ".")
    :letter => tab.press_in("Your phrase", "s")
    :backspace => tab.press_in("Your phrase", "backspace")
    :pick => tab.click("sheet")
    :tie_again => tab.click("Tie HOIST SHEET again")
    :sailing => choose(tab, "Dawn")
    :section => tab.click("Today’s tide")
    :enter => tab.press_in("Your phrase", "enter")
  }
}

// The pull takes a little over 3 seconds, and these moments fall in each of its stages.
test "whatever is done during a pull, it reaches its verdict just if its words stayed as they were" (
  fidgets: [Fidget; 2],
) {
  set_time_limit(120s)
  tab = open_today()
  tab.set_frame_rate(1)
  tab.store(:local, "logbook", log_with_try("2027-03-01 dawn", "hoist sheet", 2, "adrift"))
  tab.paste("Your phrase", "Hoist, sheet ")
  tab.press("enter")
  wait(sim.one_of([100ms, 1s, 2s]))
  var has_changed = false
  for how in fidgets {
    if has_changed { break }
    fidget(tab, how)
    has_changed = tab.texts(css(".word")) != ["HOIST", "SHEET"]
  }

  wait(6s)
  expect report_of(tab).starts_with("Adrift!") == not has_changed
}
