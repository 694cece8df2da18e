import test_tabs { css, wait }

import ../helpers {
  box_for, choose, go_to, january, open_today, report_of, result_line, text_at, try_out,
}

with test_tabs

test "the table has four weeks up to today, with what was moored" {
  tab = open_today()
  try_out(tab, "honest sheet")
  tab.click("Noon")
  try_out(tab, "rise")
  tab.click("Tide table")
  expect tab.texts(css(".day b")) == List.filled_by(27, i => "{i + 2}") + ["1"]
  expect tab.texts(css(".days small")).join(" ") == "Tue Wed Thu Fri Sat Sun Mon"
  expect tab.is_focused("Mar 1, 2027: Neap tide, 1 of 3 moored")
  expect tab.count(css(".day .medal")) == 1

  // The water stands higher at the new moon, on February 6, than at today's last quarter.
  water = tab.bounding_boxes(css(".day .water"))
  expect water[4].height > 2.0 * water[27].height
  tab.press("escape")
  expect tab.count(css(".day")) == 0
}

test "each day has its own moon, and water as high as its own tide" {
  tab = open_today()
  tab.click("Tide table")

  // These days' tides are 83%, 57%, 81% and 57%.
  for (day, phase, height) in [
    ("Feb 6", 99, 81), ("Feb 13", 23, 29), ("Feb 20", 47, 77), ("Mar 1", 77, 29),
  ] {
    box = box_for(day)
    expect tab.attribute(css("{box} > svg path"), "d") == lit_side(phase, 8.0)
    expect tab.attribute(css("{box} .water"), "style") == "height: {height}%;"
  }

  // The two medals differ in shape, and not just in color.
  expect tab.attribute(css("footer .perfect path"), "d")
    != tab.attribute(css("footer .medal:not(.perfect) path"), "d")
}

// There's an eclipse of the sun on February 6, 2027, so the moon is new.
test "an earlier day can be played, and there's a way back to today" {
  tab = open_today()
  expect not tab.is_visible("Go to today")
  tab.click("Tide table")
  tab.click("Feb 6, 2027: Spring tide, 0 of 3 moored")
  expect tab.is_visible("Saturday, February 6, 2027") and tab.is_visible("Spring tide")
  expect not tab.is_visible("hoist")
  tab.click("Go to today")
  expect tab.is_visible("Monday, March 1, 2027") and tab.is_visible("hoist")
}

test "an earlier day's next sailing and copied results are that day's" with Clock = january(9) {
  tab = open_today()
  go_to(tab, "Jan 8", "Dawn")
  try_out(tab, "LANTERN TRUE")
  expect report_of(tab) == "A perfect hitch! A grip of 5 holds, and matches the bosun."
  tab.click("On to noon")
  expect tab.is_visible("Friday, January 8, 2027")
  expect text_at(tab, ".demand")
    == "This tide demands a grip of 8 from 15 letters of rope. The bosun’s best is 9."
  choose(tab, "Dawn")
  expect result_line(tab, 0) == "A Hitch in the Word, 2027-01-08"
  expect result_line(tab, 1) == "Dawn: ⭐ grip 5, 1 try"
}

test "midnight offers the new day, and doesn't take the rope away" {
  tab = open_today()
  tab.click("hoist")
  wait(15h)
  expect tab.is_visible("Monday, March 1, 2027") and tab.value("Your phrase") == "hoist "
  tab.click("Go to today")
  expect tab.is_visible("Tuesday, March 2, 2027") and tab.value("Your phrase") == ""
}

test "the four Fridays have a gale's mark, which the key explains, and the moon's water" {
  tab = open_today()
  tab.click("Tide table")
  expect tab.texts(css(".day:has(.gale-mark svg) b")) == ["5", "12", "19", "26"]
  expect tab.count(css(".day[aria-label*=gale]")) == 4
  expect text_at(tab, "footer > span:has(.gale-mark svg)") == "A gale blows"

  // The moon's share on February 26 is 64%.
  box = box_for("Feb 26")
  expect tab.name_of(css(box)) == "Feb 26, 2027: Neap tide and a gale, 0 of 3 moored"
  expect tab.attribute(css("{box} .water"), "style") == "height: 43%;"
}

test "no Friday before January 15 is marked" with Clock = january(15) {
  tab = open_today()
  tab.click("Tide table")
  expect tab.texts(css(".day:has(.gale-mark) b")) == ["15"]
}
