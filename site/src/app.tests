import test_tabs { css, open_tab, wait }

import ./helpers { open_today, try_out }

with test_tabs

test "the page fits a small phone, and a pull brings the harbor back into sight" {
  tab = open_today()
  tab.set_frame_rate(4)
  tab.resize(320, 560)
  tab.click("Night")
  tab.type("Your phrase", "aloft wade last rower")
  expect tab.attribute(css("#harbor > svg"), "viewBox") == "0 0 560 500"
  tab.click("Let the ferry pull")
  wait(6s)
  expect not tab.overflows_horizontally(css("html"))
  expect tab.bounding_box(css("#harbor")).y > -1.0
}

test "on a phone, going on to the next sailing brings its orders into sight" {
  tab = open_today()
  tab.resize(390, 640)
  try_out(tab, "hoist honest")
  tab.click("On to noon")
  wait(1s)
  expect tab.bounding_box(css("#orders")).y > -1.0
}

test "no run of clicks, keys and reloads breaks the page" {
  set_time_limit(240s)
  tab = open_tab("/")
  tab.set_frame_rate(2)
  tab.click(each("Lessons", "Today’s tide", "Practice"))
  tab.run_random_steps(50)
}

test "with reduced motion, the rope takes its shape at once" {
  tab = open_today()
  tab.set_reduced_motion(true)
  tab.type("Your phrase", "hoist honest")
  wait(50ms)
  first = tab.attribute(css(".bead:last-child"), "transform")
  wait(2s)
  expect first is not none and tab.attribute(css(".bead:last-child"), "transform") == first
}
