import test_tabs { css, wait }

import ./helpers { open_today }

with test_tabs

test "the page fits a small phone, and a pull brings the harbor back into sight" {
  tab = open_today()
  tab.set_frame_rate(4)
  tab.resize(320, 560)
  tab.click("Night")
  tab.type("Your phrase", "aloft wade last rower")
  expect tab.attribute(css("#harbor > svg"), "viewBox") == "0 0 560 500"
  tab.click("Let the ferry pull")
  wait(6s)
  expect not tab.overflows_horizontally(css("html"))
  expect tab.bounding_box(css("#harbor")).y > -1.0
}
