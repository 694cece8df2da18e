import test_tabs { css, open_tab, wait }

import ./helpers { open_today }

with test_tabs

test "no run of clicks, keys and reloads breaks the page" {
  set_time_limit(240s)
  tab = open_tab("/")
  tab.set_frame_rate(2)
  tab.click(each("Lessons", "Today’s tide", "Practice"))
  tab.run_random_steps(50)
}

test "with reduced motion, the rope takes its shape at once" {
  tab = open_today()
  tab.set_reduced_motion(true)
  tab.type("Your phrase", "hoist honest")
  wait(50ms)
  first = tab.attribute(css(".bead:last-child"), "transform")
  wait(2s)
  expect first is not none and tab.attribute(css(".bead:last-child"), "transform") == first
}
