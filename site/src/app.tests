import test_tabs { css, open_tab, wait }

import ./helpers { let_her_pull, open_today, report_of, try_out }

with test_tabs

test "README.md's example works as it's shown" {
  moored = "A perfect hitch! A grip of 1 holds, and matches the bosun."
  tab = open_tab("/")
  tab.set_frame_rate(4)
  tab.click("Lessons")
  tab.click("1")
  expect tab.value("Your phrase") == "onion"
  let_her_pull(tab)
  expect report_of(tab) == moored
  tab.click("Next lesson")
  expect tab.value("Your phrase") == "redder"
  let_her_pull(tab)
  expect report_of(tab) == "Adrift! A grip of 0 is 1 short of the tide."
  tab.click("Clear")
  try_out(tab, "CHURCH")
  expect report_of(tab) == moored
}

test "no run of clicks, keys and reloads breaks the page" {
  set_time_limit(240s)
  tab = open_tab("/")
  tab.set_frame_rate(2)
  tab.click(each("Lessons", "Today’s tide", "Practice"))
  tab.run_random_steps(50)
}

test "with reduced motion, the rope takes its shape at once" {
  tab = open_today()
  tab.set_reduced_motion(true)
  tab.type("Your phrase", "hoist honest")
  wait(50ms)
  first = tab.attribute(css(".bead:last-child"), "transform")
  wait(2s)
  expect first is not none and tab.attribute(css(".bead:last-child"), "transform") == first
}
