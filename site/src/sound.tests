import test_tabs

import ./helpers { january, open_today, report_of, try_out }

with test_tabs

test "sound is off until it's asked for, and then stays on" {
  tab = open_today()
  expect tab.attribute("Sound", "aria-pressed") == "false"
  tab.click("Sound")
  tab.reload()
  expect tab.attribute("Sound", "aria-pressed") == "true"
  tab.click("Today’s tide")
  try_out(tab, "hoist sheet")
  expect report_of(tab).starts_with("Adrift!")
  try_out(tab, "hoist honest")
  expect report_of(tab).starts_with("A perfect hitch!")
}

test "the choice of sound is the same in every tab, without a reload" with Clock = january(9) {
  first = open_today()
  first.click("Sound")
  second = open_today()
  expect [first, second].all(tab => tab.attribute("Sound", "aria-pressed") == "true")
  second.click("Sound")
  expect [first, second].all(tab => tab.attribute("Sound", "aria-pressed") == "false")
}
