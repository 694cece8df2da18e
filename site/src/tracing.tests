import test_tabs { css }

import ./helpers { open_practice, report_of }

with test_tabs

fn tile(place: Int) -> Text { css(".chart g:nth-of-type({place + 1})") }

test "pointing at either end of a loop says what it grips" {
  tab = open_practice()
  tab.type("Your phrase", "honest sheet oo")

  // The loops are S (4, 6), H (0, 7), E (3, 8), T (5, 10) and O (1, 11).
  tab.hover(tile(10))
  expect report_of(tab) == "The T loop grips S, H and E."
  expect tab.count(css(".trace")) == 1 and tab.count(css(".pinch.aside")) == 1
  tab.hover(tile(4))
  expect report_of(tab) == "The S loop grips T." and tab.count(css(".bracket.aside")) == 3
  tab.hover(tile(2))
  expect report_of(tab) == "5 loops on the rope." and tab.count(css(".trace")) == 0
}

test "a traced loop may be loose, and may be typed away" {
  tab = open_practice()
  tab.type("Your phrase", "noon")
  tab.hover(tile(0))
  expect report_of(tab) == "The N loop grips nothing, so it will run out."
  tab.press("backspace")
  expect report_of(tab) == "1 loop on the rope."
  tab.press("n")
  expect report_of(tab) == "2 loops on the rope."
}

test "a loop can be traced with the keyboard alone" {
  tab = open_practice()
  tab.type("Your phrase", "onion")
  var said = List<Text>()
  for _ in 0..6 {
    said.push(report_of(tab))
    tab.press("shift+tab")
  }

  expect said.has("The O loop grips N.")
}
