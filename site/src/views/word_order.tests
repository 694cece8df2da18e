import test_tabs { css }

import ../helpers { open_today }

with test_tabs

test "dragging a word to another place ties the rope afresh" {
  tab = open_today()
  tab.type("Your phrase", "old bait moon")
  tab.drag(css(".word", text: "MOON"), css(".word", text: "OLD"))
  expect tab.value("Your phrase") == "moon old bait "
  expect tab.texts(css(".bead")).join("") == "MOONOLDBAIT"
}

test "a word that's typed twice has two chips" {
  tab = open_today()
  tab.type("Your phrase", "old moon old")
  expect tab.texts(css(".word")) == ["OLD", "MOON", "OLD"]
}
