import test_tabs { BrowserTab, css, role }

import ../helpers { open_today }

with test_tabs

// Each word that has marks, with its marked letters.
fn marks_shown(tab: BrowserTab) -> Text {
  var shown = List<Text>()
  for i, word in tab.texts(css(".locker button")) {
    letters = tab.texts(css(".locker button:nth-of-type({i + 1}) mark")).join("")
    if not letters.is_empty() { shown.push("{word}:{letters}".lower_ascii()) }
  }

  shown.join(" ")
}

test "the letters that would pair are marked, whether or not their word has room" {
  tab = open_today()
  expect marks_shown(tab) == ""
  expect tab.is_visible("Underlined letters would pair with one on the rope.")
  tab.click("hoist")
  expect marks_shown(tab) == "bait:it bitter:it honest:host moon:o old:o sheet:sht"
  tab.click("hoist")
  tab.click("moon")
  expect marks_shown(tab) == "green:n honest:n"
  tab.click("old")
  expect marks_shown(tab) == "green:n hoist:o honest:on"
  expect tab.texts(css(".crowded:has(mark)")) == ["green", "hoist", "honest"]
}

test "the marks follow each key, and go by the letters that are drawn" {
  tab = open_today()
  tab.press_in("Your phrase", "h")
  expect marks_shown(tab) == "hoist:h honest:h sheet:h"
  tab.press("o")
  expect marks_shown(tab) == "hoist:ho honest:ho moon:o old:o sheet:h"

  // The rope ends before OLD, so its O isn't drawn.
  tab.type("Your phrase", "hoist honest old")
  expect marks_shown(tab) == "bait:i bitter:ie green:en moon:n sheet:e"
}

test "a marked word keeps its name and its shape, and its marks are told aloud" {
  tab = open_today()
  word = css(".locker button:nth-of-type(2) span")
  plain = tab.bounding_box(word)
  tab.type("Your phrase", "hoist")
  expect (tab.bounding_box(word).width - plain.width).abs() < 1.0
  expect tab.attribute(role(:button, "bitter"), "aria-description") == "I, T would pair"
  expect tab.attribute(role(:button, "green"), "aria-description") is none
}

test "a lesson's locker has marks too" {
  tab = open_today()
  tab.click("Lessons")
  tab.click("4")
  expect marks_shown(tab) == "oats:oat sea:a tar:ta"
}
