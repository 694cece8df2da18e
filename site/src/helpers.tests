import clock { FakeClock }
import test_tabs { BrowserTab, css, open_tab, wait }
import time { Date }

pub fn open_practice() -> BrowserTab {
  tab = open_tab("/")
  tab.click("Practice")
  tab
}

// The tests' clock starts on Monday, March 1, 2027.
pub fn open_today() -> BrowserTab {
  tab = open_tab("/")
  tab.click("Today’s tide")
  tab
}

// The clock at 09:00 UTC on this day of January 2027.
pub fn january(day: Int) -> FakeClock {
  FakeClock { ms: (Date { year: 2027, month: 1, day }.start_of_day() + 9h).ms() }
}

// Opens a day of February 2027 from the tide table, whose first box is the 2nd.
pub fn go_to_february(tab: BrowserTab, day: Int, sailing: Str) {
  tab.click("Tide table")
  tab.click(css(".day:nth-of-type({day - 1})"))
  tab.click(css(".segmented button", text: sailing))
}

// Ties a phrase, and waits for the ferry's pull to play out.
pub fn try_out(tab: BrowserTab, phrase: Str) {
  tab.set_frame_rate(4)
  tab.type("Your phrase", phrase)
  tab.click("Let the ferry pull")
  wait(12s)
}

pub fn report_of(tab: BrowserTab) -> Text { text_at(tab, ".report p") }

// The text of the one element that this selector matches.
pub fn text_at(tab: BrowserTab, selector: Str) -> Text {
  [text] = tab.texts(css(selector)) else panic("{selector} doesn't match just one element")
  text
}

// An attribute of each element that this selector matches, in the page's order.
pub fn attributes_at(tab: BrowserTab, selector: Str, name: Str) -> List<Text> {
  List.filled_by(tab.count(css(selector)), i => {
    tab.attribute(css(":nth-child({i + 1} of {selector})"), name)
      else panic("{selector} has no {name}")
  })
}

// The numbers in an SVG path or transform.
pub fn numbers_in(written: Str) -> List<F64> {
  var spaced = ""
  for char in written.chars {
    if char == '-' { spaced.push(' ') }
    spaced.push_char(if char is '0'..='9' | '.' | '-' { char } else { ' ' })
  }

  spaced.words().list().map(word => word.to_float() else panic("{word} isn't a number"))
}
