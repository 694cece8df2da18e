import test_tabs { BrowserTab, css, open_tab, wait }

pub fn open_practice() -> BrowserTab {
  tab = open_tab("/")
  tab.click("Practice")
  tab
}

// The tests' clock starts on Monday, March 1, 2027.
pub fn open_today() -> BrowserTab {
  tab = open_tab("/")
  tab.click("Today’s tide")
  tab
}

// Ties a phrase, and waits for the ferry's pull to play out.
pub fn try_out(tab: BrowserTab, phrase: Str) {
  tab.set_frame_rate(4)
  tab.type("Your phrase", phrase)
  tab.click("Let the ferry pull")
  wait(12s)
}

pub fn report_of(tab: BrowserTab) -> Text { text_at(tab, ".report p") }

// The text of the one element that this selector matches.
pub fn text_at(tab: BrowserTab, selector: Str) -> Text {
  [text] = tab.texts(css(selector)) else panic("{selector} doesn't match just one element")
  text
}
