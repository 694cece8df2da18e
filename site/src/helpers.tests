import test_tabs { BrowserTab, css, open_tab }

pub fn open_practice() -> BrowserTab {
  tab = open_tab("/")
  tab.click("Practice")
  tab
}

// The tests' clock starts on Monday, March 1, 2027.
pub fn open_today() -> BrowserTab {
  tab = open_tab("/")
  tab.click("Today’s tide")
  tab
}

// The text of the one element that this selector matches.
pub fn text_at(tab: BrowserTab, selector: Str) -> Text {
  [text] = tab.texts(css(selector)) else panic("{selector} doesn't match just one element")
  text
}
