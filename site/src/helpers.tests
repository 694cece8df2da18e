import clock { FakeClock }
import test_tabs { BrowserTab, css, open_blank_tab, open_tab, wait }
import time { Date }

// Players' browsers hold logs like this one, so the page has to go on reading it, names and all.
pub const sample_log: Str = embed "log_sample.json"

pub const unreadable_notice = "Your saved log couldn’t be read, so you’re starting afresh."

pub fn open_practice() -> BrowserTab {
  tab = open_tab("/")
  tab.click("Practice")
  tab
}

// The tests' clock starts on Monday, March 1, 2027.
pub fn open_today() -> BrowserTab {
  tab = open_tab("/")
  tab.click("Today’s tide")
  tab
}

// Opens the page in a browser that has this text, or none, as its saved log.
pub fn open_with_log(text: Str?) -> BrowserTab {
  tab = open_blank_tab()
  tab.store(:local, "logbook", text)
  tab.visit("/")
  tab
}

// The clock at 09:00 UTC on this day of January 2027.
pub fn january(day: Int) -> FakeClock {
  FakeClock { ms: (Date { year: 2027, month: 1, day }.start_of_day() + 9h).ms() }
}

// Presses a lesson's or a sailing's button, whose label may have a medal in it too.
pub fn choose(tab: BrowserTab, label: Str) { tab.click(css(".segmented button", text: label)) }

// Opens a sailing of a day in the tide table, such as "Feb 12".
pub fn go_to(tab: BrowserTab, day: Str, sailing: Str) {
  tab.click("Tide table")
  tab.click(css(box_for(day)))
  choose(tab, sailing)
}

// Ties a phrase, and waits for the ferry's pull to play out.
pub fn try_out(tab: BrowserTab, phrase: Str) {
  tab.set_frame_rate(4)
  tab.type("Your phrase", phrase)
  let_her_pull(tab)
}

pub fn let_her_pull(tab: BrowserTab) {
  tab.click("Let the ferry pull")
  wait(12s)
}

pub fn report_of(tab: BrowserTab) -> Text { text_at(tab, ".report p") }

// All that the mate has to say in the harbor, once any search is over.
pub fn mate_says(tab: BrowserTab) -> Text {
  wait(50ms)
  text_at(tab, "#harbor .mate [role=status]")
}

pub fn ask_mate(tab: BrowserTab) -> Text {
  phrase = tab.value("Your phrase")
  tab.click("Ask the mate")
  expect tab.value("Your phrase") == phrase
  mate_says(tab)
}

// The berth's tries, latest first, each with its grip.
pub fn tries_in(tab: BrowserTab) -> List<Text> {
  grips = tab.texts(css(".tries .grip"))
  phrases = tab.texts(css(".tries li button"))
  List.filled_by(grips.size, i => "{phrases[i]}, {grips[i]}")
}

// The medal beside each lesson or sailing.
pub fn medals_in(tab: BrowserTab) -> List<Text> {
  List.filled_by(tab.count(css(".segmented button")), i => {
    medal = css(".segmented button:nth-of-type({i + 1}) .medal")
    if tab.count(medal) == 0 { "none" } else { tab.attribute(medal, "aria-label") else "unnamed" }
  })
}

// Copies the day's results, and gives one line. The heading is line 0, and dawn is line 1.
pub fn result_line(tab: BrowserTab, line: Int) -> Text {
  tab.click("Copy results")
  (tab.copied() else panic("nothing was copied")).lines()[line]
}

// The selector of the chart's letter at this place, counting from 0.
pub fn tile_at(place: Int) -> Text { ".chart g:nth-of-type({place + 1})" }

// The selector of a day in the tide table, such as "Feb 12".
pub fn box_for(day: Str) -> Text { ".day[aria-label^='{day},']" }

// The text of the one element that this selector matches.
pub fn text_at(tab: BrowserTab, selector: Str) -> Text {
  [text] = tab.texts(css(selector)) else panic("{selector} doesn't match just one element")
  text
}

// An attribute of each element that this selector matches, in the page's order.
pub fn attributes_at(tab: BrowserTab, selector: Str, name: Str) -> List<Text> {
  List.filled_by(tab.count(css(selector)), i => {
    tab.attribute(css(":nth-child({i + 1} of {selector})"), name)
      else panic("{selector} has no {name}")
  })
}

// The numbers in an SVG path or transform.
pub fn numbers_in(written: Str) -> List<F64> {
  var spaced = ""
  for char in written.chars {
    if char == '-' { spaced.push(' ') }
    spaced.push_char(if char is '0'..='9' | '.' | '-' { char } else { ' ' })
  }

  spaced.words().list().map(word => word.to_float() else panic("{word} isn't a number"))
}
