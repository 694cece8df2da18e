import test_tabs { BoundingBox, BrowserTab, css, open_blank_tab, wait }

import ./helpers { go_to, open_today, report_of, text_at, try_out }

with test_tabs

fn open_phone() -> BrowserTab {
  tab = open_blank_tab()
  tab.add_touch_screen()
  tab.resize(390, 664)
  tab.visit("/")
  tab.set_frame_rate(2)
  tab.click("Today’s tide")
  tab
}

fn scroll_to_harbor(tab: BrowserTab) {
  tab.hover(css("#harbor > svg"))
  tab.scroll_by(css("#harbor > svg"), 0.0, tab.bounding_box(css("#harbor")).y.floor())
}

fn is_on_screen(box: BoundingBox) -> Bool {
  box.x >= 0.0 and box.y >= 0.0 and box.x + box.width <= 390.0 and box.y + box.height <= 664.0
}

// Hovering fails if something else is on top.
fn expect_in_sight(tab: BrowserTab, selector: Str) {
  for i, box in tab.bounding_boxes(css(selector)) {
    expect is_on_screen(box)
    tab.hover(css(":nth-child({i + 1} of {selector})"))
  }
}

test "the page fits a small phone, and a pull brings the harbor back into sight" {
  tab = open_today()
  tab.set_frame_rate(4)
  tab.resize(320, 560)
  tab.click("Night")
  tab.type("Your phrase", "aloft wade last rower")
  expect tab.attribute(css("#harbor > svg"), "viewBox") == "0 0 560 500"
  tab.click("Let the ferry pull")
  wait(6s)
  expect not tab.overflows_horizontally(css("html"))
  expect tab.bounding_box(css("#harbor")).y > -1.0
}

test "on a phone, going on to the next sailing brings its orders into sight" {
  tab = open_today()
  tab.resize(390, 640)
  try_out(tab, "hoist honest")
  tab.click("On to noon")
  wait(1s)
  expect tab.bounding_box(css("#orders")).y > -1.0
}

test "on a phone, night's tangle and locker stay in sight together as words are picked" {
  set_time_limit(120s)
  tab = open_phone()
  tab.click("Night")
  scroll_to_harbor(tab)
  harbor = tab.bounding_box(css("#harbor"))
  for word in ["aloft", "wade", "last", "rower"] {
    tab.tap(word)
    wait(3s)
    expect_in_sight(tab, ".bead")
    expect_in_sight(tab, ".locker > button")
    expect tab.bounding_box(css("#harbor")) == harbor
  }

  expect tab.count(css(".bead")) == 18 and tab.count(css(".locker button")) == 12
}

// tangle.tests keeps every tangle inside the picture, so this holds whichever words are picked. The
// sizes are those that letters can be read at, and words tapped at.
test "on a phone, any berth's whole picture and locker are in sight together, at full size" {
  set_time_limit(120s)
  (section, berth) = each(
    ("Lessons", "4"),
    ("Today’s tide", "Dawn"),
    ("Today’s tide", "Noon"),
    ("Today’s tide", "Night"),
  )

  tab = open_phone()
  tab.click(section)
  tab.click(berth)
  scroll_to_harbor(tab)
  for word in tab.texts(css(".locker button")) {
    tab.tap(word.lower_ascii())
    wait(500ms)
    picture = tab.bounding_box(css("#harbor > svg"))
    expect is_on_screen(picture) and picture.width >= 366.0
    for box in tab.bounding_boxes(css(".locker button")) {
      expect is_on_screen(box) and not box.overlaps(picture)
      expect box.width >= 118.0 and box.height >= 44.0
    }
  }
}

test "on a phone, nothing covers the control that has the focus, even while a toast shows" {
  set_time_limit(120s)
  tab = open_phone()
  try_out(tab, "honest sheet")
  tab.click("Copy results")
  key = each("tab", "shift+tab")
  while not tab.is_focused("Sound") and not tab.is_focused("Tie HONEST SHEET again") {
    expect not tab.bounding_box(css(":focus")).overlaps(tab.bounding_box(css(".toast")))
    tab.hover(css(":focus"))
    tab.press(key)

    // Tab also stops at the panel, which is no control but the whole of the game.
    if tab.is_focused(css(".quayside")) { tab.press(key) }
  }
}

test "the locker is in the form unless the screen is narrow, and keeps its picks as it moves" {
  tab = open_phone()
  tab.tap("moon")
  for width in [640, 639, 1280] {
    tab.resize(width, 664)
    expect tab.count(css("form .locker")) == Int(width >= 640)
    expect tab.texts(css(".locker [aria-pressed=true]")) == ["moon"]
    expect tab.count(css(".chart")) == 1 and tab.texts(css(".tile")).join("") == "MOON"
  }
}

// The night of February 24 has so many pips that its gauge takes two lines.
test "on a phone, the verdict, the mate, the tangle and the locker are all in sight after a pull" {
  set_time_limit(120s)
  (day, phrase) = each(
    ("Mar 1", "aloft wade last snail"),
    ("Mar 1", "trawler aloft wade"),
    ("Feb 24", "oats flood"),
  )
  tab = open_phone()
  go_to(tab, day, "Night")
  tab.type("Your phrase", phrase)
  scroll_to_harbor(tab)
  harbor = tab.bounding_box(css("#harbor"))
  expect_in_sight(tab, ".locker > button")
  try_out(tab, phrase)
  for said in [".count", ".nudge"] {
    if said == ".nudge" { tab.tap("Ask the mate") }

    // A scroll goes by whole pixels, so it can cut a fraction of one off the sky.
    expect tab.bounding_box(css("#harbor > svg")).y > -1.0
    for selector in [".report p", said, ".mate button", ".locker > button"] {
      boxes = tab.bounding_boxes(css(selector))
      expect not boxes.is_empty() and boxes.all(box => is_on_screen(box))
    }

    // The locker mustn't move under a finger as the mate's words come and go.
    expect tab.bounding_box(css("#harbor")).height == harbor.height
  }
}

test "on a phone, a gale's sky is in sight with the rest, and hides no letter" {
  set_time_limit(120s)
  tab = open_phone()
  go_to(tab, "Feb 12", "Night")
  try_out(tab, "liner scale pier sea")
  expect report_of(tab).starts_with("Made fast!")
  expect text_at(tab, ".count") == "3 changes from the bosun’s best."
  expect tab.count(css(".bead")) == 17 and tab.count(css(".locker > button")) == 12
  expect tab.bounding_box(css("#harbor.gale > svg")).y > -1.0
  for selector in [".lightning", ".bead", ".report p", ".count", ".locker > button"] {
    boxes = tab.bounding_boxes(css(selector))
    expect not boxes.is_empty() and boxes.all(box => is_on_screen(box))
  }

  // An SVG paints its parts in order.
  expect tab.count(css(".storm ~ .rope")) == 1 and tab.count(css(".rope ~ :not(.waves)")) == 0
  expect_in_sight(tab, ".bead")
}
