import test_tabs { BrowserTab, becomes_true, css, open_blank_tab, wait }

import ./helpers { attributes_at, january, open_practice, open_today, report_of, tile_at }

with test_tabs

test "pointing at either end of a loop says what it grips" {
  tab = open_practice()
  tab.type("Your phrase", "honest sheet oo")

  // The loops are S (4, 6), H (0, 7), E (3, 8), T (5, 10) and O (1, 11).
  tab.hover(css(tile_at(10)))
  expect report_of(tab) == "The T loop grips S, H and E."
  expect tab.count(css(".trace")) == 1 and tab.count(css(".pinch.aside")) == 1
  tab.hover(css(tile_at(4)))
  expect report_of(tab) == "The S loop grips T." and tab.count(css(".bracket.aside")) == 3
  tab.hover(css(tile_at(2)))
  expect report_of(tab) == "5 loops on the rope." and tab.count(css(".trace")) == 0
}

test "a traced loop may be loose, and may be typed away" {
  tab = open_practice()
  tab.type("Your phrase", "noon")
  tab.hover(css(tile_at(0)))
  expect report_of(tab) == "The N loop grips nothing, so it will run out."
  tab.press("backspace")
  expect report_of(tab) == "1 loop on the rope."
  tab.press("n")
  expect report_of(tab) == "2 loops on the rope."
}

test "a loop can be traced with the keyboard alone" {
  tab = open_practice()
  tab.type("Your phrase", "onion")
  var said = List<Text>()
  for _ in 0..6 {
    said.push(report_of(tab))
    tab.press("shift+tab")
  }

  expect said.has("The O loop grips N.")
}

// What the commentary says, and which loop is picked out on the rope.
fn trace_shown(tab: BrowserTab) -> (Text, List<Text>) {
  (report_of(tab), attributes_at(tab, ".trace", "class"))
}

test "the Tab key finds out just what the pointer does, before a pull and after it" {
  set_time_limit(120s)
  letters = each("old", "noonmurmuree", "bananabandana", "abcdefghijabcdefghij")
  tab = open_practice()
  tab.set_frame_rate(2)
  tab.type("Your phrase", letters)
  if each(false, true) {
    tab.press("enter")
    wait(8s)
  }

  var by_key = Set.of([trace_shown(tab)]), by_pointer = copy by_key
  tab.focus("Sound")
  while not tab.is_focused("Your phrase") {
    tab.press("tab")
    by_key.add(trace_shown(tab))
  }

  expect tab.count(css(".trace")) == 0
  for place in 0..letters.size {
    tab.hover(css(tile_at(place)))
    by_pointer.add(trace_shown(tab))
  }

  expect by_key == by_pointer and by_pointer.size == 1 + tab.count(css(".pinch"))
}

test "Tab stops once at each loop, and a tap traces one until the focus moves on" {
  tab = open_blank_tab()
  tab.add_touch_screen()
  tab.visit("/")
  tab.focus("O at 1")
  tab.press("tab")
  expect tab.is_focused("N at 2")
  tab.press("tab")
  expect tab.count(css(".chart :focus")) == 0
  tab.tap(css(tile_at(4)))
  expect report_of(tab) == "The N loop grips O."
  tab.tap("Your phrase")
  expect report_of(tab) == "2 loops on the rope."
}

// Leaves the mouse at a point of the window.
fn rest_mouse(tab: BrowserTab, x: F64, y: F64) {
  game = tab.bounding_box(css(".page"))
  tab.point_at(css(".page"), x - game.x, y - game.y)
}

test "a mouse that's left over the harbor doesn't wipe out the verdict" with Clock = january(9) {
  set_time_limit(120s)
  (x, y) = each((337.0, 410.0), (230.0, 412.0), (441.0, 238.0))
  tab = open_today()
  tab.set_frame_rate(10)
  tab.click("Night")
  tab.type("Your phrase", "TRUE PARROT TUG SPRAT")
  wait(2s)
  rest_mouse(tab, x, y)
  tab.press("enter")
  expect becomes_true(10s, () => tab.count(css(".report strong")) == 1)
  wait(10s)
  expect report_of(tab) == "A perfect hitch! A grip of 16 holds, and matches the bosun."
  expect tab.count(css(".trace, .aside")) == 0
  tab.hover(css(":nth-child(2 of .bead)"))
  expect report_of(tab).starts_with("The R loop grips") and tab.count(css(".trace")) == 1
}

fn middle_of(tab: BrowserTab, target: Str) -> (F64, F64) {
  box = tab.bounding_box(target)
  ((box.x + box.width / 2.0).round(), (box.y + box.height / 2.0).round())
}

// The ways that letters come to a place where there were none.
type Arrival = typing | pulling | resizing

fn bring_letters(tab: BrowserTab, how: Arrival) {
  match how {
    :typing => tab.paste("Your phrase", "seesaw onion")
    :pulling => tab.press("enter")
    :resizing => tab.resize(1280, 800)
  }

  wait(if how == :pulling { 7s } else { 2s })
}

fn open_before(how: Arrival) -> BrowserTab {
  tab = open_practice()
  tab.set_frame_rate(3)
  if how == :resizing { tab.resize(1500, 1000) }
  tab.focus("Your phrase")
  if how != :typing { bring_letters(tab, :typing) }
  tab
}

// The first tab finds where a letter will end up, so that the mouse can wait for it in the second.
test "a letter that comes to a resting mouse traces nothing, until the player points at it" {
  set_time_limit(120s)
  (how, kind) = each(
    (Arrival.typing, ".bead"),
    (Arrival.typing, ".tile"),
    (Arrival.pulling, ".bead"),
    (Arrival.resizing, ".bead"),
    (Arrival.resizing, ".tile"),
  )

  (place, name, is_by_click) = each((6, "O", false), (10, "N", true))
  letter = ":nth-child({place + 1} of {kind})"
  untouched = open_before(how)
  bring_letters(untouched, how)
  (x, y) = middle_of(untouched, css(letter))
  said = report_of(untouched)
  untouched.close()

  tab = open_before(how)
  rest_mouse(tab, x, y)
  expect tab.count(css(":is(.bead, .tile):hover")) == 0
  always(() => tab.count(css(".trace")) == 0, () => bring_letters(tab, how))

  // Some browsers tell of a move that went nowhere.
  rest_mouse(tab, x, y)
  expect tab.count(css("{letter}:hover")) == 1 and tab.count(css(".trace")) == 0
  expect report_of(tab) == said
  if is_by_click { tab.pointer_down() } else { rest_mouse(tab, x + 1.0, y) }
  expect report_of(tab).starts_with("The {name} loop grips") and tab.count(css(".trace")) == 1
}
