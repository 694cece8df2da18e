import test_tabs { BrowserTab, css, open_tab, role, wait }

import ../helpers {
  attributes_at, numbers_in, open_practice, open_today, report_of, tile_at, try_out,
}
import ../shapes/points { point }

with test_tabs

// The first and the last point of a path. For a transform, they're both where it moves things to.
fn ends_of(written: Str) -> (Point, Point) {
  numbers = numbers_in(written)
  (point(numbers[0], numbers[1]), point(numbers[numbers.size - 2], numbers[numbers.size - 1]))
}

fn places_of(tab: BrowserTab, selector: Str) -> List<Point> {
  attributes_at(tab, selector, "transform").map(moved => ends_of(moved).0)
}

// The places of the two letters that each of these pinches joins.
fn joined_by(tab: BrowserTab, selector: Str) -> List<(Int, Int)> {
  beads = places_of(tab, ".bead")
  attributes_at(tab, selector, "d").map(path => {
    (from, to) = ends_of(path)
    (place_among(beads, from), place_among(beads, to))
  })
}

fn place_among(beads: [Point], at: Point) -> Int { beads.find(at) else panic("no letter is there") }

const bollard = point(70.0, 384.0)

test "the rope runs unbroken from the bollard, through each letter in turn, to the ferry" {
  (section, phrase) = each(
    ("Lessons", "onion"),
    ("Today’s tide", "hoist honest"),
    ("Practice", "honest sheet and hoists"),
  )

  tab = open_today()
  tab.set_frame_rate(4)
  tab.click(section)
  tab.type("Your phrase", phrase)
  wait(3s)
  stops = [bollard] + places_of(tab, ".bead") + places_of(tab, ".ferry")
  spans = attributes_at(tab, ".hemp", "d").map(path => ends_of(path))
  expect spans.size == stops.size - 1
  for i in 1..stops.size { expect spans.has((stops[i - 1], stops[i])) }
}

test "the loop that's said to run out is the one that goes, on the rope and on the chart" {
  tab = open_practice()
  tab.set_frame_rate(4)
  tab.type("Your phrase", "aa onion ee")
  wait(3s)
  a = (0, 1)
  o = (2, 5)
  n = (3, 6)
  e = (7, 8)
  expect joined_by(tab, ".pinch") == [a, o, n, e]
  tab.press("enter")
  wait(1s)
  expect report_of(tab).starts_with("The E loop") and joined_by(tab, ".slipping") == [e]
  wait(900ms)
  expect report_of(tab).starts_with("The A loop") and joined_by(tab, ".slipping") == [a]
  expect joined_by(tab, ".pinch") == [a, o, n]
  expect attributes_at(tab, ".gone", "class") == ["bracket twine-3 gone"]
  wait(3s)
  expect joined_by(tab, ".pinch") == [o, n]
  expect attributes_at(tab, ".gone", "class") == ["bracket twine-0 gone", "bracket twine-3 gone"]
  expect tab.is_visible(role(:img, "A rope with 2 loops, from the quay to a ferry"))
}

test "a rope that holds stays on the bollard, and one that doesn't goes off with the ferry" {
  tab = open_today()
  try_out(tab, "honest sheet")
  expect ends_of(attributes_at(tab, ".hemp", "d")[0]).0 == bollard and tab.count(css(".pinch")) == 4
  moored_at = places_of(tab, ".ferry")[0]

  try_out(tab, "bait bitter")
  expect ends_of(attributes_at(tab, ".hemp", "d")[0]).0.x > bollard.x + 100.0
  expect places_of(tab, ".ferry")[0].x > moored_at.x + 100.0 and tab.count(css(".pinch")) == 0
  expect tab.is_visible(role(:img, "A ferry drifts away, trailing her rope"))
}

test "pointing at a letter on the rope dims just the loops that its own doesn't grip" {
  tab = open_practice()
  tab.set_frame_rate(4)
  tab.type("Your phrase", "honest sheet oo")
  wait(3s)
  tab.hover(css(":nth-child(5 of .bead)"))
  expect report_of(tab) == "The S loop grips T."
  expect joined_by(tab, ".pinch.aside") == [(0, 7), (3, 8), (1, 11)]
}

// On a phone, this phrase's last letter settles where the rope's one spare place is.
test "the dot for a spare place doesn't blot out a letter" {
  tab = open_today()
  tab.set_frame_rate(4)
  tab.resize(390, 800)
  tab.click("Noon")
  tab.type("Your phrase", "knot briny delta")
  wait(3s)
  letter = tab.bounding_box(css(":nth-child(14 of .bead) text"))
  expect tab.bounding_box(css(".spare")).overlaps(letter)
  expect tab.count(css(".spare ~ .bead")) == 14
}

// An SVG paints its parts in order, so this holds wherever the tangle puts them. tangle.tests keeps
// the letters off each other, and a rope that's adrift is meant to sink into the waves.
test "nothing but the waves is painted over the letters, at any stage of a pull" {
  tab = open_today()
  tab.set_frame_rate(2)
  tab.click(each("Dawn", "Practice"))
  tab.type("Your phrase", each("green", "hoist sheet", "hoist honest"))
  tab.hover(css(tile_at(3)))
  expect tab.count(css(".trace")) == 1
  on_top = css(".bead ~ :not(.bead), .rope ~ :not(.waves)")
  expect tab.count(on_top) == 0
  tab.press("enter")
  for _ in 0..8 {
    wait(500ms)
    expect tab.count(css(".rope > .bead")) >= 4 and tab.count(on_top) == 0
  }
}

// Whether what's painted on top at this point of the picture matches the selector.
fn shows_at(tab: BrowserTab, at: Point, selector: Str) -> Bool {
  tab.point_at(css("#harbor > svg"), at.x, at.y)
  tab.count(css("{selector}:hover")) > 0
}

// The point that's this far to one side of halfway between two others.
fn beside(from: Point, to: Point, distance: F64) -> Point {
  from.toward(to, 0.5).plus(to.minus(from).turned().times(distance / from.distance_to(to)))
}

test "the rope shows between ONION's letters from the first frame, and then they're pinched" {
  tab = open_tab("/")
  beads = places_of(tab, ".bead")
  expect beads.size == 5 and beads[0].distance_to(beads[3]) > 300.0
  for i in 1..5 {
    across = [-4.0, 0.0, 4.0].map(distance => beside(beads[i - 1], beads[i], distance))
    expect across.any(at => shows_at(tab, at, ":is(.edge, .hemp, .twists)"))
  }

  wait(2s)
  settled = places_of(tab, ".bead")
  expect shows_at(tab, beside(settled[0], settled[3], 19.0), ".pinch.twine-0")
  expect shows_at(tab, beside(settled[1], settled[4], 19.0), ".pinch.twine-1")
}

// The rope is 12.5 wide, so a pinch has to be under a third of that. Letters are apart if there's
// more than a sliver between their beads, whose middles are 30 apart when they touch.
test "in every frame, a pinch is thin while its letters are apart, and whole once they've met" {
  set_time_limit(120s)
  (before, after) = each(("", "hoist honest"), ("hoist honest", "honest sheet"), ("noon", "onion"))
  tab = open_practice()
  tab.resize(each(390, 1280), 800)
  tab.paste("Your phrase", before)
  tab.set_frame_rate(10)
  wait(2s)
  tab.type("Your phrase", after)
  var times_apart = 0
  for _ in 0..6 {
    for i, path in attributes_at(tab, ".pinch", "d") {
      (from, to) = ends_of(path)
      if from.distance_to(to) < 35.0 { continue }
      times_apart += 1
      expect not shows_at(tab, beside(from, to, 2.0), ":nth-child({i + 1} of .pinch)")
    }

    wait(100ms)
  }

  expect times_apart > 0
  wait(2s)
  for path in attributes_at(tab, ".pinch", "d") {
    (from, to) = ends_of(path)
    expect shows_at(tab, beside(from, to, 19.0), ".pinch")
  }
}
