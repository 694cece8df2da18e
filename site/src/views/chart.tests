import test_tabs { BrowserTab, css }

import ../helpers { attributes_at, numbers_in, open_practice, tile_at }
import ../shapes/points { Point, point }

with test_tabs

test "the chart has a bracket for each loop, and a mark for each grip" {
  tab = open_practice()
  expect tab.attribute(css(".chart"), "aria-label") == "Chart: no loops"
  tab.type("Your phrase", "port storm")
  expect tab.texts(css(".tile.paired")).join("") == "ORTTOR"
  expect tab.count(css(".bracket")) == 3 and tab.count(css(".crossing")) == 1
  expect tab.attribute(css(".chart"), "aria-label")
    == "Chart of loops: T from 4 to 6, O from 2 to 7, R from 3 to 8"
}

test "ONION's one mark is where N's bracket rises through O's" {
  tab = open_practice()
  tab.type("Your phrase", "onion")
  mark = tab.bounding_box(css(".crossing"))
  first_n = tab.bounding_boxes(css(".tile"))[1]
  over_o = tab.bounding_boxes(css(".bracket"))[0]
  expect (mark.x + mark.width / 2.0).is_near(first_n.x + first_n.width / 2.0, 1.0)
  expect mark.y < over_o.y < mark.y + mark.height
}

// The places of each loop's two letters, in the order that the loops close. This is worked out from
// the brief, and shares nothing with the rules' code.
fn pairs_in(letters: [u8]) -> List<(Int, Int)> {
  var waiting = Map<u8, Int>(), pairs = List<(Int, Int)>()
  for place, letter in letters {
    if waiting.swap_remove(letter) is some(first) {
      pairs.push((first, place))
    } else {
      waiting[letter] = place
    }
  }

  pairs
}

data Bracket { left: F64, right: F64, top: F64 }

// A bracket's path goes up, round a corner, across, round another and down.
fn read_bracket(path: Text) -> Bracket {
  [left, _, below_corner, _, _, _, rise, before_corner, _, _, run, _, _] =
    numbers_in(path) else panic("{path} isn't a bracket")
  Bracket { left, right: before_corner + run, top: below_corner + rise }
}

fn number_at(tab: BrowserTab, selector: Str, name: Str) -> F64 {
  tab.attribute(css(selector), name)?.to_float() else panic("{selector} has no number for {name}")
}

test "each bracket stands on its two letters, and there's a dot just where two of them cross" {
  set_time_limit(120s)
  letters = each(
    "honestsheetoo",
    "bananabandana",
    "aaaaaaaaaaaaaaaaaaaa",
    "abcdefghijabcdefghij",
    "abcdefghijjihgfedcba",
    "zyxzwvyuxtwsvurtsqrq",
  )

  (window, width) = each((1280, 960.0), (390, 560.0))
  tab = open_practice()
  tab.resize(window, 800)
  tab.type("Your phrase", letters)
  expect tab.texts(css(".tile")).join("") == letters.upper_ascii()
  places = List.filled_by(letters.size, place => number_at(tab, "{tile_at(place)} text", "x"))
  expect places == places.sorted() and places.all(x => 12.0 < x < width - 12.0)

  pairs = pairs_in(letters)
  brackets = attributes_at(tab, ".bracket", "d").map(read_bracket)
  expect brackets.size == pairs.size
  for number, (start, end) in pairs {
    bracket = brackets[number]
    expect bracket.left.is_near(places[start], 0.01) and bracket.right.is_near(places[end], 0.01)
    expect 5.0 < bracket.top < number_at(tab, "{tile_at(start)} rect", "y")

    // A loop has one color, on the chart and on the rope.
    for part in [
      tile_at(start),
      tile_at(end),
      ":nth-child({number + 1} of .bracket)",
      ":nth-child({number + 1} of .pinch)",
    ] {
      expect tab.count(css("{part}.twine-{number}")) == 1
    }
  }

  var crossings = List<Point>()
  for lower in brackets {
    for higher in brackets.filter(other => other.top <= lower.top) {
      for leg in [higher.left, higher.right] {
        if lower.left + 1.0 < leg < lower.right - 1.0 { crossings.push(point(leg, lower.top)) }
      }
    }
  }

  grips = pairs.sum(a => pairs.count(b => a.0 < b.0 < a.1 < b.1))
  dots = List.filled_by(tab.count(css(".crossing")), number => {
    dot = ":nth-child({number + 1} of .crossing)"
    point(number_at(tab, dot, "cx"), number_at(tab, dot, "cy"))
  })

  expect crossings.size == grips and dots.size == grips
  expect crossings.all(crossing => dots.count(dot => dot.distance_to(crossing) < 0.01) == 1)
}
