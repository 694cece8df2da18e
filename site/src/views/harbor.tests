import test_tabs { BoundingBox, css, wait }

import ../helpers { go_to, january, open_practice, open_today, tile_at }

with test_tabs

test "letters go on the rope as they're typed, and matching ones are pinched" {
  tab = open_practice()
  expect tab.count(css(".bead")) == 0 and tab.count(css(".spare")) == 20
  tab.type("Your phrase", "Port storm")
  expect tab.texts(css(".bead")).join("") == "PORTSTORM"
  expect tab.count(css(".pinch")) == 3 and tab.count(css(".spare")) == 11
}

fn are_touching(a: BoundingBox, b: BoundingBox) -> Bool {
  (a.x - b.x).hypot(a.y - b.y) < 1.15 * a.width
}

test "the rope curls until the matching letters touch" {
  tab = open_practice()
  tab.type("Your phrase", "onion")
  wait(2s)
  beads = tab.bounding_boxes(css(".bead"))
  expect are_touching(beads[0], beads[3]) and are_touching(beads[1], beads[4])
  expect not are_touching(beads[0], beads[1]) and not are_touching(beads[2], beads[3])
}

test "a loop's pinch joins its two letters, and its trace runs from one to the other" {
  tab = open_practice()
  tab.type("Your phrase", "salts")
  wait(3s)
  ends = [0, 4].map(place => {
    moved = tab.attribute(css(".bead:nth-last-of-type({5 - place})"), "transform") else ""
    moved.replace("translate(", "").replace(")", "")
  })

  expect tab.attribute(css(".pinch"), "d") == "M{ends[0]}L{ends[1]}"
  tab.hover(css(tile_at(0)))
  trace_line = tab.attribute(css(".trace"), "d") else ""
  expect trace_line.starts_with("M{ends[0]}C") and trace_line.ends_with(" {ends[1]}")
}

// The moon was at its last quarter on February 28, 2027, so a little under half is lit, on the
// left.
test "the night sky has that day's moon" {
  tab = open_today()
  tab.click("Night")
  expect tab.attribute(css(".night .moon path"), "d")
    == "M0 -26A26 26 0 0 0 0 26A3.26 26 0 0 1 0 -26Z"
}

test "each sailing has its own sky, and an earlier night has its own moon" {
  tab = open_today()
  for sailing in ["Dawn", "Noon", "Night"] {
    tab.click(sailing)
    expect tab.attribute(css("#harbor"), "class") == sailing.lower_ascii()
  }

  // It was near its first quarter on February 13, so a little under half is lit, on the right.
  go_to(tab, "Feb 13", "Night")
  expect tab.is_visible("Saturday, February 13, 2027")
  expect tab.attribute(css(".night .moon path"), "d")
    == "M0 -26A26 26 0 0 1 0 26A3.26 26 0 0 0 0 -26Z"
}

test "the sky is stormy at each sailing of a gale, and not on the days beside it" {
  tab = open_today()
  for day in [25, 26, 27] {
    for sailing in ["Dawn", "Noon", "Night"] {
      go_to(tab, "Feb {day}", sailing)
      expect tab.count(css("#harbor.gale")) == Int(day == 26)
      expect tab.count(css("#harbor .storm")) == Int(day == 26)
    }
  }
}

// This dawn's tide already demands the bosun's best.
test "a gale that adds nothing is stormy, and lessons and practice never are"
    with Clock = january(22) {
  tab = open_today()
  expect tab.count(css(".gale, .storm")) == 2
  for job in ["Lessons", "2", "3", "4", "Practice"] {
    tab.click(job)
    expect tab.count(css(".gale, .storm")) == 0
  }
}
