import test_tabs { BoundingBox, css, wait }

import ../helpers { open_practice }

with test_tabs

test "letters go on the rope as they're typed, and matching ones are pinched" {
  tab = open_practice()
  expect tab.count(css(".bead")) == 0 and tab.count(css(".spare")) == 20
  tab.type("Your phrase", "Port storm")
  expect tab.texts(css(".bead")).join("") == "PORTSTORM"
  expect tab.count(css(".pinch")) == 3 and tab.count(css(".spare")) == 11
}

fn are_touching(a: BoundingBox, b: BoundingBox) -> Bool {
  (a.x - b.x).hypot(a.y - b.y) < 1.15 * a.width
}

test "the rope curls until the matching letters touch" {
  tab = open_practice()
  tab.type("Your phrase", "onion")
  wait(2s)
  beads = tab.bounding_boxes(css(".bead"))
  expect are_touching(beads[0], beads[3]) and are_touching(beads[1], beads[4])
  expect not are_touching(beads[0], beads[1]) and not are_touching(beads[2], beads[3])
}
