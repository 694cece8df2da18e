import test_tabs { BoundingBox, css, open_tab, wait }

with test_tabs

test "letters go on the rope as they're typed, and matching ones are pinched" {
  tab = open_tab("/")
  expect tab.count(css(".bead")) == 0 and tab.count(css(".spare")) == 20
  tab.type("Your phrase", "Port storm")
  expect tab.texts(css(".bead")).join("") == "PORTSTORM"
  expect tab.count(css(".pinch")) == 3 and tab.count(css(".spare")) == 11
}

fn are_touching(a: BoundingBox, b: BoundingBox) -> Bool {
  (a.x - b.x).hypot(a.y - b.y) < 1.15 * a.width
}

test "the rope curls until the matching letters touch" {
  tab = open_tab("/")
  tab.type("Your phrase", "onion")
  wait(2s)
  beads = tab.bounding_boxes(css(".bead"))
  expect are_touching(beads[0], beads[3]) and are_touching(beads[1], beads[4])
  expect not are_touching(beads[0], beads[1]) and not are_touching(beads[2], beads[3])
}

test "the chart has a bracket for each loop, and a mark for each grip" {
  tab = open_tab("/")
  expect tab.attribute(css(".chart"), "aria-label") == "Chart: no loops"
  tab.type("Your phrase", "port storm")
  expect tab.texts(css(".tile.paired")).join("") == "ORTTOR"
  expect tab.count(css(".bracket")) == 3 and tab.count(css(".crossing")) == 1
  expect tab.attribute(css(".chart"), "aria-label")
    == "Chart of loops: T from 4 to 6, O from 2 to 7, R from 3 to 8"
}

test "ONION's one mark is where N's bracket rises through O's" {
  tab = open_tab("/")
  tab.type("Your phrase", "onion")
  mark = tab.bounding_box(css(".crossing"))
  first_n = tab.bounding_boxes(css(".tile"))[1]
  over_o = tab.bounding_boxes(css(".bracket"))[0]
  expect (mark.x + mark.width / 2.0).is_near(first_n.x + first_n.width / 2.0, 1.0)
  expect mark.y < over_o.y < mark.y + mark.height
}
