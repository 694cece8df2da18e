import test_tabs { css }

import ../helpers { open_practice }

with test_tabs

test "the chart has a bracket for each loop, and a mark for each grip" {
  tab = open_practice()
  expect tab.attribute(css(".chart"), "aria-label") == "Chart: no loops"
  tab.type("Your phrase", "port storm")
  expect tab.texts(css(".tile.paired")).join("") == "ORTTOR"
  expect tab.count(css(".bracket")) == 3 and tab.count(css(".crossing")) == 1
  expect tab.attribute(css(".chart"), "aria-label")
    == "Chart of loops: T from 4 to 6, O from 2 to 7, R from 3 to 8"
}

test "ONION's one mark is where N's bracket rises through O's" {
  tab = open_practice()
  tab.type("Your phrase", "onion")
  mark = tab.bounding_box(css(".crossing"))
  first_n = tab.bounding_boxes(css(".tile"))[1]
  over_o = tab.bounding_boxes(css(".bracket"))[0]
  expect (mark.x + mark.width / 2.0).is_near(first_n.x + first_n.width / 2.0, 1.0)
  expect mark.y < over_o.y < mark.y + mark.height
}
