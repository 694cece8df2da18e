import ./points { point }

fn straight_chain() -> List<Point> { List.filled_by(13, i => point(F64(i) * 24.0, 10.0)) }

test "a span's line runs from its first point to its last" {
  line = center_line(straight_chain(), 1, 2)
  expect line.starts_with("M144.0 10.0C152.0 10.0 160.0 10.0 168.0 10.0C")
  expect line.ends_with(" 288.0 10.0")
}

// Each of the six links is 24 long, so it has three twists.
expect twists(straight_chain(), 0).bytes.count(letter => letter == 'M') == 18
