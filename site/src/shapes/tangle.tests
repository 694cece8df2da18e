import ../rules/loops { pair_off }
import ./stage { Stage, narrow_stage, stage_height, wide_stage }

// The rope has to join the shore to the ferry and stay in the picture, with every pinched pair of
// letters touching, and no other letter so near that it would hide one.
fn expect_readable(letters: [u8], rope_length: Size, on: Stage, slack: F64) {
  loops = pair_off(letters)
  mooring = if slack < 1.0 { on.mooring.strained() } else { on.mooring }
  chain = lay_out(Rope { length: rope_length, letter_count: letters.size, loops, slack }, mooring)
  expect chain.first() == mooring.shore_end and chain.last() == mooring.ferry_end
  expect chain.all(at => 0.0 < at.x < on.width and 0.0 < at.y < stage_height)
  for end in 0..letters.size {
    for start in 0..end {
      distance = chain[point_of(start)].distance_to(chain[point_of(end)])
      if loops.has(Loop { start, end }) {
        expect distance.is_near(2.0 * bead_radius, 0.01)
      } else {
        expect distance > 1.5 * bead_radius
      }
    }
  }
}

test "the extremes of tangles can be read" {
  letters = each(
    "",
    "aa",
    "onion",
    "abcdefghijklmnopqrst",
    "aaaaaaaaaaaaaaaaaaaa",
    "abcdefghijabcdefghij",
    "abcdefghijjihgfedcba",
  )

  expect_readable(letters, 20, each(wide_stage, narrow_stage), each(1.0, 0.8))
}

test "two pinches don't jam across each other" {
  expect_readable("ajjgekkcfhdjgjcbibg", 20, narrow_stage, 0.8)
}

test "any tangle can be read" (drawn: [u8; 20], count: u8, is_wide: Bool, is_pulled: Bool) {
  set_time_limit(120s)
  letters = drawn[..Int(count % 21)].map(number => 'a' + number % 13)
  on = if is_wide { wide_stage } else { narrow_stage }
  expect_readable(letters, 20, on, if is_pulled { 0.8 } else { 1.0 })
}

test "a full rope that's adrift leaves the quay, and its letters don't pile up" {
  on = each(wide_stage, narrow_stage)
  chain = on.cast_adrift(lay_out(Rope { length: 19, letter_count: 19 }, on.mooring))
  expect chain[0].x > on.mooring.shore_end.x + 90.0
  for place in 1..19 {
    expect chain[point_of(place)].distance_to(chain[point_of(place - 1)]) > 2.0 * bead_radius
  }
}
