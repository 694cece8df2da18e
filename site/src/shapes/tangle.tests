import sim

import ../rules/loops { pair_off }
import ../rules/strain { running_order }
import ./stage { Stage, narrow_stage, stage_height, wide_stage }

// The rope has to join the shore to the ferry, and be legible.
fn expect_readable(letters: [u8], rope_length: Size, on: Stage, slack: F64) {
  loops = pair_off(letters)
  mooring = if slack < 1.0 { on.mooring.strained() } else { on.mooring }
  chain = lay_out(Rope { length: rope_length, letter_count: letters.size, loops, slack }, mooring)
  expect chain.first() == mooring.shore_end and chain.last() == mooring.ferry_end
  expect_legible(chain, letters.size, loops, on)
}

// The rope has to stay in the picture, with every pinched pair of letters touching, and no other
// letter so near that it would hide one.
fn expect_legible(chain: [Point], letter_count: Size, loops: [Loop], on: Stage) {
  expect chain.all(at => 0.0 < at.x < on.width and 0.0 < at.y < stage_height)
  for end in 0..letter_count {
    for start in 0..end {
      distance = chain[point_of(start)].distance_to(chain[point_of(end)])
      if loops.has(Loop { start, end }) {
        expect distance.is_near(2.0 * bead_radius, 0.01)
      } else {
        expect distance > 1.5 * bead_radius
      }
    }
  }
}

test "the extremes of tangles can be read" {
  letters = each(
    "",
    "aa",
    "onion",
    "abcdefghijklmnopqrst",
    "aaaaaaaaaaaaaaaaaaaa",
    "abcdefghijabcdefghij",
    "abcdefghijjihgfedcba",
  )

  expect_readable(letters, 20, each(wide_stage, narrow_stage), each(1.0, 0.8))
}

test "two pinches don't jam across each other" {
  expect_readable("ajjgekkcfhdjgjcbibg", 20, narrow_stage, 0.8)
}

test "any tangle can be read" (drawn: [u8; 20], count: u8, is_wide: Bool, is_pulled: Bool) {
  set_time_limit(120s)
  letters = drawn[..Int(count % 21)].map(number => 'a' + number % 13)
  on = if is_wide { wide_stage } else { narrow_stage }
  expect_readable(letters, 20, on, if is_pulled { 0.8 } else { 1.0 })
}

test "a rope of any length can be read as its loose loops run out, and afterward" (
  drawn: [u8; 20],
  spare: u8,
  gone: u8,
  is_wide: Bool,
) {
  set_time_limit(120s)
  length = sim.one_of([5, 6, 8, 11, 15, 19, 20])
  letters = drawn[..length - Int(spare % 4)].map(number => 'a' + number % 13)
  on = if is_wide { wide_stage } else { narrow_stage }
  all = pair_off(letters)
  loose = running_order(all)
  run_out = loose[..Int(gone) % (loose.size + 1)]
  rope = Rope {
    length,
    letter_count: letters.size,
    loops: all.filter(one => not run_out.has(one)),
    slack: 0.8,
  }

  expect_legible(lay_out(rope, on.mooring.strained()), letters.size, rope.loops, on)

  // Once the pull is over, the ferry eases back. If she's adrift, the rest of the loops go too.
  held = Rope { ..rope, loops: all.filter(one => not loose.has(one)) }
  expect_legible(lay_out(held, on.mooring), letters.size, held.loops, on)
  adrift = on.cast_adrift(lay_out(Rope { ..rope, loops: [] }, on.mooring))
  expect_legible(adrift, letters.size, [], on)
}

test "a full rope that's adrift leaves the quay, and its letters don't pile up" {
  on = each(wide_stage, narrow_stage)
  chain = on.cast_adrift(lay_out(Rope { length: 19, letter_count: 19 }, on.mooring))
  expect chain[0].x > on.mooring.shore_end.x + 90.0
  for place in 1..19 {
    expect chain[point_of(place)].distance_to(chain[point_of(place - 1)]) > 2.0 * bead_radius
  }
}
