// Lays a rope out as a tangle. The rope is a chain of points, which is first curled once for each
// loop, and is then left to settle like a stiff cord. The same loops always give the same shape.
// The strengths of the forces were chosen by eye.
import math { tau }

import ../rules/loops { Loop }
import ./points { Point, heading, point }
import ./stage { Mooring }

// A span is the rope between one letter and the next, and has this many links.
pub const links_per_span = 6

// Each letter is drawn on a bead, and two beads that are pinched together just touch.
pub const bead_radius = 15.0

const settling_rounds = 220
const finishing_rounds = 16
const longest_span = 175.0
const shortest_loop = 200.0

// These are the length of each of a span's links, and the angle that the rope turns at each.
data Span { link: F64, turn: F64 }

fn Span.is_in_a_loop(self) -> Bool { @turn > 0.0 }

// Which of the chain's points carries the letter at this place.
pub fn point_of(place: Int) -> Int { (place + 1) * links_per_span }

// The rope has room for `length` letters. `slack` is 1 if it lies easy, and less if it's pulled.
pub data Rope { length: Size, letter_count: Size = 0, loops: List<Loop> = [], slack: F64 = 1.0 }

pub fn lay_out(rope: Rope, mooring: Mooring) -> List<Point> {
  require rope.letter_count <= rope.length

  spans = spans_for(rope, mooring)
  partners = partners_on(rope)
  var chain = curled(spans, mooring)
  var before = copy chain
  for round in 0..settling_rounds {
    left = 1.0 - F64(round) / F64(settling_rounds)
    coast(edit chain, edit before, 0.9 * min(1.0, 4.0 * left))
    keep_lengths(edit chain, spans)
    stiffen(edit chain, spans)
    part_strands(edit chain, spans)
    swell(edit chain, spans)
    space_letters(edit chain, partners)
    confine(edit chain, spans, mooring)
    pinch(edit chain, rope.loops)
  }

  // Where the forces disagree, the letters' being readable comes first.
  for _ in 0..finishing_rounds {
    space_letters(edit chain, partners)
    pinch(edit chain, rope.loops)
  }

  chain
}

fn spans_for(rope: Rope, mooring: Mooring) -> List<Span> {
  // Each span takes its curl from the smallest loop that it's part of.
  loop_sizes = List.filled_by(rope.length + 1, span => {
    rope.loops.filter(one => one.start < span <= one.end).map(one => F64(one.end - one.start)).min()
  })

  room = mooring.bottom_right.minus(mooring.top_left)
  curled_count = F64(loop_sizes.count(size => size is not none))
  usual = min(longest_span, 1.3 * (room.x * room.y / (curled_count + 1.0)).sqrt())
  links = F64(links_per_span)

  // The spans outside the loops are too short to reach, which keeps them taut.
  taut = 0.25 * mooring.shore_end.distance_to(mooring.ferry_end) / F64(loop_sizes.size)
  loop_sizes.map(found => {
    size = found else return Span { link: taut / links, turn: 0.0 }
    Span { link: rope.slack * max(usual, shortest_loop / size) / links, turn: tau / size / links }
  })
}

// A first guess, which follows each span's curl and is then skewed to end at the ferry. It's
// arched, so that a rope that's crowded with letters bows upward.
fn curled(spans: [Span], mooring: Mooring) -> List<Point> {
  var chain: List<Point> = [mooring.shore_end], at = mooring.shore_end, angle = 0.0
  for span in spans {
    for _ in 0..links_per_span {
      angle = if span.is_in_a_loop() { angle - span.turn } else { 0.0 }
      at = at.plus(heading(angle).times(span.link))
      chain.push(at)
    }
  }

  miss = mooring.ferry_end.minus(at)
  List.filled_by(chain.size, i => {
    along = F64(i) / F64(chain.size - 1)
    chain[i].plus(miss.times(along)).minus(point(0.0, 200.0 * along * (1.0 - along)))
  })
}

// Each point keeps a share of its speed, so that the chain settles in fewer rounds.
fn coast(edit chain: List<Point>, edit before: List<Point>, share: F64) {
  for i in 0..chain.size {
    now = copy chain[i]
    chain[i] = now.toward(before[i], -share)
    before[i] = now
  }
}

fn keep_lengths(edit chain: List<Point>, spans: [Span]) {
  for i in 0..chain.size - 1 {
    span = spans[i / links_per_span]
    hold_at(edit chain, i, i + 1, span.link, if span.is_in_a_loop() { 0.4 } else { 0.15 })
  }
}

// Each point is drawn to where it would lie if its span curled evenly.
fn stiffen(edit chain: List<Point>, spans: [Span]) {
  for i in 1..chain.size - 1 {
    turn = (spans[(i - 1) / links_per_span].turn + spans[i / links_per_span].turn) / 2.0
    bulge = chain[i + 1].minus(chain[i - 1]).turned().times(turn / 4.0)
    nudge = chain[i - 1].toward(chain[i + 1], 0.5).plus(bulge).minus(chain[i]).times(0.2)
    chain[i - 1] = chain[i - 1].minus(nudge)
    chain[i] = chain[i].plus(nudge.times(2.0))
    chain[i + 1] = chain[i + 1].minus(nudge)
  }
}

// Strands may cross, but they're eased off each other, and more firmly off a letter.
fn part_strands(edit chain: List<Point>, spans: [Span]) {
  clearance = 2.0 * bead_radius
  for a in 0..chain.size - 1 {
    if not spans[a / links_per_span].is_in_a_loop() { continue }
    for b in a + 4..chain.size {
      dx = chain[a].x - chain[b].x
      dy = chain[a].y - chain[b].y
      if dx * dx + dy * dy >= clearance * clearance { continue }
      has_letter = a % links_per_span == 0 or b % links_per_span == 0
      hold_at(edit chain, a, b, clearance, if has_letter { 0.12 } else { 0.04 })
    }
  }
}

// The letters in a tangle push each other from afar, which opens it up.
fn swell(edit chain: List<Point>, spans: [Span]) {
  for end in 0..spans.size - 1 {
    for start in 0..end {
      if not spans[start + 1].is_in_a_loop() or not spans[end].is_in_a_loop() { continue }
      (a, b) = (point_of(start), point_of(end))
      distance = chain[a].distance_to(chain[b])
      hold_at(edit chain, a, b, distance + 4.0 * spans[end].link / (distance + bead_radius), 1.0)
    }
  }
}

// No letter may cover another. A pinched pair is pushed from its middle, since two pairs that lay
// across each other would otherwise jam. A single letter counts as its own partner.
fn space_letters(edit chain: List<Point>, partners: [Int]) {
  clearance = 2.7 * bead_radius
  for end in 0..partners.size {
    for start in 0..end {
      (a, b) = (point_of(start), point_of(end))
      overlap = clearance - chain[a].distance_to(chain[b])
      if overlap <= 0.0 or partners[end] == start { continue }
      from = chain[a].toward(chain[point_of(partners[start])], 0.5)
      gap = chain[b].toward(chain[point_of(partners[end])], 0.5).minus(from)
      nudge = gap.times(0.25 * overlap / max(gap.length(), 0.01))
      chain[a] = chain[a].minus(nudge)
      chain[b] = chain[b].plus(nudge)
    }
  }
}

fn partners_on(rope: Rope) -> List<Int> {
  var partners = List.filled_by(rope.letter_count, place => Int(place))
  for one in rope.loops { partners.swap(one.start, one.end) }

  partners
}

// The box has well-rounded corners and soft sides, so that a loop isn't squashed flat against it.
fn confine(edit chain: List<Point>, spans: [Span], mooring: Mooring) {
  middle = mooring.top_left.toward(mooring.bottom_right, 0.5)
  for i in 1..chain.size - 1 {
    chain[i] = chain[i].clamp(mooring.top_left, mooring.bottom_right)
    if not spans[i / links_per_span].is_in_a_loop() { continue }
    x = (chain[i].x - middle.x) / (mooring.bottom_right.x - middle.x)
    y = (chain[i].y - middle.y) / (mooring.bottom_right.y - middle.y)
    way_out = (x * x * x * x + y * y * y * y).sqrt().sqrt()
    chain[i] = chain[i].toward(middle, 0.001 + 0.25 * max(0.0, way_out - 0.85))
  }

  chain[0] = mooring.shore_end
  chain[chain.size - 1] = mooring.ferry_end
}

fn pinch(edit chain: List<Point>, loops: [Loop]) {
  for one in loops {
    hold_at(edit chain, point_of(one.start), point_of(one.end), 2.0 * bead_radius, 1.0)
  }
}

// Moves two points toward being this far apart. A firmness of 1 takes them all the way.
fn hold_at(edit chain: List<Point>, a: Int, b: Int, distance: F64, firmness: F64) {
  gap = chain[b].minus(chain[a])
  now = max(gap.length(), 0.01)
  nudge = gap.times((now - distance) / now * firmness / 2.0)
  chain[a] = chain[a].plus(nudge)
  chain[b] = chain[b].minus(nudge)
}
