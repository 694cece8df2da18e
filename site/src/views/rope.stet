// The rope, its pinches and its letters, drawn along a chain of points.
import ../deck
import ../pull
import ../rules/loops { Loop }
import ../shapes/cord
import ../shapes/points { Point }
import ../shapes/tangle { Rope, bead_radius, point_of }
import ../tracing
import ./pointing

// Pinched beads touch, but they part a little as the rope swings, which mustn't open their pinch.
const closed_within = 2.0 * bead_radius + 4.0

pub view RopeDrawing(chain: [Point], rope: Rope, is_tied: Bool) {
  <g class="rope">
    // Drawing every other span first makes the rope weave over and under itself.
    for span in 0..=rope.length by 2 { <Span chain={chain} span={span}/> }
    for span in 1..=rope.length by 2 { <Span chain={chain} span={span}/> }
    if is_tied { <Turns at={chain[0]}/> }
    for place in rope.letter_count..rope.length {
      at = chain[point_of(place)]
      <circle class="spare" cx={at.x} cy={at.y} r="5"/>
    }
    for number, one in deck.loops key one.end {
      if tracing.traced == one and rope.loops.has(one) {
        <path class="trace twine-{number}" d={cord.center_line(chain, one.start + 1, one.end + 1)}/>
      }
    }
    for number, one in deck.loops key one.end {
      if rope.loops.has(one) { <Pinch chain={chain} one={one} number={number}/> }
    }
    // The letters come last, so that nothing is painted over them.
    for place, letter in deck.letters key place {
      <pointing.Letter
        place={place}
        class="bead"
        transform="translate({chain[point_of(place)].written()})"
      >
        <circle r={bead_radius - 1.0}/>
        <text y="6.5">{capital(letter)}</text>
      </pointing.Letter>
    }
  </g>
}

pub fn capital(letter: u8) -> Text { "{Char(letter)}".upper_ascii() }

view Span(chain: [Point], span: Int) {
  line = cord.center_line(chain, span, span + 1)

  <path class="edge" d={line}/>
  <path class="hemp" d={line}/>
  <path class="twists" d={cord.twists(chain, span)}/>
}

// The turns of rope that go round the bollard.
view Turns(at: Point) {
  <g transform="translate({at.written()})">
    for turn in 0..2 {
      <rect class="turn" x="-16" y={8 * turn - 7} width="32" height="9" rx="4.5"/>
    }
  </g>
}

// A pinch is only a thread until its letters meet, so that it doesn't hide the rope between them.
view Pinch(chain: [Point], one: Loop, number: Int) {
  (from, to) = (chain[point_of(one.start)], chain[point_of(one.end)])

  <path
    class="pinch twine-{number}"
    class.closed={from.distance_to(to) < closed_within}
    class.aside={tracing.is_aside(one)}
    class.slipping={pull.slipping == one}
    d="M{from.written()}L{to.written()}"
  />
}
