// The same rope pulled straight, so that a person can see which loops interlock.
import ../deck
import ../pull
import ../rules/loops { Loop }
import ../screen
import ../shapes/brackets { crossings_of, levels_of }
import ../tracing
import ./pointing
import ./rope { capital }

const chart_height = 156.0
const rope_y = 128.0
const bracket_foot = 110.0

// These are the first letter's position, and the gaps between letters and between levels.
data Grid { left: F64, across: F64, up: F64 }

fn Grid.fitting(width: F64, rope_length: Size, level_count: Int) -> Grid {
  across = min(52.0, (width - 16.0) / F64(rope_length))
  up = min(32.0, 100.0 / F64(level_count))
  Grid { left: (width - across * F64(rope_length - 1)) / 2.0, across, up }
}

fn Grid.x(self, place: Int) -> F64 { @left + @across * F64(place) }

fn Grid.y(self, level: Int) -> F64 { bracket_foot - @up * F64(level) }

fn Grid.bracket(self, one: Loop, level: Int) -> Text {
  up = "M{@x(one.start)} {rope_y}V{@y(level) + 7.0}q0-7 7-7"
  "{up}H{@x(one.end) - 7.0}q7 0 7 7V{rope_y}"
}

pub view Chart() {
  live levels = levels_of(deck.loops)
  live grid = Grid.fitting(screen.stage.width, deck.rope_length, @levels.max() else 1)

  <svg
    class="chart"
    viewBox="0 0 {screen.stage.width} {chart_height}"
    role="group"
    aria-label={described()}
  >
    <path class="line" d="M0 {rope_y}H{screen.stage.width}"/>
    if deck.loops.is_empty() {
      <text class="hint" x={screen.stage.width / 2.0} y="66">
        "Matching letters will be joined here."
      </text>
    }
    for number, one in deck.loops key one.end {
      <path
        class="bracket twine-{number}"
        class.aside={tracing.is_aside(one)}
        class.gone={not pull.remaining.has(one)}
        d={@grid.bracket(one, @levels[number])}
        pathLength="1"
      />
    }
    for number, crossing in crossings_of(deck.loops) key number {
      <circle
        class="crossing"
        class.counted={number < (pull.tally else 0)}
        cx={@grid.x(crossing.place)}
        cy={@grid.y(crossing.level)}
        r="4.5"
      />
    }
    for place in 0..deck.rope_length {
      <Tile place={place} x={@grid.x(place)} width={min(34.0, @grid.across - 3.0)}/>
    }
  </svg>
}

view Tile(place: Int, x: F64, width: F64) {
  if deck.letters.get(place) is some(letter) {
    number = deck.loops.find_where(one => one.start == place or one.end == place)
    is_paired = number is some(found) and pull.remaining.has(deck.loops[found])

    // Tab stops once at each loop, on its first letter. A tap gives any letter the focus.
    is_stop = tracing.traceable.any(one => one.start == place)
    <pointing.Letter
      place={place}
      class="tile twine-{number else -1}"
      class.paired={is_paired}
      role="img"
      aria-label="{capital(letter)} at {place + 1}"
      tabindex={if is_stop { 0 } else { -1 }}
      on.focus={tracing.point_at(place)}
      on.blur={tracing.leave(place)}
    >
      <rect x={x - width / 2.0} y={rope_y - 16.0} width={width} height="32" rx="8"/>
      <text x={x} y={rope_y + 7.0}>{capital(letter)}</text>
    </pointing.Letter>
  } else {
    <circle class="room" cx={x} cy={rope_y} r="5"/>
  }
}

// What the chart shows, for someone who can't see it.
fn described() -> Text {
  if deck.loops.is_empty() { return "Chart: no loops" }
  named = deck.loops.map(one => {
    "{capital(deck.letters[one.start])} from {one.start + 1} to {one.end + 1}"
  })

  "Chart of loops: {named.join(", ")}"
}
