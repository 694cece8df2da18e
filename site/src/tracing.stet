// Pointing at a loop picks it out in the tangle and on the chart, with the loops that it grips.
import ./deck
import ./pull
import ./rules/loops { Loop, interlock }

// The place of the letter that the pointer or the focus last came to.
var pointed: Int? = none

// Where the pointer is in the window.
var pointer: (F64, F64)? = none

pub live traceable: List<Loop> = if pull.is_under_way or pull.outcome == :adrift {
  []
} else {
  pull.remaining
}

pub live traced: Loop? =
  @traceable.first_where(one => @pointed == some(one.start) or @pointed == some(one.end))

pub live gripped: List<Loop> =
  pull.remaining.filter(other => { @traced is some(one) and interlock(one, other) })

// A letter that's removed from under the pointer never hears it leave. And a pointer that has been
// left on a letter mustn't hide the verdict.
task let_go {
  restart on deck.letters, pull.step

  @pointed = none
}

pub fn point_at(place: Int) { @pointed = place }

// A browser says that the pointer has entered a letter that drifts under it, and some say that it
// has moved. So only a move to a new position counts.
pub fn move_over(place: Int, event: PointerEvent) {
  if @pointer != some((event.client_x, event.client_y)) { point_at(place) }
}

// The page calls this for every move, after any letter has heard of it.
pub fn follow(event: PointerEvent) { @pointer = (event.client_x, event.client_y) }

// The focus may leave one letter while the pointer is on another.
pub fn leave(place: Int) {
  if @pointed == some(place) { @pointed = none }
}

// Whether another loop is being traced, which has nothing to do with this one.
pub fn is_aside(one: Loop) -> Bool {
  @traced is some(other) and other != one and not @gripped.has(one)
}
