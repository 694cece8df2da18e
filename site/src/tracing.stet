// Pointing at a loop picks it out in the tangle and on the chart, with the loops that it grips.
// views/pointing.stet hears the pointer, and the chart hears the focus.
import ./deck
import ./pull
import ./rules/loops { Loop, interlock }

// The place of the letter that the pointer or the focus last came to.
var letter_place: Int? = none

pub live traceable: List<Loop> = if pull.is_under_way or pull.outcome == :adrift {
  []
} else {
  pull.remaining
}

pub live traced: Loop? =
  @traceable.first_where(one => @letter_place == some(one.start) or @letter_place == some(one.end))

pub live gripped: List<Loop> =
  pull.remaining.filter(other => { @traced is some(one) and interlock(one, other) })

// A letter that's removed from under the pointer never hears it leave. And a pointer that has been
// left on a letter mustn't hide the verdict.
task let_go {
  restart on deck.letters, pull.step

  @letter_place = none
}

pub fn point_at(place: Int) { @letter_place = place }

// The focus may leave one letter while the pointer is on another.
pub fn leave(place: Int) {
  if @letter_place == some(place) { @letter_place = none }
}

// Whether another loop is being traced, which has nothing to do with this one.
pub fn is_aside(one: Loop) -> Bool {
  @traced is some(other) and other != one and not @gripped.has(one)
}
