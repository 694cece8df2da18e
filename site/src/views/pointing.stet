// Tells tracing.stet which letter the player points at, on the rope or on the chart.
//
// A browser says that the pointer has entered a letter that drifts under it, and some say that it
// has moved. So only a move to a new position counts, and that takes both of these views.
import ../tracing

// Where the pointer was in the window, before the move that's being heard.
var last_position: (F64, F64)? = none

// This has to be round every Letter, and the space between them. A move bubbles up to it, so a
// letter always hears of the move first.
pub view Area(children: view(), ...div) {
  <div ... on.pointermove={@last_position = position_of(event)}>children()</div>
}

// The letter at this place on the rope, whose loop is traced when it's pointed at.
pub view Letter(place: Int, children: view(), ...g) {
  <g
    ...
    on.pointermove={if @last_position != some(position_of(event)) { tracing.point_at(place) }}
    on.pointerdown={tracing.point_at(place)}
    on.pointerleave={tracing.leave(place)}
  >
    children()
  </g>
}

fn position_of(event: PointerEvent) -> (F64, F64) { (event.client_x, event.client_y) }
