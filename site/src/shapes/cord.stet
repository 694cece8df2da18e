// Turns a chain of points into the SVG paths of a smooth, twisted rope.
import ./points { Point }
import ./tangle { links_per_span }

const twist_spacing = 8.0

// One link of the chain, as a cubic Bézier curve that joins its neighbors smoothly.
data Curve { from: Point, lead: Point, trail: Point, to: Point }

fn curve_of(chain: [Point], link: Int) -> Curve {
  (from, to) = (chain[link], chain[link + 1])
  lead = from.plus(to.minus(chain[max(link - 1, 0)]).times(1.0 / 6.0))
  trail = to.minus(chain[min(link + 2, chain.size - 1)].minus(from).times(1.0 / 6.0))
  Curve { from, lead, trail, to }
}

// The ends of a short, straight line that touches the curve, this share of the way along it.
fn Curve.tangent(self, share: F64) -> (Point, Point) {
  middle = @lead.toward(@trail, share)
  first = @from.toward(@lead, share).toward(middle, share)
  (first, middle.toward(@trail.toward(@to, share), share))
}

// The middle of the rope, from the start of one span to the start of a later one.
pub fn center_line(chain: [Point], first_span: Int, end_span: Int) -> Text {
  var path = "M{chain[first_span * links_per_span].written()}"
  for link in first_span * links_per_span..end_span * links_per_span {
    curve = curve_of(chain, link)
    path.add("C{curve.lead.written()} {curve.trail.written()} {curve.to.written()}")
  }

  path
}

// The slanting strokes that show how the strands of one span are laid.
pub fn twists(chain: [Point], span: Int) -> Text {
  var path = ""
  for link in span * links_per_span..(span + 1) * links_per_span {
    curve = curve_of(chain, link)
    count = (curve.from.distance_to(curve.to) / twist_spacing).round().to_int_clamped(1, 20)
    for twist in 0..count {
      share = (F64(twist) + 0.5) / F64(count)
      (behind, ahead) = curve.tangent(share)
      along = ahead.minus(behind).times(1.0 / max(behind.distance_to(ahead), 0.01))
      slant = along.times(2.6).plus(along.turned().times(3.8))
      middle = behind.toward(ahead, share)
      path.add("M{middle.minus(slant).written()}L{middle.plus(slant).written()}")
    }
  }

  path
}
