// Moves a chain of points to a new shape, as if each were on a spring.
import ./points { Point, point }

pub type Motion { pub readonly chain: List<Point>, speeds: List<Point> }
  claim @speeds.size == @chain.size

pub fn Motion.resting_at(take chain: List<Point>) -> Motion {
  Motion { speeds: List.filled(chain.size, point(0.0, 0.0)), chain }
}

// The springs are a little underdamped, so the rope overshoots and swings back. A higher `pace`
// makes them quicker.
pub fn Motion.advance(edit self, target: [Point], pace: F64, seconds: F64) {
  // A long step would make the springs unstable, so a slow frame is taken in several.
  steps = (seconds * 120.0).ceil().to_int_clamped(1, 120)
  step = min(seconds, 1.0) / F64(steps)
  for _ in 0..steps {
    for i in 0..@chain.size {
      pull = target[i].minus(@chain[i]).times(pace * pace).minus(@speeds[i].times(1.4 * pace))
      @speeds[i] = @speeds[i].plus(pull.times(step))
      @chain[i] = @chain[i].plus(@speeds[i].times(step))
    }
  }
}

pub fn Motion.has_reached(self, target: [Point]) -> Bool {
  for i, at in @chain {
    if at.distance_to(target[i]) > 0.3 or @speeds[i].length() > 3.0 { return false }
  }

  true
}
