// Follows the width of the window, so that a phone gets a narrower picture with larger letters.
import ./shapes/stage { Stage, narrow_stage, wide_stage }

pub var is_narrow = is_narrow_now()

pub live stage: Stage = if @is_narrow { narrow_stage } else { wide_stage }

fn is_narrow_now() -> Bool { Window.size().0 < 640 }

task follow_width {
  loop {
    await Window.wait_for(["resize"])
    @is_narrow = is_narrow_now()
  }
}

pub fn prefers_stillness() -> Bool { Window.matches_media("(prefers-reduced-motion: reduce)") }
