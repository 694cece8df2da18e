// All that lies round the rope. Its colors come from the hour's class on the picture.
import math { tau }

import ../rules/moon { Phase }
import ../shapes/stage { Stage, stage_height }

const horizon = 330.0
const wave_length = 80.0
const moon_radius = 26.0

pub view Backdrop(stage: Stage, phase: Phase, has_gale: Bool) {
  <linearGradient id="sky" x2="0" y2="1">
    <stop class="sky-top" offset="0"/>
    <stop class="sky-middle" offset="0.62"/>
    <stop class="sky-low" offset="1"/>
  </linearGradient>
  <rect width={stage.width} height={horizon + 1.0} fill="url(#sky)"/>
  <Stars width={stage.width}/>
  <g transform="translate({stage.width - 110.0} 86)">
    <g class="sun"><circle class="glow" r="58"/><circle class="glow" r="44"/><circle r="31"/></g>
    <g class="moon">
      <circle class="glow" r={moon_radius}/><path d={lit_side(phase, moon_radius)}/>
    </g>
  </g>
  <Cloud x={stage.width * 0.08} y={96.0} size={1.0}/>
  <Cloud x={stage.width * 0.66} y={176.0} size={0.7}/>
  if has_gale { <Storm/> }
  <g transform="translate(0 {horizon})">
    <path
      class="far-hills"
      d="M0 1V-46Q70-84 150-44T300-26Q360-40 450 1ZM640 1Q740-44 820-28T960-52V1Z"
    />
    <path class="near-hills" d="M0 1V-26Q60-44 120-22T250 1Z"/>
    <Lighthouse/>
  </g>
  <rect class="sea" y={horizon} width={stage.width} height={stage_height - horizon}/>
  <Waves width={stage.width} y={362.0} height={3.0} class="far"/>
  <Waves width={stage.width} y={402.0} height={5.0} class="middle"/>
}

// The water that's in front of the ferry's hull and the quay's piles.
pub view Foreground(stage: Stage) {
  <Waves width={stage.width} y={438.0} height={7.0} class="near"/>
  <Waves width={stage.width} y={472.0} height={9.0} class="nearest"/>
}

pub view Quay(stage: Stage) {
  bollard = stage.mooring.shore_end

  <g transform="translate({bollard.written()})">
    <path class="piles" d="M-58 30V120M-12 30V120M32 30V120M-58 40L-12 84M32 40L-12 84"/>
    <rect class="planks" x="-80" y="20" width="128" height="15" rx="2"/>
    <path class="bollard" d="M-14 20L-9-12H-15Q-19-25 0-25T15-12H9L14 20Z"/>
  </g>
}

// The outline of the moon's lit part, which grows from the right and then shrinks to the left.
pub fn lit_side(phase: Phase, radius: F64) -> Text {
  bulge = (tau * F64(phase) / 100.0).cos() * radius
  is_waxing = phase < 50
  rim = "A{radius} {radius} 0 0 {Int(is_waxing)} 0 {radius}"
  shadow = "A{bulge.abs().to_fixed(2)} {radius} 0 0 {Int(is_waxing == (bulge < 0.0))} 0 {-radius}"
  "M0 {-radius}{rim}{shadow}Z"
}

view Stars(width: F64) {
  <g class="stars">
    // Stepping by irrational shares of the sky scatters them without any two falling together.
    for star in 1..=60 {
      <circle
        cx={(F64(star * star) * 0.7549).floor_mod(1.0) * width}
        cy={(F64(star) * 0.618).floor_mod(1.0) * 270.0}
        r={0.7 + F64(star % 3) * 0.4}
      />
    }
  </g>
}

view Cloud(x: F64, y: F64, size: F64) {
  <g transform="translate({x} {y}) scale({size})">
    <path
      class="cloud"
      d="M0 0A18 18 0 0 1 24-22A30 30 0 0 1 80-28A22 22 0 0 1 114-16A10 10 0 0 1 122 0Z"
    />
  </g>
}

// This is all behind the rope, so that its letters stay clear. The lightning doesn't flash.
view Storm() {
  <g class="storm">
    // There's enough rain and cloud for the widest picture. A streak is a row of sliding dashes.
    for streak in 0..36 {
      <path class="rain" d="M{32 * streak} {-(streak * 37 % 60)}l-176 440"/>
    }
    <path class="lightning" d="M128 48l-26 62h18l-22 66 54-82h-20l24-46Z"/>
    for cloud in 0..8 {
      <Cloud x={F64(150 * cloud - 170)} y={F64(52 + cloud % 2 * 22)} size={1.9}/>
    }
  </g>
}

view Lighthouse() {
  <g transform="translate(44 -32)">
    <circle class="beam" cy="-47" r="15"/>
    <path class="tower" d="M-9 0L-5-42H5L9 0Z"/>
    <path class="stripes" d="M-8-10L-7-20H7L8-10ZM-6-30L-5-42H5L6-30ZM-7-51L0-58L7-51Z"/>
    <rect class="lamp" x="-4" y="-51" width="8" height="9"/>
  </g>
}

// The row is one wave wider than the picture, so that it can slide along for ever.
view Waves(width: F64, y: F64, height: F64, class: HtmlName) {
  count = (width / wave_length).to_int_clamped(0, 100) + 2
  half = wave_length / 2.0
  wave = "q{half / 2.0} {-height} {half} 0t{half} 0"

  <path
    class="waves {class}"
    d="M{-wave_length} {y}{wave.repeat(count)}V{stage_height + 10.0}H{-wave_length}Z"
  />
}
