// Where things stand in the picture of the harbor, which has a narrower form for phones.
import ./points { Point, point }

pub const stage_height = 500.0

const waterline = 424.0

// Where a rope's ends are, and the box that its loops have to stay in.
pub data Mooring { shore_end: Point, ferry_end: Point, top_left: Point, bottom_right: Point }

pub data Stage { width: F64, ferry_scale: F64, mooring: Mooring }

pub const wide_stage = Stage {
  width: 960.0,
  ferry_scale: 1.0,
  mooring: Mooring {
    shore_end: point(70.0, 384.0),
    ferry_end: point(700.0, 378.0),
    top_left: point(70.0, 24.0),
    bottom_right: point(730.0, 420.0),
  },
}

pub const narrow_stage = Stage {
  width: 560.0,
  ferry_scale: 0.6,
  mooring: Mooring {
    shore_end: point(36.0, 384.0),
    ferry_end: point(420.0, 406.0),
    top_left: point(16.0, 20.0),
    bottom_right: point(544.0, 410.0),
  },
}

// As the ferry pulls, she backs a little way off.
pub fn Mooring.strained(self) -> Mooring {
  Mooring { ..self, ferry_end: @ferry_end.plus(point(26.0, 0.0)) }
}

// Where a rope goes when it lets go of the quay: off with the ferry, and down into the water.
pub fn Stage.cast_adrift(self, chain: [Point]) -> List<Point> {
  drift = 160.0 * @ferry_scale
  List.filled_by(chain.size, i => {
    along = F64(i) / F64(chain.size - 1)
    straight = @mooring.shore_end.toward(@mooring.ferry_end, along)
    drop = waterline - straight.y + 7.0 * (along * 16.0).sin()
    chain[i].plus(point(drift, drop * (1.0 - along.powi(5))))
  })
}
