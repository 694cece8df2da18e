// The things that a deckhand can be set to do.
import time { Date }

import ./berth { Berth }
import ./timetable { Sailing, berth_for }

// The practice rope takes any letters, and has no tide to hold against.
pub type Job = sailing(day: Date, sailing: Sailing) | practice

pub fn Job.berth(self) -> Berth? {
  match self {
    :sailing(day, sailing) => berth_for(day, sailing)
    :practice => none
  }
}

// Saved logbooks are keyed by these names, so they mustn't change.
pub fn Job.log_name(self) -> Text {
  match self {
    :sailing(day, sailing) => "{day} {sailing.name}"
    :practice => "practice"
  }
}

// The job that follows this one, once it has been done.
pub fn Job.next(self) -> Job? {
  match self {
    :sailing(day, sailing) => :sailing(day, try Sailing.all.get(Int(sailing) + 1))
    :practice => none
  }
}
