// The things that a deckhand can be set to do.
import time { Date }

import ./berth { Berth }
import ./lessons { Lesson }
import ./timetable { Sailing, berth_for }

// The practice rope takes any letters, and has no tide to hold against.
pub type Job = lesson(Lesson) | sailing(day: Date, sailing: Sailing) | practice

pub fn Job.berth(self) -> Berth? {
  claim (result is none) == (self == :practice)

  match self {
    :lesson(lesson) => lesson.berth()
    :sailing(day, sailing) => berth_for(day, sailing)
    :practice => none
  }
}

// What's on the rope before the deckhand has touched it.
pub fn Job.opening(self) -> Text {
  if self is :lesson(lesson) { lesson.opening } else { "" }
}

// Saved logbooks are keyed by these names, so they mustn't change.
pub fn Job.log_name(self) -> Text {
  match self {
    :lesson(lesson) => "lesson {lesson.name}"
    :sailing(day, sailing) => "{day} {sailing.name}"
    :practice => "practice"
  }
}

// The job that follows this one, once it has been done.
pub fn Job.next(self, today: Date) -> Job? {
  match self {
    :lesson(lesson) => {
      following = Lesson.all.get(Int(lesson) + 1) else return :sailing(today, :dawn)
      :lesson(following)
    }
    :sailing(day, sailing) => :sailing(day, try Sailing.all.get(Int(sailing) + 1))
    :practice => none
  }
}
