// A day's results as text to send to a friend. It gives no words away.
import time { Date }

import ./gale
import ./jobs { Job }
import ./logbook { Entry, Logbook }
import ./timetable { Sailing }

pub fn summary_of(book: Logbook, day: Date) -> Text {
  lines = Sailing.all.map(sailing => {
    "{sailing.title}: {result_of(book.entry(Job.sailing(day, sailing).log_name()))}"
  })

  weather = if gale.blows_on(day) { ", in a gale" } else { "" }
  "A Hitch in the Word, {day}{weather}\n{lines.join("\n")}"
}

fn result_of(entry: Entry) -> Text {
  (some(best), some(standing)) = (entry.best_trial(), entry.standing()) else return "not tried"

  // The try with the most grip may be adrift in a gale, where an earlier one held without it.
  sign = match standing {
    :adrift => "🌊"
    :moored => "⚓"
    :perfect => "⭐"
  }

  tries = entry.trials.size.with_noun("try", "tries")
  help = if entry.hints > 0 { ", {Int(entry.hints).with_noun("hint", "hints")}" } else { "" }
  nudged = entry.nudged.size
  nudges = if nudged > 0 { ", {nudged.with_noun("nudge", "nudges")}" } else { "" }
  "{sign} grip {best.grip}, {tries}{help}{nudges}"
}
