// The record of what a player has tried at each berth, which is saved in their browser.
import json { Json }

import ./berth { Outcome, Trial }

// `hints` is how many words of the bosun's phrase the player has asked to see.
pub data Entry { trials: List<Trial> = [], hints: u8 = 0 }
Entry is Json

pub data Logbook { entries: Map<Text, Entry> = Map() }
Logbook is Json

pub fn Logbook.entry(self, berth_name: Str) -> Entry { @entries.get(berth_name) else Entry {} }

pub fn Logbook.record(edit self, berth_name: Str, trial: Trial) {
  @entries.get_or_insert(berth_name, Entry {}).record(trial)
}

// A phrase that's pulled a second time is still only one try.
fn Entry.record(edit self, trial: Trial) {
  claim @trials == if old @trials.has(trial) { old @trials } else { old @trials + [trial] }
  claim @hints == old @hints

  if not @trials.has(trial) { @trials.push(trial) }
}

pub fn Logbook.note_hints(edit self, berth_name: Str, hints: u8) {
  edit entry = @entries.get_or_insert(berth_name, Entry {})
  entry.hints = max(entry.hints, hints)
}

// The best that has come of any try, so that a later, worse one takes nothing away.
pub fn Entry.standing(self) -> Outcome? {
  claim (result is none) == @trials.is_empty()
  claim if result is some(best) {
    @trials.any(trial => trial.outcome == best)
      and every trial in @trials { Int(trial.outcome) <= Int(best) }
  }

  @trials.max_by(trial => Int(trial.outcome))?.outcome
}

pub fn Entry.has_held(self) -> Bool { @standing() is some(:moored | :perfect) }

pub fn Entry.best_trial(self) -> Trial? { @trials.max_by(trial => trial.grip) }
