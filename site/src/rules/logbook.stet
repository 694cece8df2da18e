// The record of what a player has tried at each berth. saved_log.stet has the form that's saved.
import ./berth { Outcome, Trial, rank_of }

// `hints` is how many words of the bosun's phrase the player has asked to see, and `nudged` has
// each phrase that they've asked the mate about.
pub data Entry { trials: List<Trial> = [], hints: u8 = 0, nudged: List<List<Text>> = [] }

pub type Logbook { pub readonly entries: Map<Text, Entry> = Map() }
  // Whatever is logged later, no try or nudge is lost or changed, and no hint is taken back.
  claim every method {
    every name: Text { @entry(name).follows((old self).entry(name)) }
  }

spec fn Entry.follows(self, earlier: Entry) -> Bool {
  earlier.trials.is_prefix_of(@trials)
    and earlier.hints <= @hints
    and earlier.nudged.is_prefix_of(@nudged)
}

pub fn Logbook.new() -> Logbook { Logbook {} }

pub fn Logbook.entry(self, berth_name: Str) -> Entry { @entries.get(berth_name) else Entry {} }

spec fn Logbook.differs_only_at(self, berth_name: Str, other: Logbook) -> Bool {
  every name: Text {
    name == berth_name or @entries.get(name) == other.entries.get(name)
  }
}

// Puts a berth's entry back just as it was saved, unless the berth has one already.
pub fn Logbook.restore(edit self, berth_name: Str, take entry: Entry) {
  claim @entry(berth_name) == ((old self).entries.get(berth_name) else old entry)
  claim @differs_only_at(berth_name, old self)

  if not @entries.has(berth_name) { @entries[berth_name] = entry }
}

pub fn Logbook.record(edit self, berth_name: Str, trial: Trial) {
  spec before = (old self).entry(berth_name)
  claim @entry(berth_name).trials
    == if is_repeat(trial, before.trials) { before.trials } else { before.trials + [trial] }
  claim @entry(berth_name).hints == before.hints and @entry(berth_name).nudged == before.nudged
  claim @differs_only_at(berth_name, old self)

  @entries.get_or_insert(berth_name, Entry {}).record(trial)
}

// Whether the phrase has done at least as well already.
spec fn is_repeat(trial: Trial, earlier: [Trial]) -> Bool {
  any other in earlier {
    other.words == trial.words and is_no_worse(other.outcome, trial.outcome)
  }
}

// The claims don't go by `rank_of`, so that a slip there doesn't change them too.
spec fn is_no_worse(outcome: Outcome, than: Outcome) -> Bool {
  outcome == than or outcome == :perfect or than == :adrift
}

// A phrase that's pulled a second time is still only one try, even if it was first judged by a page
// that knew of no gale, and now does worse.
fn Entry.record(edit self, trial: Trial) {
  claim @trials == if is_repeat(trial, old @trials) { old @trials } else { old @trials + [trial] }
  claim @hints == old @hints and @nudged == old @nudged

  rank = rank_of(trial.outcome)
  if @trials.any(it => it.words == trial.words and rank_of(it.outcome) >= rank) { return }
  @trials.push(trial)
}

// A tab that hasn't yet heard of another's hints may give a lower count than the one that's saved.
pub fn Logbook.note_hints(edit self, berth_name: Str, hints: u8) {
  spec before = (old self).entry(berth_name)
  claim @entry(berth_name) == Entry { ..before, hints: max(before.hints, hints) }
  claim @differs_only_at(berth_name, old self)

  edit entry = @entries.get_or_insert(berth_name, Entry {})
  entry.hints = max(entry.hints, hints)
}

// A phrase has one nudge, however often it's asked for. That costs no hint, and no medal.
pub fn Logbook.note_nudge(edit self, berth_name: Str, words: List<Text>) {
  spec before = (old self).entry(berth_name)
  claim @entry(berth_name).nudged
    == if before.nudged.has(words) { before.nudged } else { before.nudged + [words] }
  claim @entry(berth_name).trials == before.trials and @entry(berth_name).hints == before.hints
  claim @differs_only_at(berth_name, old self)

  edit entry = @entries.get_or_insert(berth_name, Entry {})
  if not entry.nudged.has(words) { entry.nudged.push(words) }
}

// The best that has come of any try, so that a later, worse one takes nothing away.
pub fn Entry.standing(self) -> Outcome? {
  claim (result is none) == @trials.is_empty()
  claim if result is some(best) {
    @trials.any(trial => trial.outcome == best)
      and every trial in @trials { is_no_worse(best, trial.outcome) }
  }

  @trials.max_by(trial => rank_of(trial.outcome))?.outcome
}

pub fn Entry.has_held(self) -> Bool {
  claim result == @trials.any(trial => trial.outcome != :adrift)

  @standing() is some(:moored | :perfect)
}

pub fn Entry.best_trial(self) -> Trial? {
  claim (result is none) == @trials.is_empty()
  claim if result is some(best) {
    @trials.has(best) and every trial in @trials { trial.grip <= best.grip }
  }

  @trials.max_by(trial => trial.grip)
}
