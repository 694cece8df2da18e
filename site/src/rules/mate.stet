// The mate finds the fewest changes that take a phrase to the goal, and which to make first.
import ./berth { Berth }
import ./changes { Change, Step, steps_from }
import ./logbook { Entry }
import ./phrases { Gear, grip_in, grip_of }

pub type Goal = holding | bosuns_best

// The mate only helps with a phrase that has been tried at the berth, and only until it has a star.
pub fn goal_for(entry: Entry, words: [Text]) -> Goal? {
  claim (result is not none)
    == (entry.trials.any(trial => trial.words == words)
      and entry.trials.all(trial => trial.outcome != :perfect))
  claim if result is some(goal) {
    (goal == :holding) == entry.trials.all(trial => trial.outcome == :adrift)
  }

  if not entry.trials.any(trial => trial.words == words) { return none }
  match try entry.standing() {
    :adrift => :holding
    :moored => :bosuns_best
    :perfect => none
  }
}

// All that the mate tells of a change. It has no place in it, and no word that's brought in.
pub type Nudge = move(Text) | take_out(Text) | swap(Text) | put_in

pub data Advice { count: Int, nudge: Nudge }

// Whether this many changes, or fewer, can leave a phrase with at least this grip.
spec fn is_within(gear: Gear, words: [Text], grip: Int, changes: Int) -> Bool {
  if changes < 0 { return false }
  grip_in(words) >= grip or any step: Step {
    step.goes_from(gear, words) and is_within(gear, step.next, grip, changes - 1)
  }
}

spec fn Nudge.tells_of(self, change: Change, words: [Text]) -> Bool {
  match self {
    :move(word) => change is :move(at, _) and words.get(at) == word
    :take_out(word) => change is :take_out(at) and words.get(at) == word
    :swap(word) => change is :swap(at, _) and words.get(at) == word
    :put_in => change is :put_in(_, _)
  }
}

// The most grip comes first, then the order of the four kinds, and then the word nearest the quay.
spec fn is_as_good_as(a: Step, b: Step) -> Bool {
  if grip_in(a.next) != grip_in(b.next) { return grip_in(a.next) > grip_in(b.next) }
  match a.change {
    :move(at, _) => not (b.change is :move(other, _) and other < at)
    :take_out(at) =>
      b.change is not :move(_, _) and not (b.change is :take_out(other) and other < at)
    :swap(at, _) => b.change is :put_in(_, _) or (b.change is :swap(other, _) and at <= other)
    :put_in(_, _) => b.change is :put_in(_, _)
  }
}

// There's no advice for a phrase that may not be tied, or that's at the goal already.
pub fn advice_for(berth: Berth, words: [Text], goal: Goal) -> Advice? {
  spec gear = berth.gear
  spec grip = if goal == :holding { berth.demand } else { berth.best_grip }
  claim (result is none) == (not gear.allows(words) or grip_in(words) >= grip)

  // The count is exact.
  claim if result is some(advice) {
    is_within(gear, words, grip, advice.count)
      and not is_within(gear, words, grip, advice.count - 1)
  }

  // A nudge never misleads, and is for the best of the changes that bring the goal one nearer.
  claim if result is some(advice) {
    any step: Step {
      step.goes_from(gear, words)
        and is_within(gear, step.next, grip, advice.count - 1)
        and advice.nudge.tells_of(step.change, words)
        and every other: Step {
          if other.goes_from(gear, words) and is_within(gear, other.next, grip, advice.count - 1) {
            is_as_good_as(step, other)
          }
        }
    }
  }

  // The mate gives away no word that isn't in the phrase.
  claim if result?.nudge is some(:move(word) | :take_out(word) | :swap(word)) { words.has(word) }

  wanted = match goal {
    :holding => berth.demand
    :bosuns_best => berth.best_grip
  }

  if berth.gear.problem_with(words) is not none or grip_of(words) >= wanted { return none }
  steps = steps_from(berth.gear, words).sorted_by(rank_of)

  // This ends, since any phrase can be cut down to one word, and the bosun's built up from there.
  var too_few = Map<List<Text>, Int>(), count = 1
  loop {
    // Each count is tried in turn, so the first that works is the least.
    invariant count >= 1
      and not is_within(gear, words, grip, count - 1)
      and are_too_few(gear, grip, too_few)

    for at, step in steps {
      // The steps are tried from best to worst, so the first that works is the best.
      invariant are_too_few(gear, grip, too_few)
        and every other in steps[..at] { not is_within(gear, other.next, grip, count - 1) }

      if reaches(berth.gear, step.next, wanted, count - 1, edit too_few) {
        prove every other in steps[at..] { is_as_good_as(step, other) }
        prove every other: Step {
          if other.goes_from(gear, words) and is_within(gear, other.next, grip, count - 1) {
            is_as_good_as(step, other)
          }
        }

        return Advice { count, nudge: nudge_for(step.change, words) }
      }
    }

    count += 1
  }
}

spec fn are_too_few(gear: Gear, grip: Int, too_few: Map<List<Text>, Int>) -> Bool {
  every words, changes in too_few { changes >= 0 and not is_within(gear, words, grip, changes) }
}

// Many ways lead to the same phrase, so `too_few` keeps the most changes that have failed from
// each.
fn reaches(
  gear: Gear,
  words: List<Text>,
  grip: Int,
  changes: Int,
  edit too_few: Map<List<Text>, Int>,
) -> Bool {
  proved require gear.allows(words) and changes >= 0 and are_too_few(gear, grip, too_few)
  claim result == is_within(gear, words, grip, changes)
  claim are_too_few(gear, grip, too_few)

  match too_few.get(words) {
    some(failed) => {
      proof more_changes_reach_as_far(gear, words, grip, changes, failed)
      if changes <= failed { return false }
    }
    none => if grip_of(words) >= grip { return true }
  }

  if changes > 0 {
    steps = steps_from(gear, words)
    for at, step in steps {
      invariant are_too_few(gear, grip, too_few)
      invariant every other in steps[..at] { not is_within(gear, other.next, grip, changes - 1) }

      if reaches(gear, step.next, grip, changes - 1, edit too_few) { return true }
    }
  }

  too_few[words] = changes
  false
}

proof fn more_changes_reach_as_far(gear: Gear, words: [Text], grip: Int, fewer: Int, more: Int) {
  claim if fewer <= more and is_within(gear, words, grip, fewer) {
    is_within(gear, words, grip, more)
  }

  if 0 <= fewer <= more {
    prove every step: Step {
      if is_within(gear, step.next, grip, fewer - 1) { is_within(gear, step.next, grip, more - 1) }
    } by {
      more_changes_reach_as_far(gear, step.next, grip, fewer - 1, more - 1)
    }
  }
}

fn rank_of(step: Step) -> (Int, Int, Int) {
  kind = match step.change {
    :move(_, _) => 0
    :take_out(_) => 1
    :swap(_, _) => 2
    :put_in(_, _) => 3
  }

  (-grip_of(step.next), kind, step.change.place())
}

fn nudge_for(change: Change, words: [Text]) -> Nudge {
  claim result.tells_of(change, words)

  match change {
    :move(at, _) => :move(words[at])
    :take_out(at) => :take_out(words[at])
    :swap(at, _) => :swap(words[at])
    :put_in(_, _) => :put_in
  }
}
