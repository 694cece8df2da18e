// A berth is one puzzle: some gear, and a tide to hold against.
import json { Json }

import ./bosun
import ./loops { alternating_pairs, pair_off }
import ./phrases { Gear, grip_in, grip_of, letters_of, rope_for }
import ./strain { remainder }

// How hard a tide runs, as a percentage of the known phrase's grip.
pub type Strength = Int where 1 <= it <= 100

pub type Berth {
  pub readonly gear: Gear,
  pub readonly known: List<Text>,
  pub readonly best_grip: Int,
  pub readonly demand: Int,
  // How much of the demand is a gale's doing. It's none if there's no gale, and can be 0 in one.
  pub readonly gale_adds: Int? = none,
}
  // The tide never demands more grip than a known phrase achieves on this length of rope.
  claim @gear.allows(@known) and @best_grip == grip_in(@known)
  claim @demand <= @best_grip
  // Nor does it ever let a rope hold that has no grip at all.
  claim @demand >= 1
  // What the page calls the bosun's best can't be beaten.
  claim every words: List<Text> {
    if @gear.allows(words) { grip_in(words) <= @best_grip }
  }
  // Nor can it be matched with less rope.
  claim every words: List<Text> {
    if @gear.allows(words) and grip_in(words) == @best_grip { rope_for(@known) <= rope_for(words) }
  }

// Whether there's no gale, and the demand is this percentage of the best grip, rounded up.
pub spec fn Berth.has_tide_of(self, percent: Int) -> Bool {
  @gale_adds is none and 100 * (@demand - 1) < percent * @best_grip <= 100 * @demand
}

// A perfect mooring has as much grip as the known phrase.
pub type Outcome = adrift | moored | perfect
Outcome is Json

// A better outcome has a higher rank. Nothing goes by the order of the cases themselves.
pub table rank_of(outcome: Outcome) -> Int {
  :adrift  => 0
  :moored  => 1
  :perfect => 2
}

pub data Trial { words: List<Text>, grip: Int, outcome: Outcome }
Trial is Json

// There's no berth if the bosun can't get any grip from this gear.
pub fn Berth.for_gear(gear: Gear, strength: Strength) -> Berth? {
  claim (result is none) == every words: List<Text> {
    if gear.allows(words) { grip_in(words) == 0 }
  }

  claim if result is some(berth) { berth.gear == gear and berth.has_tide_of(strength) }

  known = bosun.best_phrase(gear)
  best_grip = grip_of(known)
  if gear.problem_with(known) is not none or best_grip == 0 { return none }
  Berth { gear, known, best_grip, demand: (best_grip * strength).ceil_div(100) }
}

// A gale demands `force` more grip, but stops at the bosun's best, so that the berth can be won.
pub fn Berth.in_gale(self, force: Size) -> Berth {
  proved require @gale_adds is none
  claim result.demand == min(@demand + force, @best_grip)
  claim result.gale_adds == some(result.demand - @demand)
  claim result.gear == @gear and result.known == @known and result.best_grip == @best_grip

  added = min(force, @best_grip - @demand)
  Berth { ..self, demand: @demand + added, gale_adds: added }
}

// Tries a phrase against the tide. There's no trial if the phrase may not be tied.
pub fn Berth.try_phrase(self, words: [Text]) -> Trial? {
  spec grip_left = alternating_pairs(remainder(pair_off(letters_of(words))))
  claim (result is not none) == @gear.allows(words)
  claim if result is some(trial) {
    trial.words == words
      and trial.grip == grip_left
      and (trial.outcome != :adrift) == (grip_left >= @demand)
      and (trial.outcome == :perfect) == (grip_left == @best_grip)
  }

  if @gear.problem_with(words) is not none { return none }
  grip = grip_of(words)
  outcome = if grip < @demand {
    Outcome.adrift
  } else if grip < @best_grip {
    :moored
  } else {
    :perfect
  }

  Trial { words, grip, outcome }
}

// Nobody is ever set a berth that can't be won.
pub proof fn every_berth_can_be_won(berth: Berth) {
  claim berth.try_phrase(berth.known) is some(trial) and trial.outcome == :perfect
}

// No phrase does better for a gale, and none that would earn a star without it loses that.
pub proof fn a_gale_never_helps(calm: Berth, force: Size, words: [Text]) {
  require calm.gale_adds is none

  spec if_calm = calm.try_phrase(words)?.outcome
  spec in_gale = calm.in_gale(force).try_phrase(words)?.outcome
  claim if if_calm is none | some(:adrift | :perfect) { in_gale == if_calm }
  claim if if_calm == :moored { in_gale is some(:adrift | :moored) }
}
