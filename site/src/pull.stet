// The ferry's pull: she takes the strain, the loose loops run out, and what remains is counted.
import ./deck
import ./log
import ./rules/berth { Outcome }
import ./rules/loops { Loop, grip }
import ./rules/strain
import ./sound

// The practice rope has no tide, and so no outcome.
pub type Step =
  | tying
  | taking_strain
  | running_out(gone: Size)
  | counting(counted: Int)
  | over(grip: Int, outcome: Outcome?)

pub var step = Step.tying

pub live is_under_way = @step is not :tying | :over(_, _)
pub live outcome: Outcome? = if @step is :over(_, ending) { ending } else { none }

live loose = strain.running_order(deck.loops)

// The loop that's about to run out.
pub live slipping: Loop? = if @step is :running_out(gone) { @loose.get(gone) } else { none }

// The loops that haven't run out.
pub live remaining: List<Loop> = match @step {
  :tying | :taking_strain => deck.loops
  :running_out(gone) => deck.loops.filter(one => not @loose[..gone].has(one))
  :counting(_) | :over(_, _) => strain.remainder(deck.loops)
}

// How much grip has been counted so far.
pub live tally: Int? = match @step {
  :counting(counted) | :over(counted, _) => counted
  else => none
}

// A pull is about the phrase and the berth that are showing, and never ones that have been changed.
tested claim @step == :tying or deck.problem is none

tested claim if @step is :over(total, ending) {
  total == grip(deck.loops) and ending == deck.berth?.try_phrase(deck.words)?.outcome
}

// The loops that are still drawn have all of the grip, at every moment.
tested claim grip(@remaining) == grip(deck.loops)

pub action begin() {
  skip if running

  if deck.problem is not none { return }
  trial = deck.berth?.try_phrase(deck.words)
  total = trial?.grip else grip(deck.loops)
  @step = :taking_strain
  sound.creak()
  await sleep(800ms)
  for gone in 0..@loose.size {
    @step = :running_out(gone)
    await sleep(900ms)
    sound.slip()
  }

  for counted in 0..=total {
    @step = :counting(counted)
    if counted > 0 { sound.bite(counted) }
    await sleep(min(300ms, 1800ms / (total + 1)))
  }

  @step = :over(total, trial?.outcome)
  if trial is some(finished) {
    log.record(deck.job, finished)
    sound.verdict(finished.outcome)
  }
}

// A pull is only about the phrase that it began with, so any change to the rope has to call this.
pub fn call_off() {
  begin.stop()
  @step = :tying
}
