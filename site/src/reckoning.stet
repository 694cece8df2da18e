// What the mate makes of the phrase on the rope.
import worker

import ./deck
import ./log
import ./pull
import ./rules/berth { Berth }
import ./rules/jobs { Job }
import ./rules/logbook { Entry }
import ./rules/mate { Advice, Goal, advice_for, goal_for }

// This leaves the page three seconds to search by itself, and still have the count within five.
const time_to_load_worker = 2s

data Question { job: Job, words: List<Text>, goal: Goal }

// There's no advice for a try that makes no sense, as in a log that was edited by hand.
type Answer = advice(Advice) | no_advice

// An answer is kept under its question, so it can never be shown for another phrase or goal.
var answers = Map<Question, Answer>()

// The mate starts to work as the pull begins, so that the count is ready with the verdict.
live question: Question? = {
  var entry = log.entry_for(deck.job)
  if pull.is_under_way and deck.berth?.try_phrase(deck.words) is some(trial) {
    entry.trials.push(trial)
  }

  goal_for(entry, deck.words).map(goal => Question { job: deck.job, words: deck.words, goal })
}

pub live shown: (Goal, Advice)? = answer_to_show()

fn answer_to_show() -> (Goal, Advice)? {
  if pull.is_under_way { return none }
  asked = try @question
  some(:advice(advice)) = @answers.get(asked) else return none
  (asked.goal, advice)
}

task find_answer {
  restart on @question

  asked = @question else return
  berth = deck.berth else return
  if @answers.has(asked) { return }
  answer = await search(berth, asked.words, asked.goal)
  @answers[asked] = answer
}

// A search can go through thousands of phrases, so the page only does it itself if it has to.
fn search(berth: Berth, words: [Text], goal: Goal) -> Answer {
  if not await is_worker_ready() { return answer_for(berth, words, goal) }

  // This gives none only if the worker's script fails to load after all.
  await worker.run(() => answer_for(berth, words, goal)) else answer_for(berth, words, goal)
}

fn answer_for(berth: Berth, words: [Text], goal: Goal) -> Answer {
  :advice(advice_for(berth, words, goal) else return :no_advice)
}

// A download can hang without failing. It's an empty job that's timed, so that a long search isn't
// taken for a stall, and begun again on the page's thread.
fn is_worker_ready() -> Bool {
  await race(
    () => await worker.run(() => true) else false,
    () => {
      await sleep(time_to_load_worker)
      false
    },
  )
}
