// What has been tried at this berth, the way on from it, and the bosun's help.
import icons { Icon }
import time { Date }
import widgets/toasts

import ../deck
import ../log
import ../rules/berth { Berth, Trial }
import ../rules/jobs { Job }
import ../today
import ./medal { Medal }

// A hint is logged for good, so the bosun pauses after each word to sit out a double click.
const pause_ms = 500.0

var last_given_ms: F64? = none

pub view Tries(berth: Berth) {
  live entry = log.entry_for(deck.job)
  live hints = min(Int(@entry.hints), berth.known.size)

  // This goes by when the press was made, since a busy page may hear of it much later.
  fn ask(pressed_ms: F64) {
    if @last_given_ms is some(given_ms) and pressed_ms - given_ms < pause_ms { return }
    @last_given_ms = pressed_ms
    log.note_hints(deck.job, u8(@hints + 1))
  }

  <section class="tries">
    <div class="actions">
      if @hints < berth.known.size and @entry.standing() != :perfect {
        <button on.click={ask(event.time_stamp)}>
          if @hints == 0 { "Ask the bosun" } else { "Ask for another word" }
        </button>
      }
      if @entry.has_held() and deck.job is :sailing(day, _) {
        <button on.click={copy_results(day)}>"Copy results"</button>
      }
      if @entry.has_held() and deck.job.next(today.date) is some(next) {
        <button class="onward" on.click={deck.take_up(next)}>
          {invitation(next)}
          <Icon name={icons.arrow_right}/>
        </button>
      }
    </div>
    <p class="hint" aria-live="polite">
      if @hints > 0 {
        if @hints < berth.known.size {
          "The bosun would begin with "
        } else {
          "The bosun would tie "
        }
        <b>{berth.known[..@hints].join(" ").upper_ascii()}</b>
        "."
      }
    </p>
    if not @entry.trials.is_empty() {
      <ol aria-label="Your tries, latest first">
        for number, trial in @entry.trials.reversed() key @entry.trials.size - number {
          <Try trial={trial}/>
        }
      </ol>
    }
  </section>
}

view Try(trial: Trial) {
  phrase = trial.words.join(" ").upper_ascii()

  <li>
    <button class="link" aria-label="Tie {phrase} again" on.click={deck.set_words(trial.words)}>
      {phrase}
    </button>
    <Medal outcome={trial.outcome}/>
    <span class="grip">"grip {trial.grip}"</span>
  </li>
}

action copy_results(day: Date) {
  skip if running

  if await Clipboard.write(log.summary(day)) {
    toasts.show("The day’s results are copied. They give no words away.", kind: :success)
  } else {
    toasts.show("This browser wouldn’t copy them.", kind: :error)
  }
}

fn invitation(next: Job) -> Text {
  match next {
    :lesson(_) => "Next lesson"
    :sailing(_, :dawn) => "On to today’s tide"
    :sailing(_, sailing) => "On to {sailing.name}"
    :practice => "On to practice"
  }
}
