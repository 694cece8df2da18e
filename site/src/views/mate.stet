// How many changes the phrase is from the goal, and which one the mate would make.
import ../deck
import ../log
import ../reckoning
import ../rules/mate { Goal, Nudge }

// The status is there while it's empty too, since only a change to one is announced. The button
// stays after it's pressed, so that it keeps the focus and takes both halves of a double click.
pub view Mate() {
  live is_nudged = log.entry_for(deck.job).nudged.has(deck.words)

  <div class="mate">
    <p role="status">
      if reckoning.shown is some((goal, advice)) {
        <b class="count">"{advice.count.with_noun("change", "changes")} from {name_of(goal)}."</b>
        if @is_nudged {
          " " <span class="nudge">"The mate would {told(advice.nudge)}."</span>
        }
      }
    </p>
    if reckoning.shown is not none {
      <button class="small" on.click={log.note_nudge(deck.job, deck.words)}>"Ask the mate"</button>
    }
  </div>
}

table name_of(goal: Goal) -> Str {
  :holding     => "holding"
  :bosuns_best => "the bosun’s best"
}

fn told(nudge: Nudge) -> Text {
  match nudge {
    :move(word) => "move {word.upper_ascii()}"
    :take_out(word) => "take out {word.upper_ascii()}"
    :swap(word) => "swap {word.upper_ascii()} for another word"
    :put_in => "put in another word"
  }
}
