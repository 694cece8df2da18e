// How many changes the phrase is from the goal.
import ../reckoning
import ../rules/mate { Goal }

// The status is there while it's empty too, since only a change to one is announced.
pub view Mate() {
  <div class="mate">
    <p role="status">
      if reckoning.shown is some((goal, advice)) {
        <b class="count">"{advice.count.with_noun("change", "changes")} from {name_of(goal)}."</b>
      }
    </p>
  </div>
}

table name_of(goal: Goal) -> Str {
  :holding     => "holding"
  :bosuns_best => "the bosun’s best"
}
