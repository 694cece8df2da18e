// A running commentary on the pull, and a gauge of the grip against the tide.
import ../deck
import ../pull
import ../rules/berth { Berth, Outcome }
import ../rules/loops { Loop }
import ../tracing
import ./rope { capital }

pub view Report() {
  <div class="report">
    <p role="status">
      if tracing.traced is some(one) {
        {grips_of(one)}
      } else if pull.step is :over(grip, outcome) {
        verdict = verdict_on(outcome, grip)
        <strong>{verdict.headline}</strong>
        " {verdict.detail}"
      } else {
        {commentary()}
      }
    </p>
    if deck.berth is some(berth) { <Gauge berth={berth}/> }
  </div>
}

// There's a pip for each grip of the bosun's phrase. Those that the tide demands come first.
view Gauge(berth: Berth) {
  <div class="gauge">
    <div class="pips" aria-hidden="true">
      for pip in 1..=berth.best_grip {
        <span class.extra={pip > berth.demand} class.lit={pip <= (pull.tally else 0)}></span>
      }
    </div>
    <small>
      "Grip "
      <b>
        if pull.tally is some(counted) { "{counted}" } else { "?" }
      </b>
      " · Tide " <b>"{berth.demand}"</b>
      " · Bosun " <b>"{berth.best_grip}"</b>
    </small>
  </div>
}

fn commentary() -> Text {
  if pull.slipping is some(one) {
    return "The {name_of(one)} loop grips nothing, and runs out."
  }

  match pull.step {
    :taking_strain => "The ferry takes the strain…"
    :counting(_) if pull.remaining.is_empty() => "There isn’t a loop left…"
    :counting(_) => "{pull.remaining.size} loops bite down…"
    _ if deck.loops.is_empty() => "No loops yet. It takes two of a letter to make one."
    else => "{deck.loops.size.with_noun("loop", "loops")} on the rope."
  }
}

fn name_of(one: Loop) -> Text { capital(deck.letters[one.start]) }

fn grips_of(one: Loop) -> Text {
  names = tracing.gripped.map(name_of)
  last = names.last() else return "The {name_of(one)} loop grips nothing, so it will run out."
  others = if names.size > 1 { "{names[..names.size - 1].join(", ")} and " } else { "" }
  "The {name_of(one)} loop grips {others}{last}."
}

data Verdict { headline: Text, detail: Text }

fn verdict_on(outcome: Outcome?, grip: Int) -> Verdict {
  (some(ending), some(berth)) = (outcome, deck.berth) else return practice_verdict(grip)
  match ending {
    :adrift => Verdict {
      headline: "Adrift!",
      detail: "A grip of {grip} is {berth.demand - grip} short of the tide.",
    }
    :moored => Verdict {
      headline: "Made fast!",
      detail: "A grip of {grip} holds. The bosun can get {berth.best_grip}.",
    }
    :perfect => Verdict {
      headline: "A perfect hitch!",
      detail: "A grip of {grip} holds, and matches the bosun.",
    }
  }
}

fn practice_verdict(grip: Int) -> Verdict {
  Verdict {
    headline: "A grip of {grip}.",
    detail: if grip == 0 {
      "No two loops interlock."
    } else {
      "The pull leaves {pull.remaining.size} loops."
    },
  }
}
