import ./date_helpers { date }
import ./lessons { Lesson }
import ./reading { words_in }
import ./timetable { Sailing, berth_for }

const march_1 = date("2027-03-01")

test "the count and the nudge are right for either goal, each kind of change, and a tie" {
  (sailing, phrase, goal, count, nudge) = each<(Sailing, Text, Goal, Int, Nudge)>(
    (:dawn, "bait moon old", :holding, 3, :take_out("bait")),
    (:dawn, "moon old", :holding, 2, :swap("moon")),
    (:dawn, "hoist old", :holding, 1, :swap("old")),
    // Swapping SNAIL can leave a grip of 16, and swapping WADE 10 at most.
    (:night, "aloft wade last snail", :holding, 1, :swap("snail")),
    // Moving WADE is as good, but LAST is nearer the quay.
    (:night, "aloft last wade rower", :bosuns_best, 1, :move("last")),
    (:night, "trawler aloft wade", :bosuns_best, 2, :swap("trawler")),
    (:night, "rower aloft wade", :bosuns_best, 1, :put_in),
    (:night, "wade last rower aloft", :bosuns_best, 1, :move("wade")),
  )

  expect advice_for(berth_for(march_1, sailing), words_in(phrase), goal) == Advice { count, nudge }
}

// A log that was edited by hand can call any of these a try that's short of the goal.
test "there's no advice for a phrase that may not be tied, or that's at the goal" {
  phrase = each("", "salt", "old old", "honest bitter", "honest sheet")
  expect advice_for(berth_for(march_1, :dawn), words_in(phrase), :holding) is none
}

fn every_phrase(gear: Gear) -> List<List<Text>> {
  var all: List<List<Text>> = [[]], next = 0
  while next < all.size {
    for word in gear.locker {
      longer = all[next] + [word]
      if gear.problem_with(longer) is none { all.push(longer) }
    }

    next += 1
  }

  all[1..]
}

// The model tells a change by comparing two phrases, where the mate makes one from the other. The
// nudges come in the order that ties go in.
fn nudges_between(from: [Text], to: [Text]) -> List<(Int, Nudge)> {
  var found = List<(Int, Nudge)>()
  for at, word in from {
    others = from.filter(it => it != word)
    if to != from and to.has(word) and to.filter(it => it != word) == others {
      found.push((at, :move(word)))
    }

    if to == others { found.push((100 + at, :take_out(word))) }
    if to.size == from.size and not from.has(to[at]) and to.filter(it => it != to[at]) == others {
      found.push((200 + at, :swap(word)))
    }
  }

  if to.size == from.size + 1 and to.filter(it => from.has(it)) == from {
    found.push((300, :put_in))
  }

  found
}

fn expect_advice_as_modeled(berth: Berth, goal: Goal) {
  all = every_phrase(berth.gear)
  var counts = Map<List<Text>, Int>()
  for words in all {
    outcome = berth.try_phrase(words)?.outcome
    if outcome == :perfect or (goal == :holding and outcome == :moored) {
      counts[words] = 0
      expect advice_for(berth, words, goal) is none
    }
  }

  var count = 0
  while counts.size < all.size {
    nearer = all.filter(words => counts.get(words) == count)
    expect not nearer.is_empty()
    count += 1
    for words in all.filter(it => not counts.has(it)) {
      choices = nearer.flat_map(next => {
        nudges_between(words, next).map(((order, nudge)) => (-grip_of(next), order, nudge))
      })

      best = choices.min_by(choice => (choice.0, choice.1)) else continue
      counts[words] = count
      expect advice_for(berth, words, goal) == Advice { count, nudge: best.2 }
    }
  }
}

test "every phrase of each lesson gets the advice that a plain model gives" {
  expect_advice_as_modeled(Lesson.all[each(0..4)].berth(), each(Goal.holding, :bosuns_best))
}

test "so does every phrase at a week of dawns" {
  day = date("2027-03-0{each(1..8)}")
  expect_advice_as_modeled(berth_for(day, :dawn), each(Goal.holding, :bosuns_best))
}

// The gale leaves the first of these short of the bosun's best, and the second has no room for it.
test "so does every phrase at dawn in a gale" {
  day = date(each("2027-02-26", "2027-01-22"))
  expect_advice_as_modeled(berth_for(day, :dawn), each(Goal.holding, :bosuns_best))
}

test "so does every phrase of up to four words, on ropes that are often too tight for a change" {
  gear = Gear { locker: ["sea", "tar", "oats", "rat", "eel", "roast"], rope_length: each(10..14) }
  berth = Berth.for_gear(gear, 70) else panic("these words grip")
  expect_advice_as_modeled(berth, each(Goal.holding, :bosuns_best))
}
