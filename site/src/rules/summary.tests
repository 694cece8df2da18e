import ./berth { Trial }

const tried = Entry { trials: [Trial { words: ["old"], grip: 0, outcome: :adrift }] }

expect result_of(tried) == "🌊 grip 0, 1 try"
expect result_of(Entry { ..tried, nudged: [["old"], ["moon"]] }) == "🌊 grip 0, 1 try, 2 nudges"

expect result_of(Entry { ..tried, hints: 2, nudged: [["old"]] })
  == "🌊 grip 0, 1 try, 2 hints, 1 nudge"
