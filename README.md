# A Hitch in the Word

Moor a ferry with words. You type a short phrase along a rope, and matching letters are pinched
together into loops. Two loops grip only if their ends alternate, as O and N do in ONION. Then the
ferry pulls, the loose loops run out one by one, and you see whether the rest holds against the tide.

    stet run --watch    # serves it at http://127.0.0.1:8080
    stet test           # runs the tests
    stet prove          # proves the claims
    stet release        # writes the site to site/dist

It's written in Stet, whose pages are experimental. It has been tried only in Chromium.

## How to play

- **Lessons** teach the rules on four small ropes. A newcomer starts there.
- **Today's tide** has three sailings, with ropes of 11, 15 and 19 letters. Type words from the
  locker, or pick them, and drag them into another order. Then let the ferry pull.
- The chart shows the same rope pulled straight, with a dot for each grip. Point at a letter to trace
  its loop.
- Meeting the tide earns an anchor, and matching the bosun's best earns a star. The bosun will give
  that phrase away a word at a time.
- The **tide table** opens any day of the last four weeks, and **Practice** takes any 20 letters.

## The rules

From the brief:

1. Repeated letters pair off in order of appearance, and no letter belongs to two loops.
2. Grip is the exact number of pairs of loops whose ends alternate.
3. The tide never demands more grip than a known phrase achieves on that length of rope.

Where the brief was silent:

- Each sailing has a locker of 8, 10 or 12 words, drawn from 577 built-in ones, and each may be used
  once. With a whole dictionary, PLANT PLANTS would be the answer to everything.
- Spaces take up no rope, and a phrase needn't fill it. The lessons have a few words of their own.
- The known phrase is the bosun's, which is the best that the locker allows. A day's tide demands from
  55% of its grip at the moon's quarters to 85% at the new and the full moon, rounded up.
- The date is the player's own, and everyone gets the same lockers for a date. Changing words.txt
  changes every day's lockers, including past ones.
- A loop is loose if it grips no other. Loose loops run out from the ferry's end.
- There's no limit on tries. The same phrase counts once, and a pull that's interrupted by a change of
  phrase or sailing doesn't count. Tries and hints are saved in the browser. A half-typed phrase isn't.

## What's proved

These hold for every input, in each call that returns. The claims are in site/src/rules.

- The loops are exactly the first and second of each letter, the third and fourth, and so on, and no
  two share a letter.
- Grip counts each pair of loops whose ends alternate, once. Loops that are nested or side by side
  never count.
- The loops that run out are exactly those that grip no other, the rest remain, and the grip of the
  rest is the grip of the whole.
- A phrase can be tried against a tide exactly when it isn't empty, its words are in the locker, none
  is used twice, and it fits the rope. It holds exactly when the remaining grip meets the demand.
- Every tide demands at least 1, and no more than the grip of a known phrase that may be tied on that
  rope. So every sailing and lesson can be won. The bosun's search isn't trusted for this: its answer is
  checked each time that a tide is set.
- A berth's medal is the best outcome among its logged tries.

## What's only tested

- That the bosun's phrase is the best there is, and that a locker is found for every day. The tests
  try a month of days and a few distant ones.
- Splitting typed text into words, and joining those into the letters on the rope.
- The moon's phase, the order in which loose loops run out, and saving and sharing the log.
- All that's drawn. Generated tangles have to stay in the picture, with pinched letters touching and
  no letter hiding another, and the chart has to have a dot just where two brackets cross.
- The page itself: typing, picking, dragging, interrupted pulls, reloads, two tabs, midnight and
  phones. A test plays the sounds, but nothing checks how they sound.

## The code

| In site/src | What it has |
|-|-|
| rules/ | Loops, phrases, tides, lessons and the logbook, with no page in them |
| shapes/ | The geometry of the tangle, its motion and the chart |
| views/ | The harbor, the chart and the controls, each with its style sheet |
| The files at the top | The page, and its state: the deck, the pull, the log, and so on |

The page uses Stet's look, icons, tabs, dialog, toasts and extra/sortable. It leaves out three parts
that might seem to fit. The combobox would cover the locker, which already shows every word that can be
picked. The tide table is a calendar of buttons, and the tries are a short list, so neither needs
extra/data_table. And what a loop grips is said in the commentary, since a tooltip would cover the
tangle.
