# A Hitch in the Word

Moor a ferry with words. You type a short phrase along a rope, and matching letters are pinched
together into loops. Two loops grip only if their ends alternate, as O and N do in ONION. Then the
ferry pulls, the loose loops run out one by one, and you see whether the rest holds against the tide.

    stet run --watch    # serves it at http://127.0.0.1:8080
    stet test           # runs the tests, and with --scripts those in test/, which need Python
    stet prove          # proves the claims
    stet release        # writes the site to site/dist

It's written in Stet, whose pages are experimental. It has been tried only in Chromium.

## How to play

- **Lessons** teach the rules on four small ropes. A newcomer starts there.
- **Today's tide** has three sailings, with ropes of 11, 15 and 19 letters. Type words from the
  locker, or pick them, and drag them into another order. Then let the ferry pull.
- The chart shows the same rope pulled straight, with a dot for each grip. Point at a letter, or Tab
  to it on the chart, to trace its loop.
- Meeting the tide earns an anchor, and matching the bosun's best earns a star. The bosun will give
  that phrase away a word at a time.
- The **mate** helps with your own phrase instead. Letters that would pair are marked in the locker,
  each try is told how many changes it is from the goal, and Ask the mate says what to change.
- A **gale** blows on Fridays, and makes that day's sailings demand more grip.
- The **tide table** opens any day of the last four weeks, and **Practice** takes any 20 letters.

## The rules

From the brief:

1. Repeated letters pair off in order of appearance, and no letter belongs to two loops.
2. Grip is the exact number of pairs of loops whose ends alternate.
3. The tide never demands more grip than a known phrase achieves on that length of rope.

Beyond the brief:

- Each sailing has a locker of 8, 10 or 12 words, drawn from 577 built-in ones, and each may be used
  once. With a whole dictionary, PLANT PLANTS would be the answer to everything. A locker is
  drawn again until it allows a grip of at least 5, 8 or 15.
- Spaces take up no rope, and a phrase needn't fill it. The lessons have a few words of their own.
- The case of A to Z doesn't matter, and the marks `, . ; : ! ? -` count as spaces. So do a phone's
  en dash, em dash and ellipsis, `– — …`. Any other mark is part of a word, so that word can't be tied.
- On the practice rope alone, the apostrophes `'` and `’` count as spaces too, and these letters and their
  capitals go on the rope as the plain letter, and pair with it: àáâãäå, ç, èéêë, ìíîï, ñ, òóôõöø, ùúûü
  and ýÿ. Anything else is refused, such as Ł, ß, a digit, or an accent that's a character of its own.
- Whenever a word is typed and the ferry can't pull, the advice gives a true reason. If the only trouble
  is that the last word needs more letters to be one from the locker, it's calmly said to be unfinished.
  But letters that already overrun the rope are a mistake.
- The known phrase is the bosun's, which is the best that the locker allows. A day's tide demands from
  55% of its grip at the moon's quarters to 85% at the new and the full moon, rounded up. That's the
  moon's share.
- The date is the player's own, and everyone gets the same lockers for a date. Changing words.txt
  changes every day's lockers, including past ones.
- A loop is loose if it grips no other. Loose loops run out from the ferry's end, each going by its
  letter that's nearer the ferry.
- There's no limit on tries. The same phrase counts once, and a pull doesn't count if its words or its
  sailing are changed, or the page is left, before the verdict. Tries and hints are saved in the
  browser. A half-typed phrase isn't.
- Once a pull begins, its commentary and then its verdict stay on show until the player points at a
  letter, by moving or pressing the mouse, by touch or by key. A letter that comes to a resting mouse
  traces nothing.
- A press that comes less than half a second after one that gave a word of the bosun's gives nothing
  and logs nothing, whether it's by mouse, touch or key. So a double click costs one hint.
- While a pair's letters are still apart, a thread of their color joins them. It swells into a pinch
  when they meet.
- On a screen under 640 pixels wide, the locker comes straight after the harbor, so that at 390 by 664
  the whole tangle, the verdict, the mate and every word fit in view together. The rest may need a
  scroll. Nothing covers the control that has the focus, so toasts are at the top there.
- In a dark or a light contrast theme, every word and number can be read, and the locker's marks, the
  gauge's lit pips, the medals and the tide table's water all show. The harbor keeps its own colors.
- A try, a hint or a nudge that's been logged stays logged, so a later, worse try never costs a medal.
- Whenever the page opens on a saved log that it can't read, it says so, and starts afresh. The notice
  stays until the first try or hint is saved. The old text is then kept under `logbook.unread`, though
  nothing brings it back.
- If the browser won't take a save, a toast says so until it's dismissed or a save works. What wasn't saved
  stays on show, and goes in with the tab's next save.

A gale blows on every Friday from January 15, 2027 on, but never on a lesson or the practice rope:

- It adds 1 at dawn, 2 at noon and 3 at night to the moon's share, once that's been rounded. The sum is
  the tide's demand everywhere. The lockers, the ropes and the bosun's phrases don't change.
- **It stops at the bosun's best,** since rule 3 outranks those figures. So it can add less, or nothing,
  as at dawn on January 22, 2027. Where the demand is the bosun's best, as at about half of a gale's
  sailings, any phrase that holds earns a star.
- The orders end with what it really adds, even if that's "The gale adds 0." Whatever it adds, the
  heading ends with "and a gale", the sky is stormy, and Copy results begins with a line that ends
  ", in a gale".
- The tide table marks the day with a sign for wind. The water there shows only the moon's share.
- A medal that was logged without the gale, as by a tab that's still running the old page, stands
  everywhere, Copy results included. Pulling that phrase again in the gale isn't another try.

The mate works at every sailing and lesson, but not on the practice rope:

- In each locker word that isn't in the phrase, the letters are marked that would pair with one now
  drawn on the rope if the word came next, whether or not there's room. Half-typed letters count, and
  any that overrun the rope don't. A marked word still reads as a word, on screen and aloud.
- The goal is any phrase that holds, until the berth has an anchor. Then it's any that matches the
  bosun's grip. Once the berth has a star, there's no count and no nudge.
- A change moves one word to another place, takes one out, swaps one in its place for a locker word that
  isn't in the phrase, or puts such a word in anywhere. It has to leave a phrase that may be tied.
- The count is exactly the fewest changes that reach the goal. It's free, and it's shown in the harbor
  and announced whenever the phrase is one of the berth's logged tries, unless the ferry is pulling.
- Ask the mate is beside the count. Of the changes that bring the goal one nearer, the nudge names the
  one that leaves the most grip. Ties go by the order of the four kinds above, and then to the word
  nearest the quay. It never names a place or a word that isn't in the phrase, and alters nothing.
- A nudge is logged once for each phrase at a berth. From then on it's shown with that phrase's count,
  for the goal at that time. It's no hint, and costs no medal. Copy results counts a sailing's nudges.

## Limits

- **A saved log that can be read is believed.** Its tries aren't judged again, so one that's edited by
  hand can show any medal or grip, and Copy results passes that on. If such a try may not be tied, or
  is at the goal already, it gets no count.
- **The log is kept in the browser's local storage.** Stet's guide says that a browser that's killed can
  lose a minute of saves there, and that two tabs that save within a few milliseconds can lose one.
- **Old tabs share the log.** Whatever this page has saved, a tab from before the mate can save its tries
  and hints, and it keeps this page's nudges. A tab of an *interim* release, which has the mate but refuses
  José on the practice rope, can save too, except as below. It stops showing nudges once this page has
  rewritten the log, though they're all kept.
- **An interim tab that saves anything can still block a tab of an older release** that was opened before
  it. The blocked tab says "Your changes couldn't be saved on this device.", and the tries, hints and
  nudges that it can't save are lost. Reloading it lifts the block.
  - One from before the mate is blocked from each interim save of the log until this page next opens or
    saves the log.
  - One with the mate but no gales is blocked the other way round: from when this page opens or saves the
    log until the next interim save of it. No form of the log suits both.
- **A tab that has been open since before there were gales has none,** until it's reloaded. The medals
  that it logs stand, and it can log a phrase a second time, if the gale had judged it differently.
- **A count can come a moment late.** The mate searches in a worker while the ferry pulls, and keeps each
  answer until the page is reloaded. A try that's tied again after a reload, or for a new goal, waits
  for its search. That's usually too short to notice, but can be about a second on the rare night that
  has 50,000 phrases. If the worker fails to load, or hasn't loaded two seconds after it's asked, the
  page pauses to search by itself, and gives the same count.
- **A bead's rim may lose a pixel** at the picture's left edge on a phone, though its letter stays whole.
  That's very rare with a locker's words, and about 1 in 300 with random letters on the practice rope.

## What's proved

The rules below are proved for every input. Here a *berth* is a sailing or a lesson. A phrase *may be
tied* if it isn't empty, its words are in the locker, none is used twice, and it fits the rope.

They all share two gaps:

- **What you see is only tested.** The proofs cover the answers that the rules work out. They don't
  cover the page's asking about the right phrase and berth, or its wording and drawing of the answer.
- **Nothing proves that an answer comes.** A call might panic, or a search might never end.

| Proved | Where the proof stops |
|-|-|
| **Loops.** The first and second of each letter make a loop, as do the third and fourth, and so on. There are no other loops, and no two share a letter. | |
| **Grip** counts each pair of loops whose ends alternate, once. Loops that are nested or side by side never count. The chart is given that many dots. | Where the dots go is only tested. |
| **The pull.** Exactly the loops that grip no other run out, once each, from the ferry's end. Losing them costs no grip. | |
| **Typing.** Text is split into words at spaces and the ten marks above. A to Z are made small, and at a berth nothing else is changed. | What counts as a space is Stet's `Char.is_space`. The practice rope's apostrophes and accents are only tested, though on every character of Unicode. |
| **Tying.** A berth judges exactly the phrases that may be tied. The letters that it judges are the words end to end, and are the same ones that are given for drawing. | This needs a locker's words to be plain letters, which is checked each time that one is stocked. |
| **The practice rope** takes any letters from A to Z that fit, and gives a true reason for refusing anything else. | This is after its apostrophes and accents have been made plain. |
| **Advice.** Once a word is typed at a berth, there's a complaint exactly when the phrase may not be tied, and it's a true one. It's "unfinished" exactly when the letters fit, and the only trouble is a last word that's still being typed and is the start of a locker word. | That locker word may be in the phrase already, or too long for the rope that's left. Telling whether a word is still being typed is only tested. |
| **Picking** a locker word puts it in or takes it out. The other words stay in order, and only as many come off the end as have to. What's left may be tied, or is empty. | This is for a word that fits the rope, and a phrase that's empty or may be tied. Picking after a mistake or a half-typed word is only tested. |
| **The verdict.** A phrase holds exactly when its grip meets the demand, and earns a star exactly when it equals the bosun's. | |
| **The bosun's phrase** may be tied. No other that may be tied has more grip, or as much from less rope. | That the hints spell it out is only tested. |
| **Every berth can be won.** Its tide demands at least 1, and no more than the bosun's grip. | That a good enough locker is found for every day is only tested. |
| **A sailing** has its own length of rope, only built-in words, and a locker that allows its least grip. Without a gale, it demands the moon's share of the bosun's grip, rounded up. That rises from 55% at the quarters to 85% at the new and the full moon. | The moon's phase on a date is only tested. So are the figures for ropes, lockers and least grips, and that everyone gets the same lockers. |
| **A gale** blows at the sailings of every Friday from January 15, 2027 on, and changes no other day. It adds the sailing's figure to the demand, up to the bosun's best, and the amount given for the orders is what it added. It leaves the locker, the rope and the bosun's phrase alone. It never makes a phrase do better, and never costs one its star. | The figures 1, 2 and 3 are only tested, as is that lessons and practice have no gale. The weekday is Stet's `Date.weekday`. |
| **A word's marks** are exactly its letters that would pair with one on the rope, if it came next. | |
| **The mate's goal.** The mate helps exactly when the phrase is a logged try and the berth has no star. The goal is to hold until some try has held, and then to match the bosun. | |
| **The count** is exactly the fewest changes that reach the goal. Every phrase that may be tied and is short of the goal gets one. | |
| **The nudge** is for a change that brings the goal one nearer. Of those changes, it leaves the most grip, with ties settled as above. It names no word that isn't in the phrase. | |
| **The logbook.** Logging never loses or changes a try or a nudge, lowers a count of hints, or touches another berth. A try is logged unless its phrase has already done at least as well there. A nudge is logged once for a phrase, and changes no try or hint. | This is about the logbook in memory. Saving it, reading it back and keeping each berth under its own name are only tested. A save can be lost, and a log that can't be read is replaced by an empty one. |
| **A berth's medal** is the best that any of its logged tries earned. | A saved try isn't judged again (see Limits). |
| **The page logs only tries that a berth has judged.** | It covers `log.record`, which is the one way to log a try today, and rests on Stet's experimental model of pages. |

The claims are in site/src/rules, except for the chart's dots, in site/src/shapes/brackets.stet, and the
last one, in site/src/app.stet.

## What's checked as it runs

The page panics if a locker has a word that isn't plain letters, if a lesson's locker has no grip in
it, or if a rope is laid out with more letters than it has room for. A saved log that can't be read is
set aside, and the game starts with an empty one.

## What's only tested

- That a locker is found for every day. The tests try a month of days and a few distant ones. They pin
  the word list, one locker and another day's best phrases, since a change there changes past days.
- The moon's phase, against eclipses from 1919 to 2186, and the names of the tides.
- That a pull is about the phrase and the berth on show, and that the loops still drawn have all of the
  grip. These are `tested claim`s in deck.stet and pull.stet, tried after each event in the page tests.
- Saving and sharing the log, and the notice for one that can't be read. site/src/log_sample.json is a
  log as players' browsers held it before there was a mate.
- Old tabs. The page tests have a model of one, and test/saves.py checks that the page leaves nothing that
  would block one. slow/old_tabs.py builds real ones from git, and isn't part of the gate, so run it after
  any change to what's saved. The two blocks in Limits were tried by hand.
- The mate, against a plain model, for every phrase of the lessons, a week of dawns, two in a gale and
  some tight ropes. test/stalled.py has the worker's download fail, hang or come late, and wants the
  count within five seconds of the verdict. The longest searches were only timed by hand.
- The half second between hints, by mouse, touch and key.
- All that's drawn. Generated tangles, on each length of rope and at each stage of a pull, have to keep
  the middle of the rope in the picture, with pinched letters touching and no letter hiding another.
  Nothing but the waves may be painted over a letter. The rope, its pinches, the chart's brackets and
  dots, the moons and the tide table's water are read back from the page, and so is how wide a pinch
  is painted as it closes. Nothing checks the scenery, beyond that a gale's storm is there and behind the
  rope, or the rest of how it all looks.
- Contrast themes, by test/contrast.py, which measures the pixels of each letter and sign on each kind of
  screen, apart from the text in the phrase's field. It uses Chromium's two stand-in themes, and Windows
  itself hasn't been tried.
- The page itself: typing, picking, dragging, tracing by pointer and by key, a mouse at rest, interrupted
  pulls, reloads, two tabs, midnight, and what a phone has in view. A test plays the sounds, but nothing
  checks how they sound.

## The code

| In site/src | What it has |
|-|-|
| rules/ | Loops, phrases, tides, gales, lessons, the mate and the logbook, with no page in them |
| shapes/ | The geometry of the tangle, its motion and the chart |
| views/ | The harbor, the chart and the controls, each with its style sheet |
| The files at the top | The page, and its state: the deck, the pull, the log, the mate's reckoning, and so on |

Two rules keep old tabs saving. Everything is saved through saving.stet and never by a slot, and the saved
log, whose form is in rules/saved_log.stet, gets no new fields.

The page uses Stet's look, icons, tabs, dialog, toasts and extra/sortable. It leaves out three parts
that might seem to fit. The combobox would cover the locker, which already shows every word that can be
picked. The tide table is a calendar of buttons, and the tries are a short list, so neither needs
extra/data_table. And what a loop grips is said in the commentary, since a tooltip would cover the
tangle. The notice of an unreadable log isn't a toast, which would fade or lie over the controls.
