# A Hitch in the Word

This is a word game on a web page. You're a deckhand, and you moor a ferry by typing a short phrase
along her rope. Matching letters are pinched together into loops, and two loops grip only if their
ends alternate, as the O and N loops do in ONION. Then the ferry pulls, the loose loops run out, and you
see whether what's left has enough grip to hold against the tide.

Two shipmates help you. The **bosun** knows the best phrase, and will give it away a word at a time.
The **mate** looks at your own phrase instead, and says what to change.

## Moor your first ferry

The game is written in Stet, whose pages are experimental, and it has been tried only in Chromium. Run
this in the project's folder, and open http://127.0.0.1:8080.

    stet run --watch

1. Choose **Lessons**, and then **1**. A newcomer starts there. ONION is already on the rope.
2. Press **Let the ferry pull**. The loops' ends run O N O N, so they make one gripping pair. The page
   says "A perfect hitch! A grip of 1 holds, and matches the bosun."
3. Press **Next lesson**, and let the ferry pull on REDDER. Each loop lies inside another, so they all
   run out. The page says "Adrift! A grip of 0 is 1 short of the tide."
4. Press **Clear**, type CHURCH, and let her pull again. The ends run C H C H, and she's moored.

After the four lessons comes **Today's tide**, with three sailings at dawn, noon and night. Each lesson
or sailing is a **berth**, which is one puzzle. It has a length of rope, a **locker** of words to use,
and a tide that demands some grip. Type the words or pick them, and drag them into another order if you
like. Each phrase that you pull is a **try**. One that holds earns an anchor, and one that matches the
bosun's best earns a star. Those are the two medals.

Under the harbor, a chart shows the same rope pulled straight, with a dot for each grip. The **tide
table** opens any day of the last four weeks, **Copy results** copies a day's medals to send to a friend,
and **Practice** has a rope with no locker and no tide.

## The rules

### Loops and grip

- Repeated letters pair off in order of appearance, and no letter belongs to two loops.
- Grip is the exact number of pairs of loops whose ends alternate.
- A loop is loose if it grips no other. Loose loops run out from the ferry's end, each going by its
  letter that's nearer the ferry.

### Phrases

- A phrase **may be tied** if it isn't empty, its words are in the locker, none is used twice, and it
  fits the rope. The ferry pulls on no other. Spaces take up no rope, and a phrase needn't fill it.
- The case of A to Z doesn't matter, and the marks `, . ; : ! ? -` count as spaces. So do a phone's
  `– — …`. Any other mark is part of a word, so that word can't be tied.
- Whenever a word is typed and the ferry can't pull, the advice under the phrase gives a true reason.
  If the only trouble is that the word being typed needs more letters to be one from the locker, it's
  calmly said to be unfinished. But letters that already overrun the rope are a mistake.
- Picking a locker word puts it at the end, or takes it out if it's already there. Words come off the
  end to make room, and any half-typed or unknown word is dropped.
- The practice rope takes any 20 letters. There alone, the apostrophes `'` and `’` count as spaces, and
  these letters and their capitals go on the rope as the plain letter, and pair with it: àáâãäå, ç, èéêë,
  ìíîï, ñ, òóôõöø, ùúûü and ýÿ. Anything else is refused, such as Ł, ß, a digit, or an accent that's a
  character of its own.

### Sailings, tides and gales

| Sailing | Letters of rope | Words in the locker | The bosun's best is at least | A gale adds up to |
|-|-|-|-|-|
| Dawn | 11 | 8 | 5 | 1 |
| Noon | 15 | 10 | 8 | 2 |
| Night | 19 | 12 | 15 | 3 |

- A sailing's locker is drawn from 577 built-in words, and is drawn again until it allows that least
  grip. With a whole dictionary, PLANT PLANTS would be the answer to everything. The lessons have a few
  words of their own.
- The date is the player's own, and everyone gets the same lockers for a date.
- The bosun's phrase is the best that the locker allows. **The tide never demands more grip than that
  known phrase achieves** on that length of rope.
- A sailing's tide demands the **moon's share** of the bosun's grip. That runs from 55% at the moon's
  quarters to 85% at the new and the full moon, and is rounded up.
- A **gale** blows on every Friday from January 15, 2027 on, but never on a lesson or the practice rope.
  It adds its figure to the rounded share, and the sum is the tide's demand everywhere. The lockers, the
  ropes and the bosun's phrases don't change.
- A gale stops at the bosun's best, so it can add less, or nothing, as at dawn on January 22, 2027. Where
  the demand is the bosun's best, as at about half of a gale's sailings, any phrase that holds earns a star.
- In a gale, the **orders**, which give the demand, end with what it really adds, even if that's
  "The gale adds 0." Whatever it adds, the heading ends with "and a gale", the sky is stormy, and Copy
  results begins with a line that ends ", in a gale". The tide table marks the day with a sign for wind,
  but its water shows only the moon's share.

### Help from the bosun and the mate

Both help at every berth, and neither on the practice rope.

- Each word that the bosun gives away is a **hint**. A press that comes less than half a second after one
  that gave a word gives nothing and logs nothing, whether it's by mouse, touch or key. So a double click
  costs one hint.
- In each locker word that isn't in the phrase, the mate **marks** the letters that would pair with one now
  drawn on the rope if the word came next, whether or not there's room. Half-typed letters count, and any
  that overrun the rope don't. A marked word still reads as a word, on screen and aloud.
- The mate's **goal** is any phrase that holds, until the berth has an anchor. Then it's any that matches
  the bosun's grip.
- A **change** moves one word to another place, takes one out, swaps one in its place for a locker word
  that isn't in the phrase, or puts such a word in anywhere. It has to leave a phrase that may be tied.
- The **count** is exactly the fewest changes that reach the goal. It's free, and it's shown in the harbor
  and announced whenever the phrase is one of the berth's logged tries, unless the ferry is pulling.
- Ask the mate is beside the count, and gives a **nudge**. Of the changes that bring the goal one nearer,
  that names the one that leaves the most grip. Ties go by the order of the four kinds above, and then to
  the word nearest the quay. It never names a place or a word that isn't in the phrase, and alters nothing.
- A nudge is logged once for each phrase at a berth. From then on it's shown with that phrase's count,
  for the goal at that time. It's no hint, and costs no medal. Copy results counts a sailing's nudges.
- Once the berth has a star, there's no count and no nudge.

### The log

- Tries, hints and nudges are saved in the browser, in a log that all of its tabs share. A half-typed
  phrase isn't saved.
- There's no limit on tries, and the same phrase counts once. A pull doesn't count if its words or its
  sailing are changed, or the page is left, before the verdict.
- What's been logged stays logged, so a later, worse try never costs a medal. Even a medal that was logged
  without a day's gale stands everywhere, Copy results included, and pulling that phrase again in the gale
  isn't another try.
- Whenever the page opens on a saved log that it can't read, it says so, and starts afresh. The notice
  stays until the first try or hint is saved. The old text is then kept under `logbook.unread`, though
  nothing brings it back.
- If the browser won't take a save, a toast says so until it's dismissed or a save works. What wasn't saved
  stays on show, and goes in with the tab's next save.

### What the page shows

- While a pair's letters are still apart, a thread of their color joins them. It swells into a pinch
  when they meet.
- Pointing at a letter traces its loop. The player points by moving or pressing the mouse, by touch, or by
  tabbing to the letter on the chart. A letter that comes to a resting mouse traces nothing.
- Once a pull begins, its commentary and then its verdict stay on show until the player points at a letter.
- On a screen under 640 pixels wide, the locker comes straight after the harbor, so that at 390 by 664
  the whole tangle, the verdict, the mate and every word fit in view together. The rest may need a
  scroll. Nothing covers the control that has the focus, so toasts are at the top there.
- In a dark or a light contrast theme, every word and number can be read, and the locker's marks, the
  gauge's lit pips, the medals and the tide table's water all show. The harbor keeps its own colors.

## Limits

- **A saved log that can be read is believed.** Its tries aren't judged again, so one that's edited by
  hand can show any medal or grip, and Copy results passes that on. If such a try may not be tied, or
  is at the goal already, it gets no count.
- **A save can be lost, or slow.** The log is in the browser's local storage. A browser that's killed can
  lose a minute of saves there, and two tabs that save within a few milliseconds can lose one. A save takes
  up to half a second on a log of five years at 30 tries a day.
- **A pull can outlast leaving the page.** If the player comes back by Back, and the browser has kept the
  page, the pull goes on and is logged.
- **A count can come a moment late.** The mate searches in a worker while the ferry pulls, and keeps each
  answer until the page is reloaded. A try that's tied again after a reload, or for a new goal, waits
  for its search. That's usually too short to notice, but can be about a second on the rare night that
  has 50,000 phrases. If the worker fails to load, or hasn't loaded two seconds after it's asked, the
  page pauses to search by itself, and gives the same count.
- **A letter's bead may lose a pixel of its rim** at the picture's left edge on a phone, though the letter
  stays whole. That's very rare with a locker's words, and about 1 in 300 with random letters in Practice.
- **A long try can overflow its list** on a narrow phone, such as one 320 pixels wide. Its grip is pushed
  partly out of sight, and the list scrolls sideways.
- **Chromium can drop a letter that's typed over a ß.** Type "straße", select it all and type "onion",
  and the field holds "nion". Any field that's styled in capitals does the same.

### Old tabs

A tab that's left open goes on running its own release, and shares the log with newer ones. An **interim**
release is one that came after the mate and before today's form of the log. You can tell one because it has
the mate, but refuses José on the practice rope.

- Whatever this page has saved, a tab from before the mate can save its tries and hints, and it keeps this
  page's nudges. An interim tab can save too, except as below. It stops showing nudges once this page has
  rewritten the log, though they're all kept.
- **An interim tab that saves anything can block a tab of an older release** that was opened before it.
  The blocked tab says "Your changes couldn't be saved on this device.", and the tries, hints and nudges
  that it can't save are lost. Reloading it lifts the block. No form of the log prevents both of these.
  - A tab from before the mate is blocked from each interim save of the log until this page next opens or
    saves the log.
  - An interim tab that has no gales is blocked the other way round, from when this page opens or saves
    the log until the next interim save of it.
- **A tab from before there were gales has none,** until it's reloaded. The medals that it logs stand, and
  it can log a phrase a second time, if the gale had judged it differently.

To keep old tabs saving, the page saves everything through saving.stet and never by one of Stet's slots,
and the form in rules/saved_log.stet gets no new fields. The page tests have a model of an old tab, and
test/saves.py checks that the page leaves nothing that would block one. slow/old_tabs.py builds real ones
from git. Neither `stet test` nor its scripts run that, so run it after any change to what's saved. None of
this is proved, and the two blocks were only tried by hand.

## What's proved

The table's first column is proved for every input, with two gaps. **What you see is only tested,** since
no proof covers the page's asking about the right phrase and berth, or its wording and drawing of the
answer. And **nothing proves that an answer comes,** so a call might panic, or a search never end.

| Proved | Where the proof stops |
|-|-|
| **Loops and grip** follow their three rules exactly. A loose loop runs out once, and costs no grip. The chart is given a dot for each grip. | Where the dots go is only tested. |
| **Typing** splits words at spaces and the ten marks, and makes A to Z small. A berth changes nothing else. The last word is still being typed until a space or mark follows it. | A space is whatever Stet's `Char.is_space` says. |
| **A berth judges** exactly the phrases that may be tied, by their letters end to end, which are those given for drawing. A phrase holds exactly when its grip meets the demand, and earns a star exactly when it equals the bosun's. | This needs a locker's words to be plain letters, which is checked as it's stocked. |
| **The practice rope** takes any letters from A to Z that fit, and gives a true reason for refusing anything else. | Making apostrophes and accents plain is only tested, on all of Unicode. |
| **The advice** at a berth follows its rule exactly, and never complains of a phrase that may be tied. | An "unfinished" word may be the start of one that's used already, or won't fit. |
| **Picking** keeps the other words in order, and takes off only as many as it has to. What's left may be tied, or is empty. | This is for a word that fits the rope. Picking after a mistake or a half-typed word is only tested. |
| **The bosun's phrase** may be tied. No other has more grip, or as much from less rope. | That the hints spell it out is only tested. |
| **Every berth can be won,** and demands a grip of at least 1. | Finding a locker for every day is only tested, on a month and a few distant days. |
| **A sailing** has its length of rope, only built-in words and its least grip. Without a gale, it demands the moon's share. | The moon's phase is only tested, against eclipses from 1919 to 2186. So are the figures in the table of sailings, and that everyone gets the same lockers. |
| **A gale** blows on just its days, changes only the demand, by its rule, and gives the orders what it added. It never helps a phrase, or costs one its star. | That lessons and practice have none is only tested. The weekday is Stet's `Date.weekday`. |
| **The mate's** marks, goal, count and choice of nudge follow their rules exactly. There's a count for each logged try that may be tied and is short of the goal, until the berth has a star. | |
| **Logging** never loses or changes a try or a nudge, lowers a count of hints, or touches another berth. A try is logged unless its phrase has already done as well there. A nudge is logged once, and changes no try or hint. A berth's medal is the best of its tries'. | This is about the log in memory. Saving it, reading it back, sharing it and keeping each berth under its own name are only tested. See Limits too. |
| **The page logs only tries that a berth has judged.** | This covers `log.record`, which is the one way to log a try today, and rests on Stet's experimental model of pages. |

The claims are in site/src/rules, shapes/brackets.stet and app.stet. Three things are checked as the page
runs instead. It panics if a locker has a word that isn't plain letters, if a lesson's locker has no grip
in it, or if a rope is laid out with more letters than it has room for.

## What's only tested

The tests cover these things too.

- They check the tides' names, and pin the word list and two days' sailings, since changing words.txt
  changes every day's lockers, including past ones.
- After each event, the `tested claim`s in deck.stet and pull.stet check that a pull is about the phrase
  and the berth on show, and that the loops still drawn have all of the grip.
- They try failed saves, unreadable logs and old ones, such as log_sample.json, from before the mate.
- They compare the mate with a plain model, for every phrase of the lessons, nine dawns and some tight
  ropes. test/stalled.py has the worker's download fail, hang or come late, and wants the count within
  five seconds of the verdict. The longest searches were only timed by hand.
- Generated tangles have to keep the middle of the rope in the picture, with pinched letters touching and
  no letter hiding another. Nothing but the waves may be painted over a letter. The rope, its pinches, the
  chart, the moons and the tide table's water are read back from the page. Nothing checks the rest of how
  it looks, except that a gale's storm is there and behind the rope.
- test/contrast.py measures the pixels of each letter and sign, apart from the text in the phrase's field.
  It uses Chromium's two stand-in contrast themes, and Windows itself hasn't been tried.
- They play the page by mouse, touch and key, including the example above, hasty hints, interrupted pulls,
  reloads, two tabs, midnight and a phone's screen. They play the sounds, but nothing checks how they sound.

## Working on the code

    stet test       # runs the tests, and with --scripts those in test/, which need Python and Chromium
    stet prove      # proves the claims
    stet release    # writes the site to site/dist

| In site/src | What it has |
|-|-|
| rules/ | Loops, phrases, tides, gales, lessons, the mate and the log, with no page in them |
| shapes/ | The geometry of the tangle, its motion and the chart |
| views/ | The harbor, the chart and the controls, with their style sheets |
| The files at the top | The page, and its state: the deck, the pull, the log, the mate's reckoning, and so on |

A file's tests are beside it, so phones are in screen.tests. Two subjects span several files, and have
gales.tests and shared_log.tests to themselves. What the tests share is in helpers.tests,
rules/date_helpers.tests and rules/log_helpers.tests. Some spec functions and tests' models look just like
the code that they check. Keep them apart, or one slip would change both.

The page uses Stet's look, icons, tabs, dialog, toasts and extra/sortable. It leaves out three parts
that might seem to fit. The combobox would cover the locker, which already shows every word that can be
picked. The tide table is a calendar of buttons, and the tries are a short list, so neither needs
extra/data_table. And what a loop grips is said in the commentary, since a tooltip would cover the
tangle. The notice of an unreadable log isn't a toast, which would fade or lie over the controls.
