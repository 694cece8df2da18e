# Reviews

## January 9, 2027, at 63cfb22

One bug, which needs a tab from an older release. None was found in the game's rules or its answers.

### What was tried

It was all done on the released site in Chromium, except the first line.

- The bosun's best at every sailing of 1,500 days from December 13, 2026, against a separate model.
- 205 pulls at 24 sailings, calm and in a gale, against a separate model: the verdict, the letters, the
  chart's dots, the marks, the mate's count and nudge, and Copy results after a reload. All agreed.
- The mate at its hardest in those days (57,984 phrases on one night, and a count of 6 on another),
  with and without its worker. The longest wait was 0.8 seconds.
- Odd text, half-composed input, the fullest practice rope, dragging by mouse and by key, undo, double
  clicks and taps, and turning the screen during a pull.
- Midnight, zones on both sides of the date line, and locales with other calendars.
- Two tabs, tabs from before the mate and before the gale, full or blocked storage, a killed browser,
  and a log that was cut short and then put back.

Other browsers, a real phone, a screen reader and the sounds weren't tried.

### Bugs

**1. A tab from before the mate loses its tries, hints and medals.**

- **Input.** On January 9, 2027, serve the release of a30346b, and open Today's tide in tab A. Serve
  the current release at the same address, and open Today's tide in tab B. In B, pull BACON at dawn. In
  A, press Ask the bosun, pull GOLD YARD OAR, and then reload. Use the real clock: the result changed
  when the tabs had fake clocks that started at the same time.
- **Right answer.** Dawn has its star, two tries and one hint. README.md's Limits say that such a tab
  drops only the nudges, and that "Tries and hints are safe." TICKET.md accepts the limit on those terms.
- **What it did.** A showed "A perfect hitch!" and listed the try and the hint, with the notice "Your
  changes couldn't be saved on this device." Neither reached the log. After the reload, dawn had only
  BACON, with no star and no hint. It was the same whether or not B had asked the mate. If it had, the
  nudge was kept, where README.md says that it's dropped. A tab from before the gale saved as it should.

### For the owner to decide

Each of these is a gap that README.md or a claim names, and each was seen.

- **A killed browser loses a new medal, and nothing says so.** A star was won, and the browser was
  killed a second later. It reopened with no log.
- **Two tabs that save at the same instant lose one save.** Hints at dawn and at noon, timed by a script,
  lost one in 10 runs of 10. A person could hardly do that.
- **One bad value sets the whole log aside.** With one lesson's `hints` at -1, every day's medals went.
  The page says so, but offers no way to get them back.
- **An edited log is believed.** Copy results passed on "Dawn: ⭐ grip 99, 1 try".
- **A tab from before the gale wins medals that the gale refuses.** At dawn on February 26, ANGLER EAGER
  went adrift in a new tab and then held in an old one. The new tab listed the phrase twice, and copied
  "⚓ grip 4, 2 tries" under "in a gale", where the tide is 5. So "The same phrase counts once" has an
  exception.
- **About half of a gale's sailings can be held only with a star.** That's 324 of the 630 in those 1,500
  days. At 18 of them the gale adds nothing.
- **A pick drops a mistyped word without saying so.** At night on March 1, typing LAST WADE ROWR and
  picking ALOFT leaves LAST WADE ALOFT.
- **A word can be "unfinished" though no ending would help.** That night, LAST LAS and ALOFT LAST WADE TRA
  are both calmly called unfinished. LAST is already used, and TRAWLER wouldn't fit.

### Also seen

Type "straße" in the phrase's field, select it all and type "onion", and the field holds "nion". A bare
field that's styled in capitals does the same, so the fault is Chromium's.

## January 9, 2027, a second review, at 5749f2f

Two bugs, both in what the page shows. Neither loses anything, and none was found in the rules. The code
hasn't changed since the review above, so its bug is still open.

### What was tried

This review looked where the first didn't. It was all done on the released site in Chromium, except the
first line.

- 43,800 tangles of real lockers' phrases over a year, wide and narrow, before and after loose loops run
  out. No letter hid another or left the picture.
- Dark mode, forced colors in dark and light, a screen 320 pixels wide, and phones held sideways.
- A mouse left at rest over the harbor, and double clicks and taps on the buttons that lead to the next
  berth, where Ask the bosun can take their place. No double click took a hint.
- About 2,800 random clicks, taps, keys, resizes and reloads at three sizes, some with a word lifted. After
  each, the letters, the dots, the grip and the log were checked against a separate model. All agreed.
- The lessons, two sailings and the tide table by keyboard, and the count of notes in a pull with sound on.
- Going offline, and a worker's script that's missing, cut off, replaced by HTML or stalled.
- Leaving the page and coming back by Back, with another tab saving meanwhile.
- A log of five years at 30 tries a day (3.8 MB), whose longest pause was 0.2 seconds. A second
  unreadable log, which is kept beside the first.
- Opening each of 364 nights, with the processor slowed four times. The longest took 0.7 seconds.

Other browsers, a real phone and a screen reader still weren't tried, and nobody listened to the sounds.

### Bugs

**1. In a dark high-contrast theme, the locker's marked letters vanish.**

- **Input.** Have Chromium emulate `forced-colors: active` and `prefers-color-scheme: dark`, which stands
  in for a dark contrast theme on Windows. Windows itself wasn't tried. Open lesson 4, which begins with
  BOAT on the rope.
- **Right answer.** The locker reads BOAT, OATS, SEA and TAR, with the letters that would pair underlined.
  README.md says "A marked word still reads as a word, on screen and aloud."
- **What it did.** The locker read BOAT, S, SE and R. Each marked letter and its underline were black on
  black. At night on January 9, 2027, with TRUE PARROT typed, all ten of the other words lost letters:
  NEAR read "N", and BROAD read "B D". So a player can't read the words that would help most. A light
  contrast theme and ordinary dark mode don't have the fault.

**2. A mouse at rest over the harbor can wipe out the verdict.** This one is minor.

- **Input.** At 1280 by 800, at night on January 9, 2027, type TRUE PARROT TUG SPRAT. Leave the mouse at
  (337, 410), where it traces no loop. Press Enter, and touch nothing.
- **Right answer.** "A perfect hitch! A grip of 16 holds, and matches the bosun." stays on show, since the
  player hasn't pointed at anything. SPEC.md has the player see whether the rope holds, and tracing.stet
  says that a pointer that has been left on a letter "mustn't hide the verdict".
- **What it did.** The verdict showed for 0.2 seconds. Then an R came to rest under the mouse, and "The R
  loop grips U, P and A." took the verdict's place until the mouse was moved. It was the same at (230, 412)
  and (441, 238). The star was logged.

### For the owner to decide

- **A stalled download leaves the mate silent.** README.md says that the page searches by itself if the
  worker can't be loaded, and it does when the request fails. But when the request just hung, BACON at dawn
  had no count and no Ask the mate after 200 seconds, and nothing said why. In a shorter stall, both came
  once the script did.

### Also seen

- README.md says that a pull doesn't count if the page is left before the verdict. If the player comes
  back by Back, and the browser has kept the page, the pull goes on and is logged. That does no harm.
- At 320 pixels wide, a long night's try pushes its grip partly out of the list, which then scrolls
  sideways. It fits at 360.
