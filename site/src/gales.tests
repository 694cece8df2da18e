// Whole sailings in a gale: their verdicts, counts, medals and results. What the orders, the sky
// and the tide table show of one is tested beside each of those views.
import test_tabs { BrowserTab, css }

import ./helpers { ask_mate, go_to, mate_says, medals_in, open_today, report_of, text_at, try_out }

with test_tabs

fn expect_pull(tab: BrowserTab, phrase: Str, verdict: Str, count: Str) {
  try_out(tab, phrase)
  expect report_of(tab) == verdict and mate_says(tab) == count
}

test "a gale at dawn is in the heading, the orders, the verdict and the results" {
  tab = open_today()
  go_to(tab, "Feb 26", "Dawn")
  expect text_at(tab, "#orders h2") == "Neap tide and a gale"
  expect text_at(tab, ".demand")
    == "This tide demands a grip of 5 from 11 letters of rope. The bosun’s best is 6."
      + " The gale adds 1."
  expect_pull(
    tab,
    "angler eager",
    "Adrift! A grip of 4 is 1 short of the tide.",
    "1 change from holding.",
  )
  expect tab.count(css(".segmented .medal")) == 0
  try_out(tab, "eager angler")
  expect report_of(tab) == "Made fast! A grip of 5 holds. The bosun can get 6."
  tab.click("Copy results")
  expect tab.copied() == """
    A Hitch in the Word, 2027-02-26, in a gale
    Dawn: ⚓ grip 5, 2 tries
    Noon: not tried
    Night: not tried
    """
}

test "a gale at noon is in the harbor's gauge, and the mate's count and nudge" {
  tab = open_today()
  go_to(tab, "Feb 12", "Noon")
  expect text_at(tab, ".gauge small") == "Grip ? · Tide 7 · Bosun 8"
  expect tab.count(css(".pips :not(.extra)")) == 7
  expect text_at(tab, ".demand").ends_with(" The gale adds 2.")
  expect_pull(
    tab,
    "lost ramp steam",
    "Adrift! A grip of 6 is 1 short of the tide.",
    "3 changes from holding.",
  )
  expect ask_mate(tab) == "3 changes from holding. The mate would move STEAM."
  try_out(tab, "curlew iron line")
  expect report_of(tab) == "Made fast! A grip of 7 holds. The bosun can get 8."
  try_out(tab, "steam ticket mast")
  expect report_of(tab) == "A perfect hitch! A grip of 8 holds, and matches the bosun."
  expect medals_in(tab) == ["none", "perfect", "none"]
}

test "an anchor that's won in a gale at night outlasts a reload" {
  tab = open_today()
  go_to(tab, "Feb 12", "Night")
  expect text_at(tab, ".demand")
    == "This tide demands a grip of 16 from 19 letters of rope. The bosun’s best is 20."
      + " The gale adds 3."
  expect_pull(
    tab,
    "cruise hand pier sound",
    "Adrift! A grip of 15 is 1 short of the tide.",
    "3 changes from holding.",
  )
  expect_pull(
    tab,
    "liner scale pier sea",
    "Made fast! A grip of 16 holds. The bosun can get 20.",
    "3 changes from the bosun’s best.",
  )
  tab.reload()
  go_to(tab, "Feb 12", "Night")
  expect medals_in(tab) == ["none", "none", "moored"]
}
