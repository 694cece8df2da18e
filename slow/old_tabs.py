#!/usr/bin/env -S python3 -B
"""Plays in tabs of earlier releases, built from git's history, beside a tab of this one.

An interim release has the mate, and saves nudges as a field (see site/src/rules/saved_log.stet).
Stet's page tests can only run one release. Run this from the project's top, after any change to what's saved.
"""
import itertools
import os
import subprocess
import sys
import time

sys.path.append("test")
from chromium import Browser, Site, Tab


def release(folder):
    subprocess.run(["stet", "release", "--no-tests"], cwd=folder, check=True, stdout=subprocess.DEVNULL)
    return f"{folder}/site/dist"


def release_of(commit):
    folder = f"tmp/releases/{commit}"
    if not os.path.exists(f"{folder}/site/dist"):
        os.makedirs(folder, exist_ok=True)
        subprocess.run(f"git archive {commit} | tar -x -C {folder}", shell=True, check=True)
        release(folder)
    return f"{folder}/site/dist"


BEFORE_THE_MATE, INTERIM, CURRENT = release_of("a30346b"), release_of("4594c17"), release(".")
site = Site(CURRENT)


def open_dawn(browser, folder):
    site.folder = folder
    tab = Tab(browser, site)
    tab.click("Today’s tide")
    tab.click("Dawn")
    return tab


def press(tab, label):
    """Presses a button, and leaves time for the other tabs to hear of it."""
    tab.click(label)
    time.sleep(0.6)


def try_bacon(tab, asks_the_mate):
    tab.pull("BACON")
    tab.wait_for(".count")
    if asks_the_mate:
        press(tab, "Ask the mate")


def win_the_star(tab):
    press(tab, "Ask the bosun")
    assert tab.pull("GOLD YARD OAR").startswith("A perfect hitch!")
    time.sleep(0.6)
    assert "couldn't be saved" not in tab.texts("body")[0]


def expect_dawn(browser, result):
    tab = open_dawn(browser, CURRENT)
    tab.run("() => { navigator.clipboard.writeText = async text => { window.copied = text } }")
    press(tab, "Copy results")
    line = tab.run("() => copied").splitlines()[1]
    assert line == f"Dawn: ⭐ grip 5, {result}", line


# A star that's won in a tab from before the mate is kept.
for asks_the_mate in [False, True]:
    with Browser() as browser:
        old = open_dawn(browser, BEFORE_THE_MATE)
        try_bacon(open_dawn(browser, CURRENT), asks_the_mate)
        win_the_star(old)
        expect_dawn(browser, "2 tries, 1 hint" + ", 1 nudge" * asks_the_mate)

# So is one that's won in an interim tab, whatever this release has saved.
with Browser() as browser:
    old, new = open_dawn(browser, INTERIM), open_dawn(browser, CURRENT)
    new.run("() => document.querySelector('[aria-label=Sound]').click()")
    try_bacon(new, asks_the_mate=True)
    win_the_star(old)
    expect_dawn(browser, "2 tries, 1 hint, 1 nudge")

# A log that an interim release saved opens whole.
with Browser() as browser:
    tab = open_dawn(browser, INTERIM)
    try_bacon(tab, asks_the_mate=True)
    press(tab, "Ask the bosun")
    tab = open_dawn(browser, CURRENT)
    tab.click("BACON")
    tab.wait_for(".count")
    assert tab.texts(".mate p") == ["3 changes from holding. The mate would swap BACON for another word."]
    assert tab.texts(".tries li button") == ["BACON"] and tab.texts(".tries .hint b") == ["GOLD"]

# The three releases share a log, even if an old one is opened last, as from a browser's cache.
for order in itertools.permutations([BEFORE_THE_MATE, INTERIM, CURRENT]):
    with Browser() as browser:
        tabs = {folder: open_dawn(browser, folder) for folder in order}
        try_bacon(tabs[CURRENT], asks_the_mate=True)
        tabs[INTERIM].pull("GOLD")
        tabs[INTERIM].wait_for(".count")
        press(tabs[INTERIM], "Ask the mate")
        assert tabs[INTERIM].texts(".nudge")
        tabs[CURRENT].pull("OAR")
        time.sleep(0.6)
        win_the_star(tabs[BEFORE_THE_MATE])
        expect_dawn(browser, "4 tries, 1 hint, 2 nudges")

# Opening this release is enough to let a tab from before the mate save again.
with Browser() as browser:
    old = open_dawn(browser, BEFORE_THE_MATE)
    try_bacon(open_dawn(browser, INTERIM), asks_the_mate=True)
    press(open_dawn(browser, CURRENT), "Dawn")
    win_the_star(old)
    expect_dawn(browser, "2 tries, 1 hint, 1 nudge")

print("The old tabs lost nothing.")
