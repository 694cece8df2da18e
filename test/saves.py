#!/usr/bin/env -S python3 -B
"""Checks that the page leaves nothing in the browser's storage but its log and its choice of sound.

A slot's save also leaves Stet's mark of the newest build, which stops older tabs from saving. The page
can't see that mark, and nor can a page test.
"""
import os

from chromium import Browser, Site, Tab

with Browser() as browser:
    tab = Tab(browser, Site(os.environ["SITE"]))
    tab.click("Today’s tide")
    tab.pull("BACON")
    tab.wait_for(".count")

    # This presses every button that leaves the phrase and the sailing as they are.
    tab.run("() => document.querySelectorAll('button:not([role=tab], form *, .orders *)').forEach(it => it.click())")
    tab.wait_for(".nudge")
    tab.wait_for(".tries .hint b")
    keys = sorted(tab.run("() => Object.keys(localStorage)"))
    assert keys == ["logbook", "sound"], keys
