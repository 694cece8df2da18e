#!/usr/bin/env -S python3 -B
"""Checks that the mate speaks though every download after the page's own hangs."""
import os
import time

from chromium import Browser, Site, Tab

site = Site(os.environ["SITE"])
with Browser() as browser:
    tab = Tab(browser, site)
    site.flowing.clear()
    tab.click("Today’s tide")
    assert tab.pull("BACON") == "Adrift! A grip of 0 is 4 short of the tide."
    tab.wait_for(".count", seconds=5)
    assert tab.texts(".mate p") == ["3 changes from holding."]
    tab.click("Ask the mate")
    said = ["3 changes from holding. The mate would swap BACON for another word."]
    assert tab.texts(".mate p") == said

    site.flowing.set()
    time.sleep(2)
    assert tab.texts(".mate p") == said
    assert tab.run("() => localStorage.logbook").count("nudged") == 1
