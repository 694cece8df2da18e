#!/usr/bin/env -S python3 -B
"""Checks that the mate's count comes in time, however the downloads after the page's own fare."""
import os
import threading
import time
from concurrent.futures import ThreadPoolExecutor

from chromium import Browser, Site, Tab


# Each of these is given a download, and an event that's set when the connection clears.
def arrives(download, cleared):
    return True


def fails(download, cleared):
    download.send_error(503)


def hangs(download, cleared):
    return cleared.wait()


def hangs_halfway(download, cleared):
    download.wfile.write(b"HTTP/1.0 200 OK\r\nContent-Type: text/javascript\r\nContent-Length: 9999\r\n\r\n/*")
    cleared.wait()


def hangs_the_second_time(download, cleared):
    download.server.fate = lambda later: hangs(later, cleared)
    return True


def is_an_empty_script(download, cleared):
    download.wfile.write(b"HTTP/1.0 200 OK\r\nContent-Type: text/javascript\r\n\r\n")


def is_two_seconds_late(download, cleared):
    time.sleep(2)
    return True


def expect_count(tab, count):
    tab.wait_for(".count", seconds=5)
    assert tab.texts(".count") == [count] and tab.texts(".mate button") == ["Ask the mate"]


def play(fate):
    site, cleared = Site(os.environ["SITE"]), threading.Event()
    with Browser() as browser:
        tab = Tab(browser, site)
        site.fate = lambda download: fate(download, cleared)
        tab.click("Today’s tide")
        assert tab.pull("BACON") == "Adrift! A grip of 0 is 4 short of the tide."
        expect_count(tab, "3 changes from holding.")
        tab.click("Ask the mate")
        said = ["3 changes from holding. The mate would swap BACON for another word."]
        assert tab.texts(".mate p") == said

        # A later question mustn't wait behind the first one's download, or one that's been called off.
        tab.type("OAR")
        tab.click("Let the ferry pull")
        tab.pull("GOLD YARD")
        expect_count(tab, "1 change from holding.")

        tab.click("BACON")
        cleared.set()
        time.sleep(2)
        assert tab.texts(".mate p") == said
        assert tab.run("() => localStorage.logbook").count("nudged") == 1


FATES = [arrives, fails, hangs, hangs_halfway, hangs_the_second_time, is_an_empty_script, is_two_seconds_late]
with ThreadPoolExecutor(2) as pool:
    plays = {fate.__name__: pool.submit(play, fate) for fate in FATES}

faults = {name: play.exception() for name, play in plays.items() if play.exception()}
assert not faults, faults
