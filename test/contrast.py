#!/usr/bin/env -S python3 -B
"""Checks by the screen's pixels that the page can be read in a dark and a light contrast theme."""
import json
import os
import sys
from concurrent.futures import ThreadPoolExecutor

from chromium import Browser, Site, Tab

# These are WCAG's least contrasts.
FOR_TEXT, FOR_SIGNS = 4.5, 3.0

BOXES = """selector => [...document.querySelectorAll(selector)].map(it =>
  [`${selector} ${it.closest('[aria-label]')?.ariaLabel ?? ''}`, it.getBoundingClientRect().toJSON()])"""

# Forced colors can't be made transparent, so each text is put in an element of its own to be hidden.
WRAP_TEXTS = """selector => {
  const walker = document.createTreeWalker(document.querySelector(selector), NodeFilter.SHOW_TEXT), texts = []
  while (walker.nextNode()) texts.push(walker.currentNode)
  for (const text of texts.filter(it => it.data.trim() && !it.parentElement.closest('.sr-only'))) {
    const { namespaceURI, ownerSVGElement } = text.parentElement
    const ink = document.createElementNS(namespaceURI, ownerSVGElement ? 'tspan' : 'ink')
    ink.classList.add('ink')
    text.replaceWith(ink)
    ink.append(text)
  }
}"""

LETTER_BOXES = """selector => [...document.querySelectorAll(selector)].flatMap(ink =>
  [...ink.textContent.matchAll(/[a-z0-9]/gi)].map(letter => {
    const range = new Range()
    range.setStart(ink.firstChild, letter.index)
    range.setEnd(ink.firstChild, letter.index + 1)
    return [`${letter} of "${ink.closest(':not(mark, .ink)').textContent}"`, range.getBoundingClientRect().toJSON()]
  }))"""

ADD_STYLE = """css => {
  const sheet = new CSSStyleSheet()
  sheet.replaceSync(css)
  document.adoptedStyleSheets.push(sheet)
}"""

# The greatest contrast, in each box, between a pixel of one picture and the same pixel of the other.
# A box is trimmed of the letter before it, and deepened to take in an underline.
CONTRASTS = """async (pictures, boxes) => {
  const pens = await Promise.all(pictures.map(async png => {
    const bitmap = await createImageBitmap(new Blob([Uint8Array.from(atob(png), c => c.charCodeAt(0))]))
    const pen = new OffscreenCanvas(bitmap.width, bitmap.height).getContext('2d', { willReadFrequently: true })
    pen.drawImage(bitmap, 0, 0)
    return pen
  }))
  const linear = c => (c <= 10 ? c / 3294.6 : ((c / 255 + 0.055) / 1.055) ** 2.4)
  const light = (p, at) => 0.2126 * linear(p[at]) + 0.7152 * linear(p[at + 1]) + 0.0722 * linear(p[at + 2]) + 0.05
  return boxes.map(({ x, y, width, height }) => {
    const [a, b] = pens.map(pen => pen.getImageData(x + 1, y, Math.max(1, width - 1), height + 3).data)
    let most = 1
    for (let at = 0; at < a.length; at += 4) {
      most = Math.max(most, light(a, at) / light(b, at), light(b, at) / light(a, at))
    }
    return most
  })
}"""

# What the page says without words, and the style that would take each away.
SIGNS = {
    "mark": "text-decoration: none",
    ".lit": "background: none",
    ".counted": "fill: none",
    ".pips span": "visibility: hidden",
    ".water": "visibility: hidden",
    ".medal": "visibility: hidden",
    ".gale-mark": "visibility: hidden",
    ".day > svg": "visibility: hidden",
}

# A star, an anchor and a try that went adrift, in the gale of the 15th and on two earlier days.
LOG = {"entries": {
    f"2027-01-{day} {sailing}": {"trials": [{"words": phrase.split(), "grip": grip, "outcome": outcome}]}
    for day in ["01", "08", "15"]
    for sailing, phrase, grip, outcome in [
        ("dawn", "turn turnip", 6, "perfect"),
        ("noon", "travel trade", 9, "moored"),
        ("night", "iron rain", 3, "adrift"),
    ]
}}

faults = []


class ThemedTab(Tab):
    def __init__(self, browser, site, theme, day=9):
        media = {"forced-colors": "active", "prefers-color-scheme": theme, "prefers-reduced-motion": "reduce"}
        super().__init__(browser, site, day, media)
        self.theme = theme

    def picture(self):
        self.run("() => new Promise(done => requestAnimationFrame(() => requestAnimationFrame(done)))")
        return self.send("Page.captureScreenshot", optimizeForSpeed=True)["data"]

    def expect_contrast(self, find, selector, hiding, least):
        """A thing can be seen if the screen changes enough, where it is, when a style hides it."""
        shown = self.picture()
        boxes = self.run(find, selector)
        assert boxes, f"There's no {selector}."
        self.run(ADD_STYLE, hiding)
        contrasts = self.run(CONTRASTS, [shown, self.picture()], [box for _, box in boxes])
        self.run("() => { document.adoptedStyleSheets.pop() }")
        for (name, _), contrast in zip(boxes, contrasts):
            if contrast < least:
                faults.append(f"{self.theme}: {name} has a contrast of {contrast:.1f}")

    def expect_readable(self, selector):
        """This ends with a reload, since the page can't go on once its texts have been wrapped."""
        self.run(WRAP_TEXTS, selector)
        self.expect_contrast(LETTER_BOXES, ".ink", ".ink { visibility: hidden }", FOR_TEXT)
        self.load()

    def expect_seen(self, sign, root="body"):
        self.expect_contrast(BOXES, f"{root} {sign}", f"{sign} {{ {SIGNS[sign]} !important }}", FOR_SIGNS)

    def expect_all_clear(self, root="body"):
        for sign in SIGNS:
            if self.texts(f"{root} {sign}"):
                self.expect_seen(sign, root)
        self.expect_readable(root)


def check_locker(tab):
    tab.click("4")
    assert tab.texts(".locker button") == ["boat", "oats", "sea", "tar"]
    assert tab.texts(".locker mark") == list("oat" "a" "ta")
    tab.expect_seen("mark")
    tab.expect_readable(".locker")

    tab.click("Today’s tide")
    tab.click("Night")
    tab.type("TRUE PARROT")
    assert len(tab.texts(".locker button")) == 12 and tab.texts("[aria-label=near] mark") == list("ear")
    tab.expect_seen("mark")
    tab.expect_readable(".locker")


def check_gauge_and_tide_table(tab):
    tab.click("Today’s tide")
    tab.click("Night")
    assert tab.pull("TRUE PARROT TUG") == "Adrift! A grip of 2 is 11 short of the tide."
    assert len(tab.texts(".pips span")) == 16 and len(tab.texts(".pips .lit")) == 2
    tab.expect_seen(".lit")

    tab.click("Tide table")
    assert tab.texts(".day[aria-current]") == ["9"]
    tab.expect_seen(".water")
    water = [box["height"] for _, box in tab.run(BOXES, ".water")]
    january_8, december_31 = water[-2], water[-10]
    assert january_8 > december_31 + 20
    tab.expect_readable(".day[aria-current]")


def check_every_screen(tab):
    tab.resize(1280, 960)
    tab.open_log("unreadable")
    tab.click("2")
    tab.expect_all_clear()

    tab.click("Practice")
    tab.expect_all_clear()
    tab.click("Practice")
    tab.type("R2D2 onion")
    tab.expect_all_clear()

    tab.open_log(json.dumps(LOG))
    tab.click("IRON RAIN")
    tab.wait_for(".count")
    tab.click("Ask the mate")
    tab.click("Ask the bosun")
    tab.expect_all_clear()

    tab.click("Noon")
    tab.expect_all_clear()

    tab.click("Dawn")
    tab.pull("turn turnip")
    tab.click("Copy results")
    tab.wait_for(".toast")
    tab.expect_all_clear()

    # A day's number, moon, gale and medals are most crowded on a small phone.
    for width in [1280, 320]:
        tab.resize(width, 800)
        tab.click("Tide table")
        tab.expect_all_clear("dialog")


def check_theme(theme):
    with Browser() as browser:
        tab = ThemedTab(browser, site, theme)
        check_locker(tab)
        check_gauge_and_tide_table(tab)
        check_every_screen(ThemedTab(browser, site, theme, day=15))


site = Site(os.environ["SITE"])
with ThreadPoolExecutor() as pool:
    list(pool.map(check_theme, ["dark", "light"]))

sys.exit("\n".join(sorted(set(faults))) or None)
