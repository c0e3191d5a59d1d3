#!/usr/bin/env -S python3 -B
"""In any window of 320 by 200 or more, everything is within reach, and never sideways."""
import random

from support.chromium import open_browser

# The largest yards are 9 squares by 8, and their fence needs 0.76 more across and 1.67 more down.
SQUARE = """(box => Math.min(box.width / 9.76, box.height / 9.67))(
  document.querySelector('#yard').getBoundingClientRect())"""

# Lists what scrolls sideways, what's cut off, and what can't be brought into view.
FAULTS = """(() => {
  const faults = [], page = document.documentElement
  const name = it => it.ariaLabel ?? (it.matches('button') ? it.textContent : it.className || it.tagName)
  const top = document.querySelector('dialog[open]') ?? document.body
  for (const it of [page, top, ...top.querySelectorAll('.panel, .remark, .victory, button')]) {
    if (it.scrollWidth > it.clientWidth) faults.push(`${name(it)} is too wide`)
  }

  for (const it of top.querySelectorAll('#yard, .remark, .victory, button')) {
    for (const end of ['start', 'end']) {
      it.scrollIntoView({ block: end })
      const box = it.getBoundingClientRect()
      const y = end == 'start' ? box.top + 3 : box.bottom - 3
      const is_seen = it.contains(document.elementFromPoint(box.left + box.width / 2, y))
      if (!is_seen || box.left < 0 || box.right > page.clientWidth + 0.5) {
        faults.push(`${name(it)} is out of reach`)
      }
    }
  }

  return faults
})()"""

SCROLLS = """[document.documentElement, document.querySelector('.panel')]
  .some(it => it.scrollHeight > it.clientHeight)"""

# A finger on the yard steers her, so it needs somewhere else to scroll the page by.
LEAVES_ROOM = """(box => innerWidth - box.width >= 48 || innerHeight - box.height >= 48)(
  document.querySelector('#yard').getBoundingClientRect())"""

rng = random.Random(1)
WIDTHS = [320, 321, 340, 341, 360, 412, 479, 480, 481, 500, 535, 536, 568, 620, 621, 800, 1280]
HEIGHTS = [200, 229, 260, 320, 330, 380, 479, 568, 621, 800]
SIZES = [(width, height) for width in WIDTHS for height in HEIGHTS]
SIZES += [(rng.randint(320, 900), rng.randint(200, 700)) for _ in range(40)]
ROOMY = [(320, 568), (520, 320), (535, 340), (568, 320), (1280, 800)]


def check_every_size(tab, scene):
    for size in SIZES + ROOMY:
        tab.resize(*size)
        tab.expect("[innerWidth, innerHeight]", list(size))
        square, faults, scrolls, leaves_room = tab.run(f"[{SQUARE}, {FAULTS}, {SCROLLS}, {LEAVES_ROOM}]")
        assert square >= 18, f"{scene} at {size}: the squares are {square} pixels wide"
        assert not faults, f"{scene} at {size}: {faults}"
        assert leaves_room or not scrolls, f"{scene} at {size}: a finger can't scroll the page"
        assert size not in ROOMY or not scrolls, f"{scene} at {size}: it needs scrolling"


with open_browser() as browser:
    tab = browser.open_tab("/?yard=1")
    check_every_size(tab, "the longest tip")

    tab.visit("/?yard=18")
    tab.steer("LUUURRRDRDDRRRUUUUULUULLLLDDLLLDDRRURDRD")
    tab.expect("!!document.querySelector('.victory')")
    check_every_size(tab, "a win")

    tab.press("r", "h")
    check_every_size(tab, "a hint, with a best score")

    tab.press("p", "Enter")
    check_every_size(tab, "planning")

    for dialog in ["Yards", "How to play"]:
        tab.click(f"[aria-label='{dialog}']")
        check_every_size(tab, dialog)
        tab.click("[aria-label=Close]")
