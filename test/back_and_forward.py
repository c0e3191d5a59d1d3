#!/usr/bin/env -S python3 -B
"""Back and Forward, in a browser that keeps the pages it has left just as they were."""
from support.chromium import open_browser

STEPS = "document.querySelector('#steps').textContent"
PLAN = "document.querySelector('#yard').ariaLabel.split('tail end is in ')[1] ?? 'no plan'"


def the_bare_address_twice(browser):
    tab = browser.open_tab("/")
    tab.run("window.isFirstPage = true")
    tab.visit("/")
    tab.steer("LUUURRRR")
    tab.go(-1)

    # If the page had been loaded afresh, this would show nothing.
    tab.expect("window.isFirstPage")
    tab.expect(STEPS, "8")
    tab.steer("U")
    tab.reload()
    tab.expect(STEPS, "9")


def back_twice_to_the_same_yard(browser):
    tab = browser.open_tab("/?yard=3")
    tab.steer("UR")
    tab.visit("/?yard=5")
    tab.visit("/?yard=3")
    tab.steer("RRRUU")

    # The marker begins at her nose, on (5, 3).
    tab.press("p")
    tab.steer("LL")
    tab.press("Enter")
    tab.steer("LL")
    tab.press("p")
    tab.go(-1)
    tab.go(-1)
    tab.expect(f"[{STEPS}, {PLAN}]", ["7", "column 1, row 3."])
    tab.steer("R")
    tab.reload()
    tab.expect(f"[{STEPS}, {PLAN}]", ["8", "column 1, row 3."])


for test in [the_bare_address_twice, back_twice_to_the_same_yard]:
    with open_browser() as browser:
        test(browser)
