#!/usr/bin/env -S python3 -B
"""Back and Forward, in a browser that keeps the pages it has left just as they were."""
import random

from support.chromium import open_browser

HAS_HINT = "!!document.querySelector('.hinted')"
HAS_WON = "!document.querySelector('.words li:not(.is-word)')"
IS_PLANNING = "!!document.querySelector('.planning-frame')"
NOSE = "document.querySelector('#yard').ariaLabel.split('.')[1]"
STEPS = "document.querySelector('#steps').textContent"
STORAGE = "({ ...localStorage })"
PLAN = "document.querySelector('#yard').ariaLabel.split('tail end is in ')[1] ?? 'no plan'"


def the_bare_address_twice(browser):
    tab = browser.open_tab("/")
    tab.run("window.isFirstPage = true")
    tab.visit("/")
    tab.steer("LUUURRRR")
    tab.go(-1)

    # If the page had been loaded afresh, this would show nothing.
    tab.expect("window.isFirstPage")
    tab.expect(STEPS, "8")
    tab.steer("U")
    tab.reload()
    tab.expect(STEPS, "9")


def back_twice_to_the_same_yard(browser):
    tab = browser.open_tab("/?yard=3")
    tab.steer("UR")
    tab.visit("/?yard=5")
    tab.visit("/?yard=3")
    tab.steer("RRRUU")

    # The marker begins at her nose, on (5, 3).
    tab.press("p")
    tab.steer("LL")
    tab.press("Enter")
    tab.steer("LL")
    tab.press("p")
    tab.go(-1)
    tab.go(-1)
    tab.expect(f"[{STEPS}, {PLAN}]", ["7", "column 1, row 3."])
    tab.steer("R")
    tab.reload()
    tab.expect(f"[{STEPS}, {PLAN}]", ["8", "column 1, row 3."])


def back_forgets_what_a_reload_would(browser):
    tab = browser.open_tab("/?yard=3")
    tab.run("window.isFirstPage = true")
    tab.steer("UR")
    tab.press("r")
    tab.steer("U")
    tab.press("h", "p")
    tab.expect(IS_PLANNING)
    tab.visit("/?yard=5")
    tab.go(-1)
    tab.expect("window.isFirstPage")
    tab.expect(f"[{STEPS}, {IS_PLANNING}, {HAS_HINT}]", ["1", False, False])

    # The second press would bring back the dropped walk, if it hadn't been forgotten.
    tab.press("z", "z")
    tab.settle()
    tab.expect(STEPS, "0")


def view_of(tab):
    yard, steps, nose, plan = tab.run(f"[location.search, {STEPS}, {NOSE}, {PLAN}]")
    return yard, {"walk": (steps, nose), "plan": plan}


def any_history(browser, seed):
    """However two tabs wander, Back and Forward show what was last done in that yard."""
    rng = random.Random(seed)
    tabs = [browser.open_tab("/?yard=1"), browser.open_tab("/?yard=3")]
    last_saved = dict(view_of(tab) for tab in tabs)
    starts = {yard: view["walk"] for yard, view in last_saved.items()}
    stored = {}
    for turn in range(60):
        tab = rng.choices(tabs, weights=[3, 1])[0]
        distances = tab.distances_in_history()
        move = rng.choices(["load", "list", "history"], weights=[1, 1, 3 if distances else 0])[0]

        # One tab's save takes a moment to reach the other's process.
        tab.expect(STORAGE, stored)
        if move == "load":
            tab.visit(rng.choice(["/?yard=1", "/?yard=3"]))
        elif move == "list":
            tab.click("[aria-label=Yards]")
            tab.click(f".tile:nth-child({3 if view_of(tab)[0] == '?yard=1' else 1})")
        else:
            tab.go(rng.choice(distances))

        yard, before = view_of(tab)
        assert before == last_saved[yard], (seed, turn, move, yard, before, last_saved[yard])
        assert tab.run(STORAGE) == stored, (seed, turn, move)

        keys = rng.choices("wasdzr", weights=[6, 3, 3, 4, 2, 1], k=2)
        for presses in [keys[:1], ["p", "Enter", "p"], ["p", keys[1], "p"], keys[1:]]:
            if tab.run(HAS_WON):
                break
            tab.press(*presses)
            _, after = view_of(tab)
            last_saved[yard].update({part: after[part] for part in after if after[part] != before[part]})
            before = after

        # A yard that's left won opens at its start.
        if tab.run(HAS_WON):
            last_saved[yard]["walk"] = starts[yard]

        stored = tab.run(STORAGE)


for test in [the_bare_address_twice, back_twice_to_the_same_yard, back_forgets_what_a_reload_would]:
    with open_browser() as browser:
        test(browser)

for seed in range(2):
    with open_browser() as browser:
        any_history(browser, seed)
