#!/usr/bin/env -S python3 -B
"""The whole picture comes back after the browser's graphics restart."""
from support.chromium import open_browser

# Only an accelerated canvas loses its picture. SwiftShader stands in for a GPU.
ACCELERATED = ["--enable-gpu", "--use-angle=swiftshader", "--enable-unsafe-swiftshader",
               "--ignore-gpu-blocklist", "--enable-gpu-rasterization",
               "--disable-gpu-process-crash-limit"]

# Reading the page's own canvas would end its acceleration, so this reads a screenshot.
REDS = """(async png => {
  const bytes = Uint8Array.from(atob(png), it => it.charCodeAt(0))
  const picture = await createImageBitmap(new Blob([bytes]))
  const box = document.querySelector('#yard').getBoundingClientRect()
  const pen = new OffscreenCanvas(30, 30).getContext('2d', { willReadFrequently: true })
  pen.drawImage(picture, box.x, box.y, box.width, box.height, 0, 0, 30, 30)
  return [...pen.getImageData(0, 0, 30, 30).data].filter((_, i) => i % 4 == 0)
})"""


def picture_in(tab):
    """How red the yard is on the screen, at each point of a grid."""
    tab.settle()
    return tab.run(f"{REDS}('{tab.send('Page.captureScreenshot')['data']}')")


def expect_alike(seen, wanted, scene):
    changed = sum(abs(one - other) > 8 for one, other in zip(seen, wanted))
    assert changed == 0, f"{scene}: {changed} of {len(wanted)} points have changed"


def open_yard(browser, address):
    tab = browser.open_tab(address)
    tab.resize(800, 500)
    tab.run("addEventListener('contextrestored', it => restored ||= it.target.id == 'yard', true)")
    return tab


def restart_graphics(tab):
    tab.run("window.restored = false")
    tab.browser.send("Browser.crashGpuProcess")
    tab.expect("restored")


def by_her_next_step(browser):
    tab = open_yard(browser, "/?yard=12")
    before = picture_in(tab)
    restart_graphics(tab)
    tab.steer("U")
    tab.press("z")
    expect_alike(picture_in(tab), before, "yard 12")


def whatever_is_showing(browser):
    """One page goes through restart after restart, and each leaves the picture as it was."""
    tab = open_yard(browser, "/?yard=1")
    scenes = {
        "a hint": lambda: tab.press("h", "h"),
        "planning": lambda: tab.press("p", "Enter", "ArrowUp"),
        "a new size": lambda: tab.resize(390, 700),
        "another yard": lambda: (tab.click("[aria-label=Yards]"), tab.click(".tile:nth-child(18)")),
    }
    for scene, set_up in scenes.items():
        set_up()
        before = picture_in(tab)
        restart_graphics(tab)
        expect_alike(picture_in(tab), before, scene)


def while_the_page_is_left(browser):
    tab = open_yard(browser, "/?yard=12")
    before = picture_in(tab)
    tab.run("window.restored = false")
    tab.visit("/?yard=1")
    browser.send("Browser.crashGpuProcess")
    tab.go(-1)
    tab.expect("restored")
    expect_alike(picture_in(tab), before, "after Back")


for test in [by_her_next_step, whatever_is_showing, while_the_page_is_left]:
    with open_browser(*ACCELERATED) as browser:
        test(browser)
