"""Drives the built site in Chromium, for what a page test can't do.

A page test has no back/forward cache, no scroll bars and no graphics process to end.
"""
import contextlib
import functools
import http.server
import json
import os
import shutil
import subprocess
import tempfile
import threading
import time

PATIENCE_IN_SECONDS = 30
ARROWS = {"U": "ArrowUp", "D": "ArrowDown", "L": "ArrowLeft", "R": "ArrowRight"}


class Refused(Exception):
    """Chromium answered a command with an error."""


class QuietHandler(http.server.SimpleHTTPRequestHandler):
    def log_message(self, *_):
        pass


@contextlib.contextmanager
def open_browser(*flags):
    """Serves the site, and starts a new browser. Both stop at the end of the block."""
    program = shutil.which("chromium") or shutil.which("google-chrome")
    assert program, "Chromium isn't on the PATH"
    handler = functools.partial(QuietHandler, directory=os.environ["SITE"])
    server = http.server.ThreadingHTTPServer(("127.0.0.1", 0), handler)
    threading.Thread(target=server.serve_forever, daemon=True).start()
    with tempfile.TemporaryDirectory(ignore_cleanup_errors=True) as profile:
        # Chromium reads its commands from descriptor 3, and answers on 4.
        process = subprocess.Popen(
            ["sh", "-c", 'exec "$@" 3<&0 4>&1 </dev/null >/dev/null 2>&1', "sh", program,
             "--headless", "--no-sandbox", "--remote-debugging-pipe", "--mute-audio",
             "--disable-background-networking", "--force-prefers-reduced-motion",
             f"--user-data-dir={profile}", *flags],
            stdin=subprocess.PIPE, stdout=subprocess.PIPE)
        try:
            yield Browser(process, f"http://127.0.0.1:{server.server_port}")
        finally:
            process.terminate()
            process.wait()
            server.shutdown()


class Browser:
    def __init__(self, process, origin):
        self.process, self.origin = process, origin
        self.sent, self.unread = 0, b""

    def send(self, method, session=None, **params):
        self.sent += 1
        command = {"id": self.sent, "method": method, "params": params}
        if session:
            command["sessionId"] = session
        self.process.stdin.write(json.dumps(command).encode() + b"\0")
        self.process.stdin.flush()
        while (reply := self.next_message()).get("id") != self.sent:
            pass
        if "error" in reply:
            raise Refused(f"{method}: {reply['error']}")
        return reply["result"]

    def next_message(self):
        while b"\0" not in self.unread:
            more = self.process.stdout.read1()
            assert more, "Chromium has stopped"
            self.unread += more
        message, self.unread = self.unread.split(b"\0", 1)
        return json.loads(message)

    def open_tab(self, address):
        target = self.send("Target.createTarget", url="about:blank", newWindow=True)["targetId"]
        tab = Tab(self, self.send("Target.attachToTarget", targetId=target, flatten=True)["sessionId"])
        tab.resize(1280, 800)
        tab.visit(address)
        return tab


class Tab:
    def __init__(self, browser, session):
        self.browser, self.session = browser, session

    def send(self, method, **params):
        return self.browser.send(method, self.session, **params)

    def run(self, script):
        reply = self.send("Runtime.evaluate", expression=script, returnByValue=True, awaitPromise=True)
        assert "exceptionDetails" not in reply, reply["exceptionDetails"]
        return reply["result"].get("value")

    def expect(self, script, wanted=True):
        """Waits for the script to give this answer, even while one page gives way to another."""
        deadline, seen = time.monotonic() + PATIENCE_IN_SECONDS, None
        while time.monotonic() < deadline:
            with contextlib.suppress(Refused):
                if (seen := self.run(script)) == wanted:
                    return
            time.sleep(0.05)
        raise AssertionError(f"expected {wanted!r}, but got {seen!r} from {script}")

    def settle(self):
        self.run("(async () => { for (let i = 0; i < 3; i++) await new Promise(requestAnimationFrame) })()")

    def resize(self, width, height):
        self.send("Emulation.setDeviceMetricsOverride",
                  width=width, height=height, deviceScaleFactor=1, mobile=False)

    def visit(self, address):
        """Loads a page, as the address bar does."""
        self.load("Page.navigate", url=self.browser.origin + address, transitionType="typed")

    def reload(self):
        self.load("Page.reload")

    def load(self, method, **params):
        self.run("window.wasLeft = true")
        self.send(method, **params)
        self.expect("!window.wasLeft && !!document.querySelector('#steps') && location.search != ''")
        self.settle()

    def distances_in_history(self):
        """The distances that `go` can take, up to three pages away."""
        history = self.send("Page.getNavigationHistory")
        found = [i - history["currentIndex"] for i, entry in enumerate(history["entries"])
                 if entry["url"] != "about:blank"]
        return [distance for distance in found if 1 <= abs(distance) <= 3]

    def go(self, distance):
        """Goes Back, by a negative distance, or Forward."""
        history = self.send("Page.getNavigationHistory")
        entry = history["entries"][history["currentIndex"] + distance]
        left = self.run("navigation.currentEntry.key")
        self.send("Page.navigateToHistoryEntry", entryId=entry["id"])
        self.expect(f"navigation.currentEntry.key != '{left}' && !!document.querySelector('#steps')")
        self.settle()

    def click(self, selector):
        self.run(f"document.querySelector({selector!r}).click()")
        self.settle()

    def press(self, *keys):
        for key in keys:
            for kind in ["keyDown", "keyUp"]:
                self.send("Input.dispatchKeyEvent", type=kind, key=key)

    def steer(self, route):
        self.press(*(ARROWS[initial] for initial in route))
