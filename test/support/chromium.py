"""Drives the built page in Chromium, for what Stet's page tests can't make happen.

Those finish each CSS transition at once, and have no stylus and no high-contrast theme.
"""
import functools
import http.server
import json
import os
import select
import shutil
import subprocess
import sys
import tempfile
import threading
import time

PATIENCE_SECONDS = 60


class QuietHandler(http.server.SimpleHTTPRequestHandler):
    def log_message(self, *_):
        pass


def find_chromium():
    names = [os.environ.get("CHROME_PATH", ""), "chromium", "chromium-browser", "google-chrome"]
    return next(filter(None, map(shutil.which, names)), None) or sys.exit("Chromium isn't on PATH.")


class Browser:
    """Serves $SITE on the loopback address, and speaks the DevTools protocol over a pipe."""

    def __enter__(self):
        handler = functools.partial(QuietHandler, directory=os.environ["SITE"])
        self.server = http.server.ThreadingHTTPServer(("127.0.0.1", 0), handler)
        threading.Thread(target=self.server.serve_forever, daemon=True).start()
        self.profile = tempfile.TemporaryDirectory(ignore_cleanup_errors=True)
        flags = ["--headless", "--hide-scrollbars", "--remote-debugging-pipe"]
        flags.append(f"--user-data-dir={self.profile.name}")

        # Redrawing only what changed smooths edges differently from one screenshot to the next.
        flags.append("--disable-partial-raster")

        # Chromium has no sandbox for root. It opens nothing but this project's page.
        if os.geteuid() == 0:
            flags.append("--no-sandbox")

        # It reads commands from descriptor 3, and answers on 4.
        command = ["sh", "-c", 'exec "$@" 3<&0 4>&1 >/dev/null 2>&1', "sh", find_chromium(), *flags]
        pipe = subprocess.PIPE
        self.process = subprocess.Popen(command, stdin=pipe, stdout=pipe, bufsize=0)
        self.last_id, self.unread = 0, b""
        return self

    def __exit__(self, *_):
        # Chromium quits when its pipe is closed.
        self.process.stdin.close()
        self.process.wait(PATIENCE_SECONDS)
        self.server.shutdown()
        self.profile.cleanup()

    def send(self, method, **params):
        self.last_id += 1
        session = {"sessionId": params.pop("session")} if "session" in params else {}
        message = {"id": self.last_id, "method": method, "params": params, **session}
        self.process.stdin.write(json.dumps(message).encode() + b"\0")

    def call(self, method, **params):
        self.send(method, **params)
        while (reply := self.receive()).get("id") != self.last_id:
            pass
        assert "error" not in reply, (method, reply)
        return reply["result"]

    def receive(self):
        while b"\0" not in self.unread:
            is_ready = select.select([self.process.stdout], [], [], PATIENCE_SECONDS)[0]
            more = self.process.stdout.read(1 << 20) if is_ready else b""
            assert more, "Chromium stopped answering."
            self.unread += more
        message, self.unread = self.unread.split(b"\0", 1)
        return json.loads(message)


def place(move):
    """A move is two digits: its ring and its spoke, counted from 1."""
    return f"#place-{int(move[0]) - 1}-{int(move[1]) - 1}"


class Tab:
    """Deal 1 Until dawn after these moves, in a browser that has no other save."""

    def __init__(self, browser, moves="", size=(390, 844)):
        self.browser = browser
        self.context = browser.call("Target.createBrowserContext")
        target = browser.call("Target.createTarget", url="about:blank", **self.context)
        self.session = browser.call("Target.attachToTarget", flatten=True, **target)["sessionId"]
        self.call("Page.enable")
        self.call("Emulation.setTouchEmulationEnabled", enabled=True)
        screen = {"width": size[0], "height": size[1], "deviceScaleFactor": 1, "mobile": False}
        self.call("Emulation.setDeviceMetricsOverride", **screen)
        if moves:
            played = [{"ring": int(m[0]) - 1, "spoke": int(m[1]) - 1} for m in moves.split()]
            save = json.dumps({"deal": 1, "mode": "until_dawn", "moves": played})
            source = f"localStorage['widening-circles'] = {json.dumps(save)}"
            self.call("Page.addScriptToEvaluateOnNewDocument", source=source)
        self.call("Page.navigate", url=f"http://127.0.0.1:{browser.server.server_port}/")
        self.wait_for(".hints")
        self.settle()

    def __enter__(self):
        return self

    def __exit__(self, *_):
        self.browser.call("Target.disposeBrowserContext", **self.context)

    def call(self, method, **params):
        return self.browser.call(method, session=self.session, **params)

    def run(self, script):
        reply = self.call("Runtime.evaluate", expression=script, awaitPromise=True, returnByValue=True)
        assert "exceptionDetails" not in reply, reply
        return reply["result"].get("value")

    def wait_for(self, selector):
        deadline = time.monotonic() + PATIENCE_SECONDS
        while not self.texts(selector):
            assert time.monotonic() < deadline, f"{selector} never came."
            time.sleep(0.02)

    def draw(self):
        self.run("new Promise(done => requestAnimationFrame(() => requestAnimationFrame(done)))")

    def hold_animations_at(self, milliseconds):
        """Shows that moment of each one, so that no test depends on how fast the machine is."""
        self.run(f"document.getAnimations().forEach(a => {{ a.pause(); a.currentTime = {milliseconds} }})")

    def settle(self):
        """Ends every animation but the lamp's flicker, which has no end, and is held still."""
        self.draw()
        self.run("""for (const it of document.getAnimations()) {
          if (it.effect.getComputedTiming().endTime < Infinity) it.finish(); else it.pause()
        }""")
        self.draw()

    def texts(self, selector):
        return self.run(f"[...document.querySelectorAll({selector!r})].map(it => it.textContent)")

    def middle(self, selector):
        box = self.run(f"document.querySelector({selector!r}).getBoundingClientRect().toJSON()")
        return box["x"] + box["width"] / 2, box["y"] + box["height"] / 2

    def standing(self):
        """The card in hand, how many are still to place, and the score."""
        card = self.run("document.querySelector('.current svg').ariaLabel")
        return card, *self.texts(".to-place dd"), *self.texts(".score dd")

    def tried(self):
        """The move that the drawing shows as being tried, if any."""
        if not self.texts(".aim"):
            return None
        gap = self.run("document.elementFromPoint(%f, %f).id" % self.middle(".aim"))
        return "".join(str(int(number) + 1) for number in gap.split("-")[1:])

    def press(self, key):
        for kind in "keyDown", "keyUp":
            self.call("Input.dispatchKeyEvent", type=kind, key=key)

    def finger_down(self, x, y):
        # This doesn't wait for an answer, so that a slow machine doesn't make it a long press.
        touch = {"type": "touchStart", "touchPoints": [{"x": x, "y": y}]}
        self.browser.send("Input.dispatchTouchEvent", session=self.session, **touch)

    def finger_up(self):
        self.call("Input.dispatchTouchEvent", type="touchEnd", touchPoints=[])
        self.draw()

    def tap(self, selector):
        self.finger_down(*self.middle(selector))
        self.finger_up()


def expect(found, wanted, case):
    assert found == wanted, f"{case}: found {found}, and wanted {wanted}"
