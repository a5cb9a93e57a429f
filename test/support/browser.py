"""Drives the built site in Chromium, for what test_tabs can't do to a browser, such as kill it."""
import itertools
import json
import os
import signal
import socket
import subprocess
import sys
import tempfile
import threading
import time
import unittest
from concurrent.futures import ThreadPoolExecutor
from http.server import SimpleHTTPRequestHandler, ThreadingHTTPServer


class BrowserTest(unittest.TestCase):
    """Each test has a browser with a profile of its own."""

    maxDiff = None

    def setUp(self):
        server = ThreadingHTTPServer(("127.0.0.1", 0), Site)
        threading.Thread(target=server.serve_forever, daemon=True).start()
        self.addCleanup(server.server_close)
        self.addCleanup(server.shutdown)
        profile = tempfile.TemporaryDirectory(ignore_cleanup_errors=True)
        self.addCleanup(profile.cleanup)

        self.browser = Browser(f"http://127.0.0.1:{server.server_port}/", profile.name)
        self.browser.start()
        self.addCleanup(self.browser.kill)


def run_side_by_side(*classes):
    """Runs each class of tests in a thread of its own, and exits as unittest.main does."""

    def passes(tests):
        suite = unittest.defaultTestLoader.loadTestsFromTestCase(tests)
        return unittest.TextTestRunner().run(suite).wasSuccessful()

    with ThreadPoolExecutor(len(classes)) as pool:
        sys.exit(0 if all(list(pool.map(passes, classes))) else 1)


class Site(SimpleHTTPRequestHandler):
    def __init__(self, *args):
        super().__init__(*args, directory=os.environ["SITE"])

    def log_message(self, *_):
        pass


class Browser:
    def __init__(self, address, profile):
        self.address, self.profile, self.ids = address, profile, itertools.count(1)

    def start(self):
        command = [os.environ.get("CHROME_PATH", "chromium"), "--headless"]
        command += ["--remote-debugging-pipe", f"--user-data-dir={self.profile}"]
        if os.getuid() == 0:
            command.append("--no-sandbox")  # Root can't have Chromium's sandbox.

        # Chromium reads commands from descriptor 3, and answers on 4.
        self.pipe, far_end = socket.socketpair()
        self.pipe.settimeout(120)
        self.unread = b""
        with far_end:
            self.process = subprocess.Popen(
                ["sh", "-c", 'exec "$@" 3<&0 4<&0 </dev/null >/dev/null 2>&1', "sh", *command],
                stdin=far_end,
                start_new_session=True,
            )

    def kill(self):
        """Ends all of its processes at once, with no chance to write anything."""
        os.killpg(self.process.pid, signal.SIGKILL)
        self.process.wait()
        self.pipe.close()

    def restart(self):
        """Quits properly, which puts all that's been saved on disk, and starts again."""
        self.send("Browser.close")
        self.process.wait(60)
        self.pipe.close()
        self.start()

    def crash(self):
        """Kills the browser two seconds from now, and starts it again."""
        time.sleep(2)
        self.kill()
        self.start()

    def send(self, method, session=None, **params):
        """Sends a command of the DevTools protocol, and waits for its answer."""
        command = {"id": next(self.ids), "method": method, "params": params}
        if session:
            command["sessionId"] = session
        self.pipe.sendall(json.dumps(command).encode() + b"\0")
        while (reply := self.receive()).get("id") != command["id"]:
            pass
        assert "error" not in reply, reply
        return reply["result"]

    def receive(self):
        while b"\0" not in self.unread:
            more = self.pipe.recv(1 << 20)
            if not more:
                raise EOFError("Chromium has stopped.")
            self.unread += more
        message, self.unread = self.unread.split(b"\0", 1)
        return json.loads(message)

    def open_tab(self):
        tab = Tab(self)
        tab.load()
        return tab


class Tab:
    """A tab, which is blank until it's loaded."""

    def __init__(self, browser):
        self.browser = browser
        target = browser.send("Target.createTarget", url="about:blank")["targetId"]
        self.session = browser.send("Target.attachToTarget", targetId=target, flatten=True)["sessionId"]
        self.send("Page.enable")
        self.resize(1280)

    def send(self, method, **params):
        return self.browser.send(method, self.session, **params)

    def run(self, function, *arguments):
        """Calls a JavaScript function in the page, and gives its answer."""
        call = f"({function})(...{json.dumps(arguments)})"
        reply = self.send("Runtime.evaluate", expression=call, awaitPromise=True, returnByValue=True)
        assert "exceptionDetails" not in reply, reply["result"]
        return reply["result"].get("value")

    def load(self):
        self.send("Page.navigate", url=self.browser.address)
        eventually(lambda: self.run("() => document.querySelector('.till').tagName"))

    def resize(self, width, height=800, scale=1):
        self.send(
            "Emulation.setDeviceMetricsOverride",
            width=width, height=height, deviceScaleFactor=scale, mobile=False,
        )

    def keep_still(self, theme=None):
        """Stops all animation, and turns on a "dark" or "light" high-contrast theme if one's given."""
        media = {"prefers-reduced-motion": "reduce"}
        if theme:
            media |= {"forced-colors": "active", "prefers-color-scheme": theme}
        features = [{"name": name, "value": value} for name, value in media.items()]
        self.send("Emulation.setEmulatedMedia", features=features)

    def set_font_size(self, size):
        self.send("Page.setFontSizes", fontSizes={"standard": size})
        assert self.run("() => getComputedStyle(document.documentElement).fontSize") == f"{size}px"

    def press(self, keys):
        for key, kind in itertools.product(keys, ["keyDown", "keyUp"]):
            self.send("Input.dispatchKeyEvent", type=kind, key=key)

    def click(self, label):
        self.run(
            """label => [...document.querySelectorAll("button, input")]
              .find(it => (it.ariaLabel ?? it.innerText.trim()) === label).click()""",
            label,
        )

    def start_season(self, number):
        self.click("New season")
        eventually(lambda: self.run("() => document.querySelector('dialog input').select()"))
        self.send("Input.insertText", text=str(number))
        self.click("Start")

    def texts(self, selector):
        found = self.run("it => [...document.querySelectorAll(it)].map(it => it.textContent)", selector)
        return [" ".join(text.split()) for text in found]


def eventually(check):
    """Tries a check until it passes, or else fails as it last did."""
    end = time.monotonic() + 20
    while True:
        try:
            return check()
        except AssertionError:
            if time.monotonic() > end:
                raise
            time.sleep(0.05)
