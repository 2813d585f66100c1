"""Opens the built site in Chromium, for checks of its pixels, sound and pen that a page test can't make."""
import contextlib
import functools
import http.server
import json
import os
import shutil
import subprocess
import sys
import tempfile
import threading
import time


class Files(http.server.SimpleHTTPRequestHandler):
    def log_message(self, *_):
        pass


class Tab:
    def __init__(self, browser, address):
        self.browser, self.address = browser, address
        self.session, self.last_id, self.unread = None, 0, b""
        target = self.send("Target.createTarget", url="about:blank")
        self.session = self.send("Target.attachToTarget", flatten=True, **target)["sessionId"]
        self.send("Page.enable")
        self.mouse, self.pen, self.finger = Pointer(self, "mouse"), Pointer(self, "pen"), Finger(self)

    def send(self, method, **params):
        self.last_id += 1
        message = {"id": self.last_id, "method": method, "params": params}
        if self.session:
            message["sessionId"] = self.session
        self.browser.stdin.write(json.dumps(message).encode() + b"\0")
        self.browser.stdin.flush()
        while True:
            while b"\0" not in self.unread:
                more = self.browser.stdout.read1()
                assert more, "Chromium has gone"
                self.unread += more
            text, self.unread = self.unread.split(b"\0", 1)
            reply = json.loads(text)
            if reply.get("id") == self.last_id:
                assert "error" not in reply, reply
                return reply["result"]

    def run(self, script):
        reply = self.send("Runtime.evaluate", expression=script, awaitPromise=True, returnByValue=True)
        assert "exceptionDetails" not in reply, reply
        return reply["result"].get("value")

    def wait_for(self, condition):
        deadline = time.monotonic() + 30
        while not self.run(f"Boolean({condition})"):
            assert time.monotonic() < deadline, f"this never came true: {condition}"
            time.sleep(0.02)

    def load(self):
        self.run("window.isOldPage = true")
        self.send("Page.navigate", url=self.address)
        self.wait_for("!window.isOldPage && document.querySelector('#roll')")

    def load_afresh(self, **saved):
        """Loads the page with nothing in its storage but these values."""
        self.run("localStorage.clear()")
        for key, value in saved.items():
            self.run(f"localStorage.{key} = {json.dumps(json.dumps(value))}")
        self.load()

    def resize(self, width, height, pixel_ratio=1):
        self.send(
            "Emulation.setDeviceMetricsOverride",
            width=width, height=height, deviceScaleFactor=pixel_ratio, mobile=False,
        )

    def box_of(self, selector):
        return self.run(f"document.querySelector('{selector}').getBoundingClientRect().toJSON()")

    def place_on(self, selector, share=0.5):
        """The point that's this share of the way across an element, and halfway down it."""
        box = self.box_of(selector)
        return {"x": box["x"] + box["width"] * share, "y": box["y"] + box["height"] / 2}

    def press_key(self, key, code):
        for kind, text in [("keyDown", key.replace("Enter", "\r")), ("keyUp", "")]:
            self.send("Input.dispatchKeyEvent", type=kind, key=key, text=text, windowsVirtualKeyCode=code)


class Pointer:
    """A mouse or a pen, which also moves while it's up."""

    def __init__(self, tab, kind):
        self.tab, self.kind = tab, kind

    def send(self, event, place, **more):
        self.tab.send("Input.dispatchMouseEvent", type=event, pointerType=self.kind, **place, **more)

    def hover(self, place):
        self.send("mouseMoved", place)

    def press(self, place):
        self.send("mousePressed", place, button="left", clickCount=1, force=0.5)

    def drag(self, place):
        self.send("mouseMoved", place, button="left", buttons=1, force=0.5)

    def lift(self, place):
        self.send("mouseReleased", place, button="left", clickCount=1)

    def stroke(self, *places):
        """Goes down at the first place, and up at the last. With one place, that's a click or a tap."""
        self.hover(places[0])
        self.press(places[0])
        for place in places[1:]:
            self.drag(place)
        self.lift(places[-1])


class Finger:
    def __init__(self, tab):
        self.tab = tab

    def stroke(self, *places):
        for i, place in enumerate(places):
            self.tab.send("Input.dispatchTouchEvent", type="touchMove" if i else "touchStart", touchPoints=[place])
        self.tab.send("Input.dispatchTouchEvent", type="touchEnd", touchPoints=[])


@contextlib.contextmanager
def open_alley(first_script):
    """Gives a tab of the page, in which `first_script` runs before each load."""
    program = os.environ.get("CHROME_PATH") or shutil.which("chromium") or shutil.which("google-chrome")
    if not program:
        sys.exit("Chromium wasn't found on PATH, or by CHROME_PATH.")

    files = functools.partial(Files, directory=os.environ["SITE"])
    server = http.server.ThreadingHTTPServer(("127.0.0.1", 0), files)
    threading.Thread(target=server.serve_forever, daemon=True).start()
    with tempfile.TemporaryDirectory(ignore_cleanup_errors=True) as profile:
        # Chromium takes its commands on descriptor 3, and answers on 4.
        command = ["sh", "-c", 'exec "$@" 3<&0 4>&1 >/dev/null 2>&1', "sh", program, "--headless"]
        command += ["--remote-debugging-pipe", "--mute-audio", f"--user-data-dir={profile}"]

        # As root, it won't start with a sandbox of its own.
        command += ["--no-sandbox"] if os.geteuid() == 0 else []
        browser = subprocess.Popen(command, stdin=subprocess.PIPE, stdout=subprocess.PIPE)
        try:
            tab = Tab(browser, f"http://127.0.0.1:{server.server_port}/")
            tab.send("Page.addScriptToEvaluateOnNewDocument", source=first_script)
            tab.resize(1280, 800)
            tab.load()
            yield tab
        finally:
            browser.terminate()
            browser.wait()
