"""Opens the built site in Chromium, for checks of its pixels, sound and pen that a page test can't make."""
import contextlib
import functools
import http.server
import json
import os
import shutil
import subprocess
import sys
import tempfile
import threading
import time


class Files(http.server.SimpleHTTPRequestHandler):
    def log_message(self, *_):
        pass


class Tab:
    def __init__(self, browser, address):
        self.browser, self.address = browser, address
        self.session, self.last_id, self.unread = None, 0, b""
        target = self.send("Target.createTarget", url="about:blank")
        self.session = self.send("Target.attachToTarget", flatten=True, **target)["sessionId"]
        self.send("Page.enable")

    def send(self, method, **params):
        self.last_id += 1
        message = {"id": self.last_id, "method": method, "params": params}
        if self.session:
            message["sessionId"] = self.session
        self.browser.stdin.write(json.dumps(message).encode() + b"\0")
        self.browser.stdin.flush()
        while True:
            while b"\0" not in self.unread:
                more = self.browser.stdout.read1()
                assert more, "Chromium has gone"
                self.unread += more
            text, self.unread = self.unread.split(b"\0", 1)
            reply = json.loads(text)
            if reply.get("id") == self.last_id:
                assert "error" not in reply, reply
                return reply["result"]

    def run(self, script):
        reply = self.send("Runtime.evaluate", expression=script, awaitPromise=True, returnByValue=True)
        assert "exceptionDetails" not in reply, reply
        return reply["result"].get("value")

    def wait_for(self, condition):
        deadline = time.monotonic() + 30
        while not self.run(f"Boolean({condition})"):
            assert time.monotonic() < deadline, f"this never came true: {condition}"
            time.sleep(0.02)

    def load(self):
        self.run("window.isOldPage = true")
        self.send("Page.navigate", url=self.address)
        self.wait_for("!window.isOldPage && document.querySelector('#roll')")

    def resize(self, width, height, pixel_ratio=1):
        self.send(
            "Emulation.setDeviceMetricsOverride",
            width=width, height=height, deviceScaleFactor=pixel_ratio, mobile=False,
        )


@contextlib.contextmanager
def open_alley(first_script):
    """Gives a tab of the page, in which `first_script` runs before each load."""
    program = os.environ.get("CHROME_PATH") or shutil.which("chromium") or shutil.which("google-chrome")
    if not program:
        sys.exit("Chromium wasn't found on PATH, or by CHROME_PATH.")

    files = functools.partial(Files, directory=os.environ["SITE"])
    server = http.server.ThreadingHTTPServer(("127.0.0.1", 0), files)
    threading.Thread(target=server.serve_forever, daemon=True).start()
    with tempfile.TemporaryDirectory(ignore_cleanup_errors=True) as profile:
        # Chromium takes its commands on descriptor 3, and answers on 4.
        command = ["sh", "-c", 'exec "$@" 3<&0 4>&1 >/dev/null 2>&1', "sh", program, "--headless"]
        command += ["--remote-debugging-pipe", "--mute-audio", f"--user-data-dir={profile}"]

        # As root, it won't start with a sandbox of its own.
        command += ["--no-sandbox"] if os.geteuid() == 0 else []
        browser = subprocess.Popen(command, stdin=subprocess.PIPE, stdout=subprocess.PIPE)
        try:
            tab = Tab(browser, f"http://127.0.0.1:{server.server_port}/")
            tab.send("Page.addScriptToEvaluateOnNewDocument", source=first_script)
            tab.resize(1280, 800)
            tab.load()
            yield tab
        finally:
            browser.terminate()
            browser.wait()
