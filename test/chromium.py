"""Drives the built site in Chromium, for what a page test can't do.

A page test's tabs take turns, its browser always has the usual font, and its workers always load.
"""
import contextlib
import fcntl
import functools
import http.server
import json
import os
import select
import shutil
import signal
import subprocess
import tempfile
import threading
import time

ARROWS = {"n": "ArrowUp", "e": "ArrowRight", "s": "ArrowDown", "w": "ArrowLeft"}
SMALL = "xtoo-ooooo-soboh-ooooo-xtoo"


class QuietHandler(http.server.SimpleHTTPRequestHandler):
    def log_message(self, *_):
        pass


class Browser:
    def __init__(self, address, commands, replies):
        self.address, self.commands, self.replies = address, commands, replies
        self.count, self.unread = 0, b""

    def send(self, method, session=None, **params):
        """Sends a command, and doesn't wait for it."""
        self.count += 1
        message = {"id": self.count, "method": method, "params": params}
        if session:
            message["sessionId"] = session
        self.commands.write(json.dumps(message).encode() + b"\0")
        self.commands.flush()

    def call(self, method, session=None, **params):
        self.send(method, session, **params)
        while True:
            while b"\0" not in self.unread:
                assert select.select([self.replies], [], [], 60)[0], f"no reply to {method} {params}"
                more = self.replies.read(1 << 16)
                assert more, "Chromium has ended"
                self.unread += more
            text, self.unread = self.unread.split(b"\0", 1)
            reply = json.loads(text)
            if reply.get("id") == self.count:
                assert "error" not in reply, reply
                return reply["result"]

    @contextlib.contextmanager
    def profile(self):
        """Gives a function that opens tabs, which share storage that starts empty."""
        context = self.call("Target.createBrowserContext")["browserContextId"]
        yield lambda *size, **options: Tab(self, context, *size, **options)
        self.call("Target.disposeBrowserContext", browserContextId=context)


class Tab:
    def __init__(self, browser, context, width=390, height=800, font=16):
        self.browser = browser
        target = browser.call(
            "Target.createTarget", url="about:blank", browserContextId=context, newWindow=True
        )
        self.session = browser.call("Target.attachToTarget", flatten=True, **target)["sessionId"]
        self.resize(width, height)
        self.call("Page.setFontSizes", fontSizes={"standard": font})
        still = {"name": "prefers-reduced-motion", "value": "reduce"}
        self.call("Emulation.setEmulatedMedia", features=[still])

    def call(self, method, **params):
        return self.browser.call(method, self.session, **params)

    def resize(self, width, height):
        self.call(
            "Emulation.setDeviceMetricsOverride",
            width=width, height=height, deviceScaleFactor=1, mobile=False,
        )

    def run(self, script):
        reply = self.call("Runtime.evaluate", expression=script, returnByValue=True, awaitPromise=True)
        assert "exceptionDetails" not in reply, reply
        return reply["result"].get("value")

    def texts(self, selector):
        return self.run(
            f"[...document.querySelectorAll({json.dumps(selector)})]"
            r".map(it => it.innerText.replace(/\s+/g, ' ').trim())"
        )

    def wait_until(self, condition):
        deadline = time.monotonic() + 60
        while not condition():
            assert time.monotonic() < deadline, f"the page is stuck at {self.texts('body')}"
            time.sleep(0.02)

    def start_visit(self, query=""):
        self.browser.send("Page.navigate", self.session, url=f"{self.browser.address}/?{query}")

    def wait_for_valley(self):
        self.wait_until(lambda: self.texts(".figures"))

    def visit(self, query=""):
        self.call("Page.navigate", url=f"{self.browser.address}/?{query}")
        self.wait_for_valley()

    def click(self, label):
        self.run(
            "[...document.querySelectorAll('button')]"
            f".findLast(it => (it.ariaLabel ?? it.innerText.trim()) == {json.dumps(label)}).click()"
        )

    def press(self, key, code):
        for kind in ["keyDown", "keyUp"]:
            self.call("Input.dispatchKeyEvent", type=kind, key=key, code=code)

    def drive(self, route):
        for way in route:
            self.press(ARROWS[way], ARROWS[way])

    def my_valleys(self):
        self.click("Valleys")
        self.wait_until(lambda: self.texts("dialog") and "Checking" not in self.texts("dialog")[0])
        cards = self.texts(".made .valley")
        self.click("Close")
        return cards


@contextlib.contextmanager
def open_browser(handler_class=QuietHandler):
    """Serves the site that SITE names on the loopback address, and starts Chromium."""
    handler = functools.partial(handler_class, directory=os.environ["SITE"])
    server = http.server.ThreadingHTTPServer(("127.0.0.1", 0), handler)
    threading.Thread(target=server.serve_forever, daemon=True).start()
    program = os.environ.get("CHROME") or os.environ.get("CHROME_PATH") or shutil.which("chromium")
    (its_input, commands), (replies, its_output) = os.pipe(), os.pipe()

    # Chromium reads commands from descriptor 3, and writes replies to 4.
    def connect():
        ends = [fcntl.fcntl(end, fcntl.F_DUPFD, 10) for end in (its_input, its_output)]
        os.dup2(ends[0], 3)
        os.dup2(ends[1], 4)

    with tempfile.TemporaryDirectory(ignore_cleanup_errors=True) as folder:
        flags = ["--headless", "--no-sandbox", "--disable-gpu", "--remote-debugging-pipe"]
        process = subprocess.Popen(
            [program, *flags, f"--user-data-dir={folder}"],
            preexec_fn=connect, close_fds=False, start_new_session=True, stderr=subprocess.DEVNULL,
        )
        os.close(its_input)
        os.close(its_output)
        try:
            address = f"http://127.0.0.1:{server.server_port}"
            yield Browser(address, open(commands, "wb"), open(replies, "rb", buffering=0))
        finally:
            os.killpg(process.pid, signal.SIGKILL)
            process.wait()
