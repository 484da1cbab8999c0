"""Serves the built site on the loopback address, and drives one tab of Chromium on it."""
import contextlib
import functools
import http.server
import json
import os
import shutil
import subprocess
import tempfile
import threading
import time


class QuietHandler(http.server.SimpleHTTPRequestHandler):
    def log_message(self, *_):
        pass


class Tab:
    def __init__(self, browser):
        self.browser, self.calls, self.session = browser, 0, {}
        target = self.call("Target.createTarget", url="about:blank", width=1280, height=800, newWindow=True)
        self.session = self.call("Target.attachToTarget", flatten=True, **target)
        self.call("Performance.enable", timeDomain="threadTicks")

    def call(self, method, **params):
        """The DevTools protocol has a zero byte after each message."""
        self.calls += 1
        message = {"id": self.calls, "method": method, "params": params, **self.session}
        self.browser.stdin.write(json.dumps(message).encode() + b"\0")
        self.browser.stdin.flush()
        while True:
            text = bytearray()
            while (byte := self.browser.stdout.read(1)) != b"\0":
                assert byte, "Chromium has ended"
                text += byte
            reply = json.loads(text)
            if reply.get("id") == self.calls:
                assert "result" in reply, reply
                return reply["result"]

    def evaluate(self, script):
        reply = self.call("Runtime.evaluate", expression=script, returnByValue=True)
        assert "exceptionDetails" not in reply, reply
        return reply["result"].get("value")

    def wait_for(self, script):
        while not self.evaluate(script):
            time.sleep(0.05)

    def text(self, selector):
        return self.evaluate(f"document.querySelector({selector!r}).innerText")

    def busy_seconds(self):
        """The page's own time on the processor, which other work on the machine hardly changes."""
        metrics = self.call("Performance.getMetrics")["metrics"]
        return next(one["value"] for one in metrics if one["name"] == "ThreadTime")


@contextlib.contextmanager
def open_page(seconds=240):
    """Chromium is ended after that long, which fails whatever is waiting for it."""
    handler = functools.partial(QuietHandler, directory=os.environ["SITE"])
    server = http.server.ThreadingHTTPServer(("127.0.0.1", 0), handler)
    threading.Thread(target=server.serve_forever, daemon=True).start()
    program = os.environ.get("CHROME_PATH") or os.environ.get("CHROME") or shutil.which("chromium")
    with tempfile.TemporaryDirectory(ignore_cleanup_errors=True) as profile:
        # Chromium reads its commands from descriptor 3, and answers on 4.
        browser = subprocess.Popen(
            ["sh", "-c", 'exec "$@" 3<&0 4>&1 >/dev/null 2>&1', "sh", program, "--headless",
             "--no-sandbox", "--disable-background-networking", "--remote-debugging-pipe",
             f"--user-data-dir={profile}"],
            stdin=subprocess.PIPE, stdout=subprocess.PIPE)
        deadline = threading.Timer(seconds, browser.kill)
        deadline.start()
        try:
            tab = Tab(browser)
            tab.call("Page.navigate", url=f"http://127.0.0.1:{server.server_port}/")
            tab.wait_for("!!document.querySelector('#laid')")
            yield tab
        finally:
            deadline.cancel()
            browser.terminate()
            browser.wait()
