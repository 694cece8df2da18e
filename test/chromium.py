"""Drives a built site in Chromium, for what Stet's page tests can't set up or see."""
import contextlib
import datetime
import http.server
import json
import os
import shutil
import subprocess
import tempfile
import threading
import time

STARTED = time.time()


class Site(http.server.ThreadingHTTPServer):
    """Serves a folder on the loopback address."""

    def __init__(self, folder):
        super().__init__(("127.0.0.1", 0), Download)
        self.folder = folder
        # This may hold up or spoil a download. It returns false if the file isn't then to be sent.
        self.fate = lambda download: True
        self.url = f"http://127.0.0.1:{self.server_port}/"
        threading.Thread(target=self.serve_forever, daemon=True).start()


class Download(http.server.SimpleHTTPRequestHandler):
    def do_GET(self):
        self.directory = self.server.folder
        with contextlib.suppress(ConnectionError):
            if self.server.fate(self):
                super().do_GET()

    def end_headers(self):
        self.send_header("Cache-Control", "no-store")
        super().end_headers()

    def log_message(self, *_):
        pass


class Browser:
    """A Chromium with nothing saved in it. It takes commands on a pipe, and ends with the pipe."""

    def __enter__(self):
        self.profile = tempfile.TemporaryDirectory(ignore_cleanup_errors=True)
        program = os.environ.get("CHROME_PATH") or shutil.which("chromium")
        assert program, "Put chromium on PATH, or set CHROME_PATH."
        flags = ["--headless", "--no-sandbox", "--remote-debugging-pipe", f"--user-data-dir={self.profile.name}"]
        self.process = subprocess.Popen(
            ["sh", "-c", 'exec "$@" 3<&0 4>&1 >/dev/null 2>&1', "sh", program, *flags],
            stdin=subprocess.PIPE,
            stdout=subprocess.PIPE,
        )
        self.unread = b""
        self.last_id = 0
        return self

    def __exit__(self, *_):
        self.process.stdin.close()
        self.process.wait()
        self.profile.cleanup()

    def send(self, method, params, **address):
        self.last_id += 1
        command = {"id": self.last_id, "method": method, "params": params, **address}
        self.process.stdin.write(json.dumps(command).encode() + b"\0")
        self.process.stdin.flush()
        while True:
            while b"\0" not in self.unread:
                more = self.process.stdout.read1()
                assert more, "Chromium has gone."
                self.unread += more
            text, self.unread = self.unread.split(b"\0", 1)
            reply = json.loads(text)
            if reply.get("id") == self.last_id:
                assert "error" not in reply, reply
                return reply["result"]


class Tab:
    """The page on a day of January 2027. The clock runs at its real pace, and is the same in every tab."""

    def __init__(self, browser, site, day=9, media={}):
        self.browser, self.site = browser, site
        target = browser.send("Target.createTarget", {"url": "about:blank", "newWindow": True})
        self.session = browser.send("Target.attachToTarget", {**target, "flatten": True})["sessionId"]
        shift = datetime.datetime(2027, 1, day, 9).timestamp() - STARTED
        self.send("Page.enable")
        self.send(
            "Page.addScriptToEvaluateOnNewDocument",
            source=f"{{ const now = Date.now; Date.now = () => now() + {round(1000 * shift)} }}",
        )
        self.send("Emulation.setFocusEmulationEnabled", enabled=True)
        self.send("Emulation.setEmulatedMedia", features=[{"name": k, "value": v} for k, v in media.items()])
        self.resize(1280, 800)
        self.load()

    def send(self, method, **params):
        return self.browser.send(method, params, sessionId=self.session)

    def run(self, function, *arguments):
        call = f"({function})(...{json.dumps(arguments)})"
        reply = self.send("Runtime.evaluate", expression=call, returnByValue=True, awaitPromise=True)
        assert "exceptionDetails" not in reply, reply
        return reply["result"].get("value")

    def resize(self, width, height):
        self.send("Emulation.setDeviceMetricsOverride", width=width, height=height, deviceScaleFactor=1, mobile=False)

    def load(self):
        self.run("() => document.body.remove()")
        self.send("Page.navigate", url=self.site.url)
        self.wait_for("#phrase")

    def open_log(self, text):
        self.run("text => localStorage.setItem('logbook', text)", text)
        self.load()

    def texts(self, selector):
        return self.run("s => [...document.querySelectorAll(s)].map(it => it.textContent.trim())", selector)

    def wait_for(self, selector, seconds=60):
        deadline = time.monotonic() + seconds
        while not self.texts(selector):
            assert time.monotonic() < deadline, f"There's no {selector} after {seconds} seconds."
            time.sleep(0.05)

    def click(self, label):
        self.run("t => [...document.querySelectorAll('button')].find(it => it.textContent.trim() == t).click()", label)

    def type(self, phrase):
        self.run("() => { phrase.focus(); phrase.select() }")
        self.send("Input.insertText", text=phrase)

    def pull(self, phrase):
        """Ties a phrase, presses Enter, and returns the verdict as soon as there is one."""
        self.type(phrase)
        self.send("Input.dispatchKeyEvent", type="keyDown", key="Enter", windowsVirtualKeyCode=13, text="\r")
        self.send("Input.dispatchKeyEvent", type="keyUp", key="Enter", windowsVirtualKeyCode=13)
        self.wait_for(".report strong")
        return self.texts(".report p")[0]
