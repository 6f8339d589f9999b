"""Drives a tab in Chromium over its DevTools pipe, in real time."""
import contextlib
import json
import os
import select
import shutil
import signal
import subprocess
import tempfile
import time

PATIENCE = 60


class Tab:
    def __init__(self, to_browser, from_browser):
        self.to_browser, self.from_browser = to_browser, from_browser
        self.unread, self.last_id, self.session = b"", 0, {}
        target = self.send("Target.createTarget", url="about:blank")
        self.session = self.send("Target.attachToTarget", flatten=True, **target)

    def send(self, method, **params):
        self.last_id += 1
        request = {"id": self.last_id, "method": method, "params": params} | self.session
        os.write(self.to_browser, json.dumps(request).encode() + b"\0")
        while True:
            while b"\0" not in self.unread:
                assert select.select([self.from_browser], [], [], PATIENCE)[0], "The page is frozen."
                received = os.read(self.from_browser, 1 << 20)
                assert received, "Chromium has stopped."
                self.unread += received
            line, self.unread = self.unread.split(b"\0", 1)
            reply = json.loads(line)
            if reply.get("id") == self.last_id:
                return reply.get("result", {})

    def evaluate(self, script):
        reply = self.send("Runtime.evaluate", expression=script, awaitPromise=True, returnByValue=True)
        return reply.get("result", {}).get("value")

    def wait_for(self, selector, count=1):
        """Returns once the page has that many matches, and has painted them."""
        deadline = time.monotonic() + PATIENCE
        while self.evaluate(f"document.querySelectorAll({selector!r}).length") != count:
            assert time.monotonic() < deadline, f"The page never had {count} of {selector}."
            time.sleep(0.02)
        self.evaluate("new Promise(done => requestAnimationFrame(() => setTimeout(done)))")

    def click(self, selector):
        self.evaluate(f"document.querySelector({selector!r}).click()")


@contextlib.contextmanager
def open_tab():
    program = os.environ.get("CHROME_PATH") or shutil.which("chromium")
    assert program, "This needs chromium on the PATH, or CHROME_PATH."
    (its_input, to_browser), (from_browser, its_output) = os.pipe(), os.pipe()
    flags = ["--headless", "--remote-debugging-pipe", "--window-size=1280,900"]
    flags.append(f"--user-data-dir={tempfile.mkdtemp(dir='.')}")
    if os.geteuid() == 0:
        flags.append("--no-sandbox")  # Chromium won't start as root otherwise.

    # Chromium looks for the pipes at descriptors 3 and 4.
    command = ["sh", "-c", 'exec "$@" 3<&0 4>&1 </dev/null >/dev/null 2>&1', "sh", program, *flags]
    browser = subprocess.Popen(command, stdin=its_input, stdout=its_output, start_new_session=True)
    os.close(its_input)
    os.close(its_output)
    try:
        yield Tab(to_browser, from_browser)
    finally:
        os.killpg(browser.pid, signal.SIGKILL)
        browser.wait()
