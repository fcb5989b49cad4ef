"""The harness that every script here shares. It's no test itself.

`main` serves the built page, starts Chromium and hands a script its `Tab`. What the scripts share
about playing the game is in driver.py.
"""
import functools
import http.server
import json
import os
import shutil
import signal
import subprocess
import tempfile
import threading
import time


class Tab:
    """A tab that's driven over the DevTools protocol."""

    def __init__(self, chromium):
        self.chromium, self.unread, self.last_id = chromium, b"", 0
        self.session = None
        target = self.call("Target.createTarget", url="about:blank")["targetId"]
        self.session = self.call("Target.attachToTarget", targetId=target, flatten=True)["sessionId"]
        self.call("Page.enable")

    def send(self, method, **params):
        self.last_id += 1
        message = {"id": self.last_id, "method": method, "params": params}
        if self.session:
            message["sessionId"] = self.session
        self.chromium.stdin.write(json.dumps(message).encode() + b"\0")
        return self.last_id

    def receive(self):
        while b"\0" not in self.unread:
            more = self.chromium.stdout.read(65536)
            assert more, "Chromium has gone"
            self.unread += more
        message, self.unread = self.unread.split(b"\0", 1)
        return json.loads(message)

    def call(self, method, **params):
        sent = self.send(method, **params)
        while (message := self.receive()).get("id") != sent:
            pass
        return message["result"]

    def evaluate(self, code):
        # A browser asks only on a page that has been used.
        answer = self.call("Runtime.evaluate", expression=code, returnByValue=True, userGesture=True,
                           awaitPromise=True)
        assert "exceptionDetails" not in answer, answer
        return answer["result"].get("value")

    def text_of(self, selector):
        return self.evaluate(f"document.querySelector({selector!r})?.textContent")

    def resize(self, width, height):
        self.call("Emulation.setDeviceMetricsOverride", width=width, height=height,
                  deviceScaleFactor=1, mobile=False)

    def wait_until(self, is_done):
        while not is_done():
            time.sleep(0.05)

    def press(self, *labels):
        """Presses these buttons in one turn, with no drawing between them."""
        self.evaluate(f"""{json.dumps(labels)}
            .map(label => [...document.querySelectorAll("button")]
                .find(button => (button.ariaLabel ?? button.textContent) == label))
            .forEach(button => button.click())""")

    def load(self, method, **params):
        """Goes to the title screen, with nothing asked."""
        self.send(method, **params)
        while (message := self.receive()).get("method") != "Page.frameNavigated":
            assert message.get("method") != "Page.javascriptDialogOpening", "it shouldn't have asked"
        self.wait_until(lambda: self.text_of(".title"))


class QuietFiles(http.server.SimpleHTTPRequestHandler):
    def log_message(self, *_):
        pass


def time_out(*_):
    raise TimeoutError("the page never got there")


def main(play):
    program = shutil.which("chromium") or shutil.which("google-chrome")
    if not program:
        with open(os.environ["SKIP_FILE"], "w") as reason:
            return reason.write("Chromium isn't on the PATH.")

    signal.signal(signal.SIGALRM, time_out)
    signal.alarm(180)
    files = functools.partial(QuietFiles, directory=os.environ["SITE"])
    server = http.server.ThreadingHTTPServer(("127.0.0.1", 0), files)
    threading.Thread(target=server.serve_forever, daemon=True).start()
    with tempfile.TemporaryDirectory(ignore_cleanup_errors=True) as profile:
        flags = ["--headless", "--remote-debugging-pipe", f"--user-data-dir={profile}"]
        if os.getuid() == 0:
            flags.append("--no-sandbox")  # Root can't have one, and it opens only this page.

        # Chromium reads its commands from descriptor 3, and answers on 4.
        command = ["sh", "-c", 'exec "$@" 3<&0 4>&1 >/dev/null 2>&1', "sh", program, *flags]
        pipe = subprocess.PIPE
        with subprocess.Popen(command, stdin=pipe, stdout=pipe, bufsize=0) as chromium:
            try:
                play(Tab(chromium), f"http://127.0.0.1:{server.server_port}/")
            finally:
                chromium.terminate()
