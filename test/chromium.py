"""Just enough of Chromium's debugging protocol to open a page and run scripts in it."""
import contextlib
import fcntl
import json
import os
import subprocess
import tempfile
import time


class Tab:
    def __init__(self, commands, replies):
        self.commands, self.replies = commands, replies
        self.unread, self.last_id, self.session = b"", 0, {}
        target = self.call("Target.createTarget", url="about:blank")
        self.session = self.call("Target.attachToTarget", flatten=True, **target)
        self.call("Page.enable")

    def call(self, method, **params):
        self.last_id += 1
        command = {"id": self.last_id, "method": method, "params": params, **self.session}
        os.write(self.commands, json.dumps(command).encode() + b"\0")
        while (reply := self.read()).get("id") != self.last_id:
            pass
        assert "result" in reply, reply
        return reply["result"]

    def read(self):
        while b"\0" not in self.unread:
            more = os.read(self.replies, 1 << 20)
            assert more, "Chromium has gone"
            self.unread += more
        message, self.unread = self.unread.split(b"\0", 1)
        return json.loads(message)

    def run(self, script):
        reply = self.call(
            "Runtime.evaluate", expression=script, awaitPromise=True, returnByValue=True, userGesture=True
        )
        assert "exceptionDetails" not in reply, reply
        return reply["result"].get("value")

    def visit(self, address):
        self.call("Page.navigate", url=address)
        while not self.run("!!document.querySelector('main')"):
            time.sleep(0.1)


@contextlib.contextmanager
def open_tab():
    (their_commands, commands), (replies, their_replies) = os.pipe(), os.pipe()

    # Chromium reads its commands from descriptor 3, and replies on 4.
    def place_pipes():
        ends = [fcntl.fcntl(end, fcntl.F_DUPFD_CLOEXEC, 10) for end in (their_commands, their_replies)]
        os.dup2(ends[0], 3)
        os.dup2(ends[1], 4)

    with tempfile.TemporaryDirectory(ignore_cleanup_errors=True) as profile:
        flags = ["--headless", "--no-sandbox", "--remote-debugging-pipe", f"--user-data-dir={profile}"]
        browser = subprocess.Popen(
            [os.environ.get("CHROME_PATH", "chromium"), *flags],
            preexec_fn=place_pipes, close_fds=False, stderr=subprocess.DEVNULL,
        )
        os.close(their_replies)
        try:
            yield Tab(commands, replies)
        finally:
            browser.terminate()
            browser.wait()
