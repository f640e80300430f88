"""Serves the built page, and opens it in a tab that has this folder's JavaScript helpers."""
import contextlib
import functools
import http.server
import os
import pathlib
import signal
import threading

import chromium

HERE = pathlib.Path(__file__).parent


class QuietHandler(http.server.SimpleHTTPRequestHandler):
    refusal = None

    def do_GET(self):
        if self.refusal is None:
            super().do_GET()
        elif self.refusal != "hang up":
            self.send_error(self.refusal)

    def log_message(self, *_):
        pass


def serve():
    handler = functools.partial(QuietHandler, directory=os.environ.get("SITE", HERE.parent / "site/tmp/site"))
    server = http.server.ThreadingHTTPServer(("127.0.0.1", 0), handler)
    threading.Thread(target=server.serve_forever, daemon=True).start()
    return "http://%s:%d/" % server.server_address


@contextlib.contextmanager
def outage(refusal):
    """Meanwhile the server answers every request with this status, or it may "hang up"."""
    QuietHandler.refusal = refusal
    yield
    QuietHandler.refusal = None


class Page:
    def __init__(self, tab):
        self.tab = tab

    def run(self, script):
        """Runs JavaScript, which may use await and return."""
        return self.tab.run("(async () => { %s })()" % script)


@contextlib.contextmanager
def open_page(link="", size=(800, 600)):
    """Gives a new visitor's Page."""
    signal.signal(signal.SIGALRM, signal.default_int_handler)
    signal.alarm(120)
    with chromium.open_tab() as tab:
        tab.call("Emulation.setDeviceMetricsOverride", width=size[0], height=size[1], deviceScaleFactor=1, mobile=False)
        tab.call("Page.setBypassCSP", enabled=True)
        for helper in ("tape.js", "hands.js", "full_storage.js"):
            tab.call("Page.addScriptToEvaluateOnNewDocument", source=(HERE / helper).read_text())
        tab.visit(serve() + link)
        tab.run("until(() => !location.hash)")
        yield Page(tab)
