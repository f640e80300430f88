"""Serves the built page, and opens a tab that has tape.js in it."""
import contextlib
import functools
import http.server
import os
import pathlib
import signal
import threading

import chromium

HERE = pathlib.Path(__file__).parent


class QuietHandler(http.server.SimpleHTTPRequestHandler):
    refusal = None

    def do_GET(self):
        if self.refusal is None:
            super().do_GET()
        elif self.refusal != "hang up":
            self.send_error(self.refusal)

    def log_message(self, *_):
        pass


def serve():
    handler = functools.partial(QuietHandler, directory=os.environ.get("SITE", HERE.parent / "site/tmp/site"))
    server = http.server.ThreadingHTTPServer(("127.0.0.1", 0), handler)
    threading.Thread(target=server.serve_forever, daemon=True).start()
    return "http://%s:%d/" % server.server_address


@contextlib.contextmanager
def outage(refusal):
    """Meanwhile the server answers every request with this status, or it may "hang up"."""
    QuietHandler.refusal = refusal
    yield
    QuietHandler.refusal = None


@contextlib.contextmanager
def open_page(link="", size=(800, 600)):
    """Gives a function that runs JavaScript in a new visitor's page. That may use await and return."""
    signal.signal(signal.SIGALRM, signal.default_int_handler)
    signal.alarm(120)
    with chromium.open_tab() as tab:
        tab.call("Emulation.setDeviceMetricsOverride", width=size[0], height=size[1], deviceScaleFactor=1, mobile=False)
        tab.call("Page.setBypassCSP", enabled=True)
        tab.call("Page.addScriptToEvaluateOnNewDocument", source=(HERE / "tape.js").read_text())
        tab.visit(serve() + link)
        tab.run("until(() => !location.hash)")

        def run(script):
            return tab.run("(async () => { %s })()" % script)

        run.tab = tab
        yield run
