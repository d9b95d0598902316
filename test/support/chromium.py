"""Serves the built site, and drives a real Chromium through its DevTools pipe."""
import contextlib
import functools
import http.server
import json
import os
import subprocess
import tempfile
import threading


class QuietHandler(http.server.SimpleHTTPRequestHandler):
    def log_message(self, *_):
        pass


class Browser:
    def __init__(self, process, address):
        self.process, self.address = process, address
        self.last_id, self.unread, self.loads = 0, b"", 0

    def send(self, session, method, **params):
        self.last_id += 1
        message = {"id": self.last_id, "sessionId": session, "method": method, "params": params}
        text = json.dumps({key: value for key, value in message.items() if value is not None})
        self.process.stdin.write(text.encode() + b"\0")
        self.process.stdin.flush()
        return self.last_id

    def receive(self):
        while b"\0" not in self.unread:
            more = self.process.stdout.read1()
            assert more, "Chromium has ended."
            self.unread += more
        text, self.unread = self.unread.split(b"\0", 1)
        message = json.loads(text)
        if message.get("method") == "Page.javascriptDialogOpening":
            self.send(message["sessionId"], "Page.handleJavaScriptDialog", accept=True)
        if message.get("method") == "Page.loadEventFired":
            self.loads += 1
        return message

    def call(self, session, method, **params):
        sent = self.send(session, method, **params)
        while (reply := self.receive()).get("id") != sent:
            pass
        assert "result" in reply, reply
        return reply["result"]


class Tab:
    def __init__(self, browser):
        target = browser.call(None, "Target.createTarget", url="about:blank", newWindow=True)
        session = browser.call(None, "Target.attachToTarget", flatten=True, **target)["sessionId"]
        self.browser, self.call = browser, functools.partial(browser.call, session)
        self.call("Page.enable")

    def evaluate(self, code):
        reply = self.call("Runtime.evaluate", expression=code, awaitPromise=True, returnByValue=True)
        assert "exceptionDetails" not in reply, reply["result"].get("description")
        return reply["result"].get("value")

    def visit(self, first_script):
        added = self.call("Page.addScriptToEvaluateOnNewDocument", source=first_script)
        loads = self.browser.loads
        self.call("Page.navigate", url=self.browser.address)
        while self.browser.loads == loads:
            self.browser.receive()
        self.call("Page.removeScriptToEvaluateOnNewDocument", **added)


@contextlib.contextmanager
def open_browser():
    """A browser that has nothing stored."""
    handler = functools.partial(QuietHandler, directory=os.environ["SITE"])
    with (
        http.server.ThreadingHTTPServer(("127.0.0.1", 0), handler) as server,
        tempfile.TemporaryDirectory(ignore_cleanup_errors=True) as profile,
    ):
        threading.Thread(target=server.serve_forever, daemon=True).start()
        program = os.environ.get("CHROME_PATH") or "chromium"
        flags = ["--headless", "--no-sandbox", "--remote-debugging-pipe", f"--user-data-dir={profile}"]

        # Chromium expects its pipe on descriptors 3 and 4, and ends when that's closed.
        shell = ["sh", "-c", 'exec "$@" 3<&0 4>&1 </dev/null >/dev/null 2>&1', "sh"]
        pipes = {"stdin": subprocess.PIPE, "stdout": subprocess.PIPE}
        with subprocess.Popen([*shell, program, *flags], **pipes) as process:
            try:
                yield Browser(process, f"http://127.0.0.1:{server.server_port}/")
            finally:
                server.shutdown()
