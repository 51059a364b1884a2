"""Serves the built site on the loopback address, and opens it in a Chromium of its own."""
import contextlib
import functools
import http.server
import json
import os
import shutil
import subprocess
import tempfile
import threading

# Every page gets this, since a select's own list can't be clicked through the protocol.
CHOOSE = """
  window.choose = async (field, option) => {
    const labels = [...document.querySelectorAll("label")]
    const select = labels.find(label => label.textContent.startsWith(field)).control
    select.value = [...select.options].find(it => it.text == option).value
    for (const type of ["input", "change"]) select.dispatchEvent(new Event(type, { bubbles: true }))
    await new Promise(requestAnimationFrame)
  };
"""


class QuietHandler(http.server.SimpleHTTPRequestHandler):
    def log_message(self, *_):
        pass


class Browser:
    """Speaks the DevTools protocol, in which each message is JSON that ends with a zero byte."""

    def __init__(self, process, address):
        self.process, self.address = process, address
        self.unread, self.last_id = b"", 0

    def receive(self):
        while b"\0" not in self.unread:
            more = self.process.stdout.read1(1 << 20)
            if not more:
                raise RuntimeError("Chromium has stopped")
            self.unread += more
        message, self.unread = self.unread.split(b"\0", 1)
        return json.loads(message)

    def call(self, method, session=None, **params):
        self.last_id += 1
        request = {"id": self.last_id, "method": method, "params": params}
        if session:
            request["sessionId"] = session
        self.process.stdin.write(json.dumps(request).encode() + b"\0")
        self.process.stdin.flush()
        while (reply := self.receive()).get("id") != self.last_id:
            pass
        if "error" in reply or "exceptionDetails" in reply["result"]:
            raise RuntimeError(f"{method} failed: {reply}")
        return reply["result"]

    @contextlib.contextmanager
    def new_page(self, preamble):
        """Opens the site, and runs `preamble` before the page's own script."""
        target = self.call("Target.createTarget", url="about:blank")["targetId"]
        session = self.call("Target.attachToTarget", targetId=target, flatten=True)["sessionId"]
        page = Page(self, session)
        page.call("Page.enable")
        page.call("Page.addScriptToEvaluateOnNewDocument", source=CHOOSE + preamble)
        page.call("Page.navigate", url=self.address)
        try:
            yield page
        finally:
            self.call("Target.closeTarget", targetId=target)

    def evaluate_in_new_page(self, preamble, expression):
        with self.new_page(preamble) as page:
            return page.evaluate(expression)


class Page:
    def __init__(self, browser, session):
        self.browser, self.session = browser, session

    def call(self, method, **params):
        return self.browser.call(method, self.session, **params)

    def evaluate(self, expression):
        answer = self.call(
            "Runtime.evaluate", expression=expression, awaitPromise=True, returnByValue=True
        )
        return answer["result"].get("value")


@contextlib.contextmanager
def browser_for(site):
    # Chromium is found in the same places as for a page test, and has its sandbox when they do.
    names = [os.environ.get("CHROME"), os.environ.get("CHROME_PATH")]
    names += ["chromium", "chromium-browser", "google-chrome", "chrome-headless-shell"]
    program = next(filter(None, map(shutil.which, filter(None, names))), None)
    if program is None:
        raise RuntimeError("Chromium isn't on PATH, or named by CHROME_PATH")
    flags = ["--headless", "--remote-debugging-pipe", "--disable-background-networking"]

    # Chromium would guess where a finger is at each frame, and on a busy machine that loses some of
    # a swipe for good.
    flags.append("--disable-features=ResamplingScrollEvents")
    if os.environ.get("STET_NO_BROWSER_SANDBOX") == "1":
        flags.append("--no-sandbox")

    handler = functools.partial(QuietHandler, directory=site)
    with (
        http.server.ThreadingHTTPServer(("127.0.0.1", 0), handler) as server,
        tempfile.TemporaryDirectory(ignore_cleanup_errors=True) as profile,
    ):
        threading.Thread(target=server.serve_forever, daemon=True).start()

        # Chromium reads from descriptor 3 and writes to 4, and quits when they're closed.
        launcher = ["sh", "-c", 'exec "$@" 3<&0 4>&1 </dev/null >/dev/null 2>&1', "sh"]
        command = launcher + [program, *flags, f"--user-data-dir={profile}"]
        with subprocess.Popen(command, stdin=subprocess.PIPE, stdout=subprocess.PIPE) as process:
            try:
                yield Browser(process, f"http://127.0.0.1:{server.server_port}/")
            finally:
                process.terminate()
                server.shutdown()
