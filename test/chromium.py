"""Drives the built page in Chromium, in real time.

A page test's clock stands still while the GPU works, and it can't leave a page in the middle of a
call. The scripts that need either use this instead. It serves the site that SITE names.
"""
import contextlib
import functools
import http.server
import json
import os
import shutil
import subprocess
import tempfile
import threading
import time

# No wait here is a measurement, so this only has to outlast the slowest machine.
PATIENCE = 180

FLAGS = [
    "--headless", "--remote-debugging-pipe", "--no-first-run", "--disable-background-networking",
    "--enable-unsafe-webgpu", "--enable-features=Vulkan", "--use-vulkan=swiftshader",
    "--use-webgpu-adapter=swiftshader", "--use-angle=swiftshader",
]

# Without its drawing, a software GPU is quick enough for a real pan.
NO_DRAWING = """
GPURenderPassEncoder.prototype.draw = GPURenderPassEncoder.prototype.drawIndexed = () => {}
"""


class Files(http.server.SimpleHTTPRequestHandler):
    def log_message(self, *_):
        pass


class Refused(Exception):
    """Chromium turned a command down, as it does between one page and the next."""


class Browser:
    def __init__(self, origin, commands, replies):
        self.origin, self.commands, self.replies = origin, commands, replies
        self.sent, self.unread = 0, b""

    def call(self, method, session=None, **params):
        self.sent += 1
        command = {"id": self.sent, "method": method, "params": params}
        if session:
            command["sessionId"] = session
        os.write(self.commands, json.dumps(command).encode() + b"\0")
        while True:
            while b"\0" not in self.unread:
                more = os.read(self.replies, 1 << 16)
                assert more, "Chromium has stopped"
                self.unread += more
            message, self.unread = self.unread.split(b"\0", 1)
            reply = json.loads(message)
            if reply.get("id") == self.sent:
                if "error" in reply:
                    raise Refused(reply["error"])
                return reply["result"]


class Tab:
    """`before_page` is JavaScript that runs ahead of each page that the tab loads."""

    def __init__(self, browser, width, height, before_page=""):
        self.browser = browser
        target = browser.call("Target.createTarget", url="about:blank", newWindow=True)
        self.session = browser.call("Target.attachToTarget", flatten=True, **target)["sessionId"]
        self.call("Page.enable")
        self.call("Page.addScriptToEvaluateOnNewDocument", source=before_page)
        self.call("Emulation.setDeviceMetricsOverride", width=width, height=height,
                  deviceScaleFactor=1, mobile=False)

    def call(self, method, **params):
        return self.browser.call(method, self.session, **params)

    def run(self, script):
        reply = self.call("Runtime.evaluate", expression=script, awaitPromise=True,
                          returnByValue=True)
        assert "exceptionDetails" not in reply, reply
        return reply["result"].get("value")

    def visit(self, address):
        self.call("Page.navigate", url=self.browser.origin + address, transitionType="typed")

    def text(self):
        return self.run("document.body?.innerText ?? ''").lower()

    def wait_until(self, what, condition):
        deadline = time.monotonic() + PATIENCE
        while True:
            with contextlib.suppress(Refused):
                if condition():
                    return
            assert time.monotonic() < deadline, f"Never saw {what}. The page says: {self.text()}"
            time.sleep(0.1)

    def wait_for(self, words):
        self.wait_until(repr(words), lambda: words.lower() in self.text())

    def click(self, label, inside="body"):
        script = f"""{{
          const button = [...document.querySelectorAll({json.dumps(inside + " button")})]
            .find(button => button.innerText.trim() == {json.dumps(label)})
          button?.click()
          !!button
        }}"""
        self.wait_until(f"the button {label!r}", lambda: self.run(script))


@contextlib.contextmanager
def open_browser():
    files = functools.partial(Files, directory=os.environ["SITE"])
    server = http.server.ThreadingHTTPServer(("127.0.0.1", 0), files)
    threading.Thread(target=server.serve_forever, daemon=True).start()
    program = os.environ.get("CHROME_PATH") or shutil.which("chromium")
    assert program, "This needs Chromium, on PATH or in CHROME_PATH."

    # Chromium takes its commands on descriptor 3, and replies on 4. Root can't have its sandbox.
    flags = FLAGS + ["--no-sandbox"] * (os.geteuid() == 0)
    with tempfile.TemporaryDirectory(ignore_cleanup_errors=True) as profile:
        chromium = subprocess.Popen(
            ["sh", "-c", 'exec "$@" 3<&0 4>&1 </dev/null >/dev/null 2>&1', "sh", program, *flags,
             f"--user-data-dir={profile}"],
            stdin=subprocess.PIPE, stdout=subprocess.PIPE)
        try:
            yield Browser(f"http://127.0.0.1:{server.server_port}", chromium.stdin.fileno(),
                          chromium.stdout.fileno())
        finally:
            chromium.terminate()
            chromium.wait()
            server.shutdown()
