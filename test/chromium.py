"""Drives the built page in Chromium, for the checks that a page test can't make."""
import contextlib
import functools
import http.server
import json
import os
import shutil
import signal
import subprocess
import tempfile
import threading

# This runs before the page does. Frames come only when they're asked for.
HELPERS = """
let waiting = [], clock = 0;
const pause = ms => new Promise(done => setTimeout(done, ms));
window.requestAnimationFrame = callback => waiting.push(callback);

async function until(condition) {
  for (let tries = 0; !condition(); tries++) {
    if (tries == 1200) throw Error(`gave up waiting for ${condition}`);
    await pause(100);
  }
}

async function frame(ms) {
  clock += ms;
  for (const callback of waiting.splice(0)) callback(clock);
  await pause(0);
}

async function play(seconds) {
  for (let i = 0; i < 4 * seconds; i++) await frame(250);
}
"""

FLAGS = """--headless --no-sandbox --remote-debugging-pipe --disable-background-networking
--window-size=600,500""".split()


class Tab:
    def __init__(self, chromium, address, helpers):
        self.chromium, self.calls, self.session = chromium, 0, {}
        target = self.call("Target.createTarget", url="about:blank")
        self.session = self.call("Target.attachToTarget", flatten=True, **target)
        self.call("Page.enable")
        self.call("Page.addScriptToEvaluateOnNewDocument", source=HELPERS + helpers)
        self.call("Page.navigate", url=address)
        self.run("await until(() => waiting.length > 0); await play(0.5)")

    def send(self, method, **fields):
        self.calls += 1
        self.chromium.stdin.write(json.dumps({"id": self.calls, "method": method, **fields}) + "\0")
        self.chromium.stdin.flush()

    def receive(self):
        text = ""
        while (letter := self.chromium.stdout.read(1)) != "\0":
            assert letter, "Chromium has gone"
            text += letter
        return json.loads(text)

    def call(self, method, **params):
        self.send(method, params=params, **self.session)
        while (reply := self.receive()).get("id") != self.calls:
            pass
        assert "result" in reply and "exceptionDetails" not in reply["result"], reply
        return reply["result"]

    def run(self, code):
        code = f"(async () => {{ {code} }})()"
        reply = self.call("Runtime.evaluate", expression=code, awaitPromise=True, returnByValue=True)
        return reply["result"].get("value")

    def pour_for(self, seconds):
        self.call("Input.dispatchKeyEvent", type="keyDown", key=" ")
        self.run(f"await play({seconds})")
        self.call("Input.dispatchKeyEvent", type="keyUp", key=" ")


class Files(http.server.SimpleHTTPRequestHandler):
    def log_message(self, *_):
        pass


@contextlib.contextmanager
def open_game(helpers, flags=()):
    """Gives a tab with the game in it. `helpers` is JavaScript to run before the page."""
    signal.signal(signal.SIGALRM, signal.default_int_handler)
    signal.alarm(400)

    files = functools.partial(Files, directory=os.environ.get("SITE", "site/tmp/site"))
    server = http.server.ThreadingHTTPServer(("127.0.0.1", 0), files)
    threading.Thread(target=server.serve_forever, daemon=True).start()

    program = os.environ.get("CHROME_PATH") or shutil.which("chromium")
    assert program, "put chromium on the PATH, or set CHROME_PATH"
    with tempfile.TemporaryDirectory(ignore_cleanup_errors=True) as profile:
        # Chromium takes its commands on descriptor 3, and answers on 4.
        command = ["sh", "-c", 'exec "$@" 3<&0 4>&1 >/dev/null 2>&1', "sh", program, *FLAGS, *flags]
        pipes = {"stdin": subprocess.PIPE, "stdout": subprocess.PIPE, "encoding": "utf-8"}
        command.append(f"--user-data-dir={profile}")
        with subprocess.Popen(command, start_new_session=True, **pipes) as chromium:
            try:
                yield Tab(chromium, f"http://127.0.0.1:{server.server_port}", helpers)
            finally:
                os.killpg(chromium.pid, signal.SIGKILL)
