"""Drives the built page in Chromium, for the checks that a page test can't make."""
import contextlib
import functools
import http.server
import json
import os
import shutil
import signal
import subprocess
import tempfile
import threading

# This runs before the page does. Frames come only when they're asked for.
HELPERS = """
let waiting = [], clock = 0;
const pause = ms => new Promise(done => setTimeout(done, ms));
window.requestAnimationFrame = callback => waiting.push(callback);

async function until(condition) {
  for (let tries = 0; !condition(); tries++) {
    if (tries == 1200) throw Error(`gave up waiting for ${condition}`);
    await pause(100);
  }
}

async function frame(ms) {
  clock += ms;
  for (const callback of waiting.splice(0)) callback(clock);
  await pause(0);
}

async function play(seconds) {
  for (let i = 0; i < 4 * seconds; i++) await frame(250);
}

const painter = CanvasRenderingContext2D.prototype;

// Tells `hear` of each call of a method, on any canvas. Returns a function that stops listening.
function listen(method, hear) {
  const draw = painter[method];
  painter[method] = function (...given) {
    hear(this, ...given);
    return draw.apply(this, given);
  };
  return () => painter[method] = draw;
}

// A canvas isn't told what it's painting, so these know each thing by how it's painted. If a painter
// changes that, change it here too.

// The waterline is the only long path that's stroked this wide. It's 7 in the scene, as the foam in
// paint/land.stet, and 4 on the map, as `waterline_width` in paint/chart.stet.
const isSceneWaterline = (pen, path) => pen.lineWidth == 7 && path.length > 100;
const isMapWaterline = (pen, path) => pen.lineWidth == 4 && path.length > 100;

// A door is the only shape that's filled with solid `timber` in the scene, and the only rectangle
// that's 6 wide on the map.
const isSceneDoor = pen => pen.fillStyle == "#5a3b28" && pen.globalAlpha == 1;
const isMapDoor = width => width == 6;

// paint/gold.stet copies each stack of coins out of a sheet, and only a copy of part of a picture
// gives drawImage nine arguments.
const isStack = given => given.length == 9;
"""

FLAGS = """--headless --no-sandbox --remote-debugging-pipe --disable-background-networking
--window-size=600,500""".split()


class Tab:
    def __init__(self, chromium, address, helpers):
        self.chromium, self.calls, self.session = chromium, 0, {}
        target = self.call("Target.createTarget", url="about:blank")
        self.session = self.call("Target.attachToTarget", flatten=True, **target)
        self.call("Page.enable")
        self.call("Page.addScriptToEvaluateOnNewDocument", source=HELPERS + helpers)
        self.call("Page.navigate", url=address)
        self.run("await until(() => waiting.length > 0); await play(0.5)")

    def send(self, method, **fields):
        self.calls += 1
        self.chromium.stdin.write(json.dumps({"id": self.calls, "method": method, **fields}) + "\0")
        self.chromium.stdin.flush()

    def receive(self):
        text = ""
        while (letter := self.chromium.stdout.read(1)) != "\0":
            assert letter, "Chromium has gone"
            text += letter
        return json.loads(text)

    def call(self, method, **params):
        self.send(method, params=params, **self.session)
        while (reply := self.receive()).get("id") != self.calls:
            pass
        assert "result" in reply and "exceptionDetails" not in reply["result"], reply
        return reply["result"]

    def run(self, code):
        code = f"(async () => {{ {code} }})()"
        reply = self.call("Runtime.evaluate", expression=code, awaitPromise=True, returnByValue=True)
        return reply["result"].get("value")

    def pour_for(self, seconds):
        self.call("Input.dispatchKeyEvent", type="keyDown", key=" ")
        self.run(f"await play({seconds})")
        self.call("Input.dispatchKeyEvent", type="keyUp", key=" ")

    def choose_isle(self, isle):
        """Begins a reign, from the first screen or the final map. It returns before the first tick."""
        self.run(f"""
            document.querySelector(".tools button")?.click();
            await until(() => document.querySelector("#isle-{isle}"));
            document.querySelector("#isle-{isle}").click();
            await until(() => !document.querySelector("dialog, #map"));
            await frame(0);
            await frame(0);
        """)

    def play_until_flood(self, holds, after_move=lambda time: None):
        """`holds` has the seconds at which Space goes down and comes up. Each move is half a second."""
        time = 0
        while not self.run('return document.querySelector(".door-flooded, #map") != null'):
            is_held = any(down <= time < up for down, up in holds)
            self.pour_for(0.5) if is_held else self.run("await play(0.5)")
            time += 0.5
            after_move(time)

    def wait_for_map(self):
        self.run('await until(() => document.querySelector("#map")); await frame(0)')


class Files(http.server.SimpleHTTPRequestHandler):
    def log_message(self, *_):
        pass


@contextlib.contextmanager
def open_game(helpers, flags=()):
    """Gives a tab with the game in it. `helpers` is JavaScript to run before the page."""
    signal.signal(signal.SIGALRM, signal.default_int_handler)
    signal.alarm(400)

    files = functools.partial(Files, directory=os.environ.get("SITE", "site/tmp/site"))
    server = http.server.ThreadingHTTPServer(("127.0.0.1", 0), files)
    threading.Thread(target=server.serve_forever, daemon=True).start()

    program = os.environ.get("CHROME_PATH") or shutil.which("chromium")
    assert program, "put chromium on the PATH, or set CHROME_PATH"
    with tempfile.TemporaryDirectory(ignore_cleanup_errors=True) as profile:
        # Chromium takes its commands on descriptor 3, and answers on 4.
        command = ["sh", "-c", 'exec "$@" 3<&0 4>&1 >/dev/null 2>&1', "sh", program, *FLAGS, *flags]
        pipes = {"stdin": subprocess.PIPE, "stdout": subprocess.PIPE, "encoding": "utf-8"}
        command.append(f"--user-data-dir={profile}")
        with subprocess.Popen(command, start_new_session=True, **pipes) as chromium:
            try:
                yield Tab(chromium, f"http://127.0.0.1:{server.server_port}", helpers)
            finally:
                os.killpg(chromium.pid, signal.SIGKILL)
