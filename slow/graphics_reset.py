#!/usr/bin/env python3
"""A browser wipes every canvas when its graphics restart, as they may after a sleep or while a
phone shows another app. A page test can't cause that, so this drives Chromium itself.

Run it from the project's top, after `stet build`."""
import functools
import http.server
import json
import os
import shutil
import signal
import subprocess
import tempfile
import threading

# This runs before the page does. Frames come only when they're asked for.
HELPERS = """
let waiting = [], clock = 0, restored = 0;
const pause = ms => new Promise(done => setTimeout(done, ms));
window.requestAnimationFrame = callback => waiting.push(callback);
addEventListener("contextrestored", () => restored++, true);

async function until(condition) {
  for (let tries = 0; !condition(); tries++) {
    if (tries == 1200) throw Error(`gave up waiting for ${condition}`);
    await pause(100);
  }
}

async function frame(ms) {
  clock += ms;
  for (const callback of waiting.splice(0)) callback(clock);
  await pause(0);
}

async function play(seconds) {
  for (let i = 0; i < 4 * seconds; i++) await frame(250);
}

// This reads a copy, since a canvas that's read may be moved off the GPU.
function picture() {
  const pen = new OffscreenCanvas(100, 100).getContext("2d", { willReadFrequently: true });
  pen.fillRect(0, 0, 100, 100);
  pen.drawImage(document.querySelector("canvas"), 0, 0, 100, 100);
  const bytes = pen.getImageData(0, 0, 100, 100).data;
  return Array.from({ length: 10000 }, (_, i) => [...bytes.slice(4 * i, 4 * i + 3)]);
}
"""

FLAGS = """--headless --no-sandbox --remote-debugging-pipe --disable-background-networking
--use-angle=swiftshader --ignore-gpu-blocklist --enable-gpu-rasterization
--disable-gpu-process-crash-limit --window-size=600,500""".split()


class Tab:
    def __init__(self, chromium, address):
        self.chromium, self.calls, self.session = chromium, 0, {}
        target = self.call("Target.createTarget", url="about:blank")
        self.session = self.call("Target.attachToTarget", flatten=True, **target)
        self.call("Page.enable")
        self.call("Page.addScriptToEvaluateOnNewDocument", source=HELPERS)
        self.call("Page.navigate", url=address)
        self.run("await until(() => waiting.length > 0); await play(0.5)")

    def send(self, method, **fields):
        self.calls += 1
        self.chromium.stdin.write(json.dumps({"id": self.calls, "method": method, **fields}) + "\0")
        self.chromium.stdin.flush()

    def receive(self):
        text = ""
        while (letter := self.chromium.stdout.read(1)) != "\0":
            assert letter, "Chromium has gone"
            text += letter
        return json.loads(text)

    def call(self, method, **params):
        self.send(method, params=params, **self.session)
        while (reply := self.receive()).get("id") != self.calls:
            pass
        assert "result" in reply and "exceptionDetails" not in reply["result"], reply
        return reply["result"]

    def run(self, code):
        code = f"(async () => {{ {code} }})()"
        reply = self.call("Runtime.evaluate", expression=code, awaitPromise=True, returnByValue=True)
        return reply["result"].get("value")

    def pour_for(self, seconds):
        self.call("Input.dispatchKeyEvent", type="keyDown", key=" ")
        self.run(f"await play({seconds})")
        self.call("Input.dispatchKeyEvent", type="keyUp", key=" ")

    def reset_graphics(self):
        before = self.run("return restored")
        self.send("Browser.crashGpuProcess")
        self.run(f"await until(() => restored > {before})")
        self.run("for (let i = 0; i < 4; i++) { await pause(250); await frame(0) }")

    def picture(self):
        return self.run("return picture()")


def has_gold(picture):
    return sum(red > 220 and 150 < green < red and blue < 130 for red, green, blue in picture) > 100


def pixels_lost_in_reset(tab):
    before = tab.picture()
    assert sum(max(pixel) > 100 for pixel in before) > 3000, "nothing was drawn"
    tab.reset_graphics()

    # The browser may smooth edges a little differently afterward.
    pairs = zip(before, tab.picture())
    return sum(any(abs(was - now) > 40 for was, now in zip(*pair)) for pair in pairs)


def check(tab):
    """Every screen looks the same after a reset as it did before."""
    lost = {"first screen": pixels_lost_in_reset(tab)}

    tab.pour_for(9)
    tab.run("await play(10)")
    lost["reign"] = pixels_lost_in_reset(tab)
    shows_gold = has_gold(tab.picture())

    tab.run('while (!document.querySelector(".door-flooded")) await frame(250)')
    tab.run('await until(() => document.querySelector("#map")); await frame(0)')
    lost["map"] = pixels_lost_in_reset(tab)
    assert not any(lost.values()), f"pixels lost, of 10,000: {lost}"
    assert shows_gold, "the gold has gone"


def main():
    signal.signal(signal.SIGALRM, signal.default_int_handler)
    signal.alarm(400)

    files = functools.partial(http.server.SimpleHTTPRequestHandler, directory="site/tmp/site")
    server = http.server.ThreadingHTTPServer(("127.0.0.1", 0), files)
    threading.Thread(target=server.serve_forever, daemon=True).start()

    program = os.environ.get("CHROME_PATH") or shutil.which("chromium")
    assert program, "put chromium on the PATH, or set CHROME_PATH"
    with tempfile.TemporaryDirectory(ignore_cleanup_errors=True) as profile:
        # Chromium takes its commands on descriptor 3, and answers on 4.
        command = ["sh", "-c", 'exec "$@" 3<&0 4>&1 >/dev/null 2>&1', "sh", program, *FLAGS]
        pipes = {"stdin": subprocess.PIPE, "stdout": subprocess.PIPE, "encoding": "utf-8"}
        command.append(f"--user-data-dir={profile}")
        with subprocess.Popen(command, start_new_session=True, **pipes) as chromium:
            try:
                check(Tab(chromium, f"http://127.0.0.1:{server.server_port}"))
            finally:
                os.killpg(chromium.pid, signal.SIGKILL)

    print("Every screen outlasted a graphics reset.")


main()
