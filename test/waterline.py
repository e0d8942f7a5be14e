#!/usr/bin/env python3
"""No gold may hide the waterline or a flooded door. A page test can't tell gold from an orange
roof, so this paints each frame twice, with and without the heaps, and reads the whole line.

To run it alone, run it from the project's top, after `stet build`."""
import random
import sys

sys.dont_write_bytecode = True
from chromium import open_game

HELPERS = """
let path, waterline, doors;

// The scene has to stay until it has been read, so the wait for the final map never ends.
const set_timer = setTimeout;
window.setTimeout = (then, ms, ...rest) => set_timer(then, ms > 2000 ? 1e9 : ms, ...rest);

const add_to_path = (pen, x, y) => path.push(pen.getTransform().transformPoint({ x, y }));
const toward = (a, b, share) => ({ x: a.x + (b.x - a.x) * share, y: a.y + (b.y - a.y) * share });
const distance = (a, b) => Math.hypot(a.x - b.x, a.y - b.y);

// Listening is slow, so it's done only for the frames that are read.
async function picture(with_gold) {
  doors = [];
  const stops = [
    listen("beginPath", () => path = []),
    listen("moveTo", add_to_path),
    listen("lineTo", add_to_path),
    listen("stroke", pen => isSceneWaterline(pen, path) && (waterline = path)),
    listen("fill", pen => isSceneDoor(pen) && doors.push(path)),
  ];
  const draw_image = painter.drawImage;
  painter.drawImage = function (...given) {
    if (with_gold || !isStack(given)) draw_image.apply(this, given);
  };
  await frame(0);
  painter.drawImage = draw_image;
  for (const stop of stops) stop();

  const pen = new OffscreenCanvas(1100, 800).getContext("2d", { willReadFrequently: true });
  pen.drawImage(document.querySelector("#scene"), 0, 0);
  const bytes = pen.getImageData(0, 0, 1100, 800).data;
  return ({ x, y }) => [...bytes.subarray(4 * (1100 * Math.floor(y) + Math.floor(x))).subarray(0, 3)];
}

async function read() {
  const [bare, shown] = [await picture(false), await picture(true)];
  const spots = waterline.flatMap((from, i) => {
    const count = i % 2 ? 0 : Math.ceil(distance(from, waterline[i + 1]));
    return Array.from({ length: count }, (_, n) => toward(from, waterline[i + 1], (n + 0.5) / count));
  });

  const is_covered = spot => shown(spot).some((part, i) => Math.abs(part - bare(spot)[i]) > 8);
  const is_gold = spot => is_covered(spot) && shown(spot)[0] > shown(spot)[2] + 40;
  const clear = spots.filter(spot => !is_gold(spot));
  const lost = spots.filter(spot => is_gold(spot) && !clear.some(other => distance(spot, other) < 6));

  // The door that's nearest the line, from its middle nearly to each corner.
  const steps = doors.map(([left, right]) => toward(left, right, 0.5));
  const gaps = steps.map(step => Math.min(...spots.map(spot => distance(spot, step))));
  const nearest = gaps.indexOf(Math.min(...gaps));
  const middle = toward(steps[nearest], doors[nearest][3], 0.5);
  const door = doors[nearest].flatMap(corner => [0, 0.35, 0.7].map(out => toward(middle, corner, out)));

  return {
    covered: spots.filter(is_covered).length,
    gaps: spots.filter(is_gold).length,
    lost: lost.map(({ x, y }) => [Math.round(x), Math.round(y)]),
    door: door.map(shown),
  };
}
"""


def resize(tab, width, height):
    size = {"width": width, "height": height, "deviceScaleFactor": 1, "mobile": False}
    tab.call("Emulation.setDeviceMetricsOverride", **size)


def shrink(tab):
    """A small scene is much quicker to paint."""
    resize(tab, 110, 80)


def read_scene(tab):
    """In this window, the scene has one pixel to each of its units."""
    resize(tab, 1280, 800)
    seen = tab.run("return read()")
    shrink(tab)
    tab.run("await frame(0)")
    return seen


def check_reign(isle, holds):
    """Reads the scene every ten seconds and at the flood. Returns the readings and the fortune."""
    with open_game(HELPERS) as tab:
        tab.choose_isle(isle)
        shrink(tab)
        readings = {}

        def read_every_ten_seconds(time):
            if time % 10 == 0:
                readings[time] = read_scene(tab)

        tab.play_until_flood(holds, read_every_ten_seconds)

        # Coins are still tumbling at first, and later they've come to rest.
        for wait in [0, 60, 120, 1200]:
            tab.run(f"await frame({wait})")
            moment = f"the flood, after a frame of {wait} ms"
            readings[moment] = read_scene(tab)
            door = readings[moment]["door"]
            assert all(red < 140 for red, _, _ in door), f"{isle} at {moment}: gold hides the door"

        for time, seen in readings.items():
            lost = seen["lost"]
            assert not lost, f"{isle} at {time}: gold hides {len(lost)} pixels of line, from {lost[0]}"
        return list(readings.values()), tab.run('return document.querySelector(".fortune dd").textContent')


def draw_holds(dice):
    """Long holds with short breaks, which spread the gold all round the island."""
    holds, time = [], 0
    while time < 200:
        down = time + dice.randint(1, 4) / 2
        time = down + dice.randint(6, 16) / 2
        holds.append((down, time))
    return holds


readings = []
for seed, isle in enumerate(["holm", "ridge", "cove"]):
    readings += check_reign(isle, draw_holds(random.Random(seed)))[0]

# Gold seldom gets in front of the door that floods, so these two reigns were searched for.
for isle, fortune, holds in [
    ("holm", "12,411", [(2, 6), (8, 12), (14, 18.5), (20, 24.5), (26, 30.5), (31.5, 200)]),
    ("cove", "21,756", [
        (3.5, 5.5), (10.5, 15), (17, 18), (19, 19.5), (25.5, 30), (32.5, 38.5), (47, 56), (56.5, 57), (61.5, 82),
    ]),
]:
    seen, shown = check_reign(isle, holds)
    assert shown == fortune, f"{isle} ended with {shown}"
    readings += seen

# Gold did get in the way, and it still shows between the dashes, so they don't look like sea on it.
covered, gaps = (sum(seen[part] for seen in readings) for part in ["covered", "gaps"])
assert covered > 500 and gaps > covered / 5, f"{gaps} of {covered} covered pixels are gold"

print("The waterline and the flooded doors show through the gold.")
