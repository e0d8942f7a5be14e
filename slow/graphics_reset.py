#!/usr/bin/env python3
"""A browser wipes every canvas when its graphics restart, as they may after a sleep or while a
phone shows another app. A page test can't cause that, so this drives Chromium itself.

Run it from the project's top, after `stet build`."""
import sys

sys.dont_write_bytecode = True
sys.path.append("test")
from chromium import open_game

HELPERS = """
let restored = 0;
addEventListener("contextrestored", () => restored++, true);

// This reads a copy, since a canvas that's read may be moved off the GPU.
function picture() {
  const pen = new OffscreenCanvas(100, 100).getContext("2d", { willReadFrequently: true });
  pen.fillRect(0, 0, 100, 100);
  pen.drawImage(document.querySelector("canvas"), 0, 0, 100, 100);
  const bytes = pen.getImageData(0, 0, 100, 100).data;
  return Array.from({ length: 10000 }, (_, i) => [...bytes.slice(4 * i, 4 * i + 3)]);
}
"""

FLAGS = """--use-angle=swiftshader --ignore-gpu-blocklist --enable-gpu-rasterization
--disable-gpu-process-crash-limit""".split()


def reset_graphics(tab):
    before = tab.run("return restored")
    tab.send("Browser.crashGpuProcess")
    tab.run(f"await until(() => restored > {before})")
    tab.run("for (let i = 0; i < 4; i++) { await pause(250); await frame(0) }")


def picture_of(tab):
    return tab.run("return picture()")


def has_gold(picture):
    return sum(red > 220 and 150 < green < red and blue < 130 for red, green, blue in picture) > 100


def pixels_lost_in_reset(tab):
    before = picture_of(tab)
    assert sum(max(pixel) > 100 for pixel in before) > 3000, "nothing was drawn"
    reset_graphics(tab)

    # The browser may smooth edges a little differently afterward.
    pairs = zip(before, picture_of(tab))
    return sum(any(abs(was - now) > 40 for was, now in zip(*pair)) for pair in pairs)


def check(tab):
    """Every screen looks the same after a reset as it did before."""
    lost = {"first screen": pixels_lost_in_reset(tab)}

    tab.pour_for(9)
    tab.run("await play(10)")
    lost["reign"] = pixels_lost_in_reset(tab)
    shows_gold = has_gold(picture_of(tab))

    tab.play_until_flood([])
    tab.wait_for_map()
    lost["map"] = pixels_lost_in_reset(tab)
    assert not any(lost.values()), f"pixels lost, of 10,000: {lost}"
    assert shows_gold, "the gold has gone"


with open_game(HELPERS, FLAGS) as tab:
    check(tab)

print("Every screen outlasted a graphics reset.")
