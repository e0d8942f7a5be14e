#!/usr/bin/env python3
"""A page test can read a canvas's pixels, but not its words, and can't tell one stack of coins from
those behind it. Nor can it see a style or hear a note. So this listens to the built page.

To run it alone, run it from the project's top, after `stet build`."""
import math
import re
import sys

sys.dont_write_bytecode = True
from chromium import open_game

HELPERS = """
let words, doors, waterline, stacks, path;

// Only the scene and the map have ids. The other canvases are off the page.
function listenOnPage(method, hear) {
  listen(method, (pen, ...given) => pen.canvas.id && hear(pen, ...given));
}

// The map has two pixels to each of its units.
function onMap(pen, x, y) {
  const point = pen.getTransform().transformPoint({ x, y });
  return [point.x / 2, point.y / 2];
}

listenOnPage("clearRect", () => (words = [], doors = [], stacks = []));
listenOnPage("drawImage", (_, ...given) => isStack(given) && stacks.push(given));
listenOnPage("beginPath", () => path = []);
listenOnPage("moveTo", (_, x, y) => path.push([x, y]));
listenOnPage("lineTo", (_, x, y) => path.push([x, y]));
listenOnPage("stroke", pen => isMapWaterline(pen, path) && (waterline = path));
listenOnPage("fillRect", (pen, x, y, width) => isMapDoor(width) && doors.push(onMap(pen, 0, 0)));
listenOnPage("fillText", (pen, text, x, y) => {
  const ink = pen.measureText(text);
  const corner = onMap(pen, x - ink.actualBoundingBoxLeft, y - ink.actualBoundingBoxAscent);
  const opposite = onMap(pen, x + ink.actualBoundingBoxRight, y + ink.actualBoundingBoxDescent);
  words.push([text, [...corner, ...opposite]]);
});

// Each look that a tag has had at the moment that it changed, before any fade could finish.
const looks = {};
new MutationObserver(() => {
  for (const tag of document.querySelectorAll(".door")) {
    const colors = [getComputedStyle(tag.lastElementChild).color, getComputedStyle(tag).backgroundColor];
    const look = [tag.className.match(/door-([a-z]+)/)[1], ...colors];
    looks[look] = look;
  }
}).observe(document, { subtree: true, attributeFilter: ["class"] });

// The pitch of each note that's played.
const notes = [];
const setValue = AudioParam.prototype.setValueAtTime;
AudioParam.prototype.setValueAtTime = function (value, time) {
  notes.push(value);
  return setValue.call(this, value, time);
};

// Each stack's foot in the scene, and how far its gold rises above that when it's drawn alone.
function measureStacks() {
  const pen = new OffscreenCanvas(1, 200).getContext("2d", { willReadFrequently: true });
  return stacks.map(([sheet, left, top, across, down, x, y, width, height]) => {
    pen.clearRect(0, 0, 1, 200);
    pen.drawImage(sheet, left, top, across, down, -width / 2, 0, width, height);
    const gold = pen.getImageData(0, 0, 1, 200).data.findIndex((byte, i) => i % 4 == 3 && byte > 200);
    return [x + width / 2, y + height - 8, height - 8 - gold / 4];
  });
}
"""

# The halo round each word is this wide, and the last waterline reaches this far to each side.
HALO, LINE = 2.5, 2


def flood(tab, isle, holds):
    tab.choose_isle(isle)
    tab.play_until_flood(holds)


def gap(box, spot):
    left, top, right, bottom = box
    return math.hypot(max(left - spot[0], 0, spot[0] - right), max(top - spot[1], 0, spot[1] - bottom))


def are_apart(a, b):
    return max(a[0] - b[2], b[0] - a[2], a[1] - b[3], b[1] - a[3]) > 2 * HALO


def check_map(tab, labels):
    """`labels` has each cottage's name, its height, where its door is, and any lift."""
    tab.wait_for_map()
    words, doors, ends = tab.run("return [words, doors, waterline]")
    line = [
        (a[0] + (b[0] - a[0]) * i / 10, a[1] + (b[1] - a[1]) * i / 10)
        for a, b in zip(ends[::2], ends[1::2])
        for i in range(11)
    ]
    assert len(doors) == len(labels)

    for text, box in words:
        assert 21 + HALO < min(box) and max(box) < 779 - HALO, f"{text!r} leaves the frame"
        assert min(gap(box, spot) for spot in line) > HALO + LINE, f"{text!r} is on the waterline"

    texts = [text for text, _ in words]
    assert sum(text.startswith("lift") for text in texts) == sum(len(it) == 4 for it in labels)
    for name, height, door, *lift in labels:
        # The lift is the last line, but is written first.
        at = texts.index(name)
        lines = words[at : at + 2] + words[at - len(lift) : at]
        said = [text for text, _ in lines]
        assert said == [name, height, *lift], f"the {name}'s label says {said}"
        for (_, upper), (_, lower) in zip(lines, lines[1:]):
            assert abs(upper[0] + upper[2] - lower[0] - lower[2]) < 6 and 10 < lower[1] - upper[1] < 25
        for _, box in lines:
            assert all(are_apart(box, other[1]) for other in words if other not in lines), name
            assert math.dist(min(doors, key=lambda it: gap(box, it)), door) < 1, f"{name} has strayed"


def check_heaps(tab):
    """At the flood on Miser's Cove, a heap of 194 coins stands over twice as tall as one of 50."""
    stacks = tab.run("return measureStacks()")

    def heights_at(x, y):
        found = [up for across, down, up in stacks if abs(across - x) < 12.5 and abs(down - y) < 7.5]
        assert len(found) == 4, found
        return found

    heaps = {50: heights_at(781, 362.3), 101: heights_at(467.5, 258.8), 194: heights_at(500.5, 422.6)}
    assert min(heaps[194]) > 2 * max(heaps[50]), f"the largest heap is too low: {heaps}"

    # Fourteen coins are a layer of 3, give or take two layers, and the top coin adds 5.6.
    for coins, heights in heaps.items():
        assert all(abs(up - 5.6 - 3 * coins / 14) < 6 for up in heights), f"out of scale: {heaps}"


def brightness(color, behind):
    """A CSS color's relative luminance, when it lies over a gray."""
    *parts, opacity = (list(map(float, re.findall(r"[\d.]+", color))) + [1])[:4]
    mixed = [(opacity * part + (1 - opacity) * behind) / 255 for part in parts]
    return sum(weight * part**2.2 for weight, part in zip([0.2126, 0.7152, 0.0722], mixed))


def contrast(first, second, behind):
    dark, light = sorted([brightness(first, behind), brightness(second, behind)])
    return (light + 0.05) / (dark + 0.05)


def check_tags(tab):
    """A tag can be read at every moment, over dark sea or white foam, and a flooded one stands out."""
    looks = tab.run("return Object.values(looks)")
    assert {danger for danger, _, _ in looks} == {"safe", "near", "lapping", "flooded"}
    flooded = [ground for danger, _, ground in looks if danger == "flooded"]
    for danger, ink, ground in looks:
        assert min(contrast(ink, ground, 0), contrast(ink, ground, 255)) > 4.5, (danger, ink, ground)
        assert danger == "flooded" or all(contrast(ground, it, 0) > 1.4 for it in flooded), danger


with open_game(HELPERS) as tab:
    flood(tab, "cove", [(0, 100)])
    tags = tab.run('return [...document.querySelectorAll(".door")].map(tag => tag.textContent)')
    assert tags[4:] == ["Potter Flooded", "Hermit 7 cm"], tags
    check_tags(tab)
    check_heaps(tab)
    check_map(tab, [
        ("Chandler", "113 cm", (536, 252)),
        ("Salter", "290 cm", (620, 398)),
        ("Pilot", "281 cm", (578, 543)),
        ("Netter", "204 cm", (316, 634)),
        ("Potter", "flooded", (190, 452)),
        ("Hermit", "7 cm", (253, 271)),
    ])

    flood(tab, "holm", [(0, 100)])
    check_map(tab, [
        ("Miller", "175 cm", (536, 252)),
        ("Baker", "39 cm", (600, 471)),
        ("Fisher", "flooded", (452, 652)),
        ("Weaver", "252 cm", (200, 507)),
        ("Cooper", "312 cm", (253, 271)),
    ])

    # Gold in the south lifts this isle's north shore toward the heading.
    flood(tab, "ridge", [
        (1, 3), (7, 9), (13.5, 15), (19.5, 20.5), (25, 26.5), (31, 32.5), (37, 38.5),
        (43, 44.5), (48.5, 51), (54.5, 57), (60.5, 63.5), (66.5, 69.5),
    ])
    check_map(tab, [
        ("Shepherd", "300 cm", (578, 289)),
        ("Mason", "108 cm", (578, 543), "lift 750"),
        ("Tinker", "flooded", (222, 543), "lift 600"),
        ("Brewer", "175 cm", (222, 289)),
    ])

    # The Brewer wins twice, and the Tinker once before flooding.
    tab.run("notes.length = 0")
    flood(tab, "ridge", [(0, 5), (8, 13), (18, 21), (28, 50)])
    check_map(tab, [
        ("Shepherd", "255 cm", (578, 289)),
        ("Mason", "139 cm", (578, 543)),
        ("Tinker", "flooded", (222, 543), "lift 1,050"),
        ("Brewer", "98 cm", (222, 289), "lift 1,650"),
    ])
    cheers = tab.run("return notes").count(880)
    assert cheers == 3, f"three wins were cheered {cheers} times"

print("The labels, the tags and the heaps are drawn truly, and each win is cheered.")
