#!/usr/bin/env -S python3 -B
"""Looks at the pixels of each dot and of the cross, so it notices whatever hides or cuts off one."""
from support.checks import run_checks
from support.chromium import open_alley

LOOK = """
function setAim(line, speed) {
  for (const [name, value] of [["Line", line], ["Speed", speed]]) {
    const slider = document.querySelector(`input[aria-label=${name}]`)
    slider.value = value
    slider.dispatchEvent(new Event("input", { bubbles: true }))
  }
  return new Promise(done => requestAnimationFrame(() => requestAnimationFrame(done)))
}

function lightness(color) {
  const [r, g, b] = color.map(c => ((c / 255 + 0.055) / 1.055) ** 2.4)
  return 0.2126 * r + 0.7152 * g + 0.0722 * b + 0.05
}

const contrast = (a, b) => Math.max(lightness(a) / lightness(b), lightness(b) / lightness(a))

async function faultsIn(png) {
  const picture = await createImageBitmap(new Blob([Uint8Array.from(atob(png), c => c.charCodeAt(0))]))
  const pen = new OffscreenCanvas(picture.width, picture.height).getContext("2d", { willReadFrequently: true })
  pen.drawImage(picture, 0, 0)

  // The color on the screen at a point of a shape, in the shape's own units.
  function seen(shape, x, y) {
    const at = new DOMPoint(x, y).matrixTransform(shape.getScreenCTM())
    return [...pen.getImageData(at.x * devicePixelRatio, at.y * devicePixelRatio, 1, 1).data].slice(0, 3)
  }

  function shows(shape, paint, x, y) {
    const meant = getComputedStyle(shape)[paint].match(/\\d+/g)
    return seen(shape, x, y).every((part, i) => Math.abs(part - meant[i]) < 8)
  }

  // On three sides at least, since dots in the middle touch, something close by contrasts with it.
  const sides = [[1, 0], [0, 1], [-1, 0], [0, -1]]
  function standsOut(dot, x, y) {
    return sides.filter(([dx, dy]) => [2.5, 3, 3.5, 4, 4.5].some(
      far => contrast(seen(dot, x, y), seen(dot, x + dx * far, y + dy * far)) >= 3,
    )).length >= 3
  }

  const dots = [...document.querySelectorAll(".dot")].map(dot => [dot, dot.cx.baseVal.value, dot.cy.baseVal.value])
  const shown = dots.filter(([dot, x, y]) => shows(dot, "fill", x, y))
  const faint = shown.filter(([dot, x, y]) => !standsOut(dot, x, y))
  const cross = document.querySelector(".cross")
  const along = Array.from({ length: cross.getBBox().width / 2 }, (_, far) => far)
  const arms = sides.filter(([dx, dy]) => along.filter(far => shows(cross, "stroke", dx * far, dy * far)).length >= 5)
  return [
    shown.length != 50 && `${shown.length} dots show`,
    faint.length > 0 && `${faint.length} dots are faint`,
    arms.length != 4 && `${arms.length} arms of the cross show`,
  ].filter(Boolean).join(", ")
}
"""

# The edges of the board are seen in each of the page's layouts, and the baskets in one.
EDGES = [(-50, 20), (50, 100), (0, 20)]
BASKETS = [(0, 85), (0, 92), (0, 74), (-22, 80), (22, 74), (38, 61), (-38, 55), (14, 57), (-14, 49), (-28, 37), (28, 29), (0, 34)]
WINDOWS = [(1280, 800, 2, EDGES + BASKETS), (1100, 1000, 2, EDGES), (700, 1200, 2, EDGES), (360, 740, 4, EDGES), (844, 390, 4, EDGES)]

# A friend may have any hand. The widest dots need more room, and the tightest crowd the cross.
# A very wild hand is saved as "anywhere".
SOLO = "classmates"
WILD, SHARP = (
    {"friends": [{"person": ["Ana", hand]}, {"person": ["Ben", "fair"]}, {"rival": "mina"}, {"rival": "theo"}]}
    for hand in ["anywhere", "sharp"]
)
GAMES = [
    (SOLO, WINDOWS),
    (WILD, [(1280, 800, 2, EDGES + BASKETS[:3]), (1100, 1000, 2, EDGES), (360, 740, 4, EDGES), (844, 390, 4, EDGES)]),
    (SHARP, [(1280, 800, 2, BASKETS[:3]), (360, 740, 4, BASKETS[:3])]),
]


def the_dots_and_the_cross_show(line, speed):
    tab.run(f"setAim({line}, {speed})")
    png = tab.send("Page.captureScreenshot", optimizeForSpeed=True)["data"]
    fault = tab.run(f"faultsIn('{png}')")
    assert not fault, fault


# Each check is given out once the tab has its game and its window.
def checks():
    for lineup, windows in GAMES:
        tab.load_afresh(rivals=lineup)
        assert tab.run("document.querySelector('.kid .name').textContent") == ("Mina" if lineup == SOLO else "Ana")
        for width, height, pixel_ratio, aims in windows:
            tab.resize(width, height, pixel_ratio)
            for line, speed in aims:
                title = f"With {lineup}, at line {line} and speed {speed}, {width} pixels wide"
                yield title, the_dots_and_the_cross_show, line, speed


with open_alley(LOOK) as tab:
    tab.send("Emulation.setEmulatedMedia", features=[{"name": "prefers-reduced-motion", "value": "reduce"}])
    run_checks(checks())
