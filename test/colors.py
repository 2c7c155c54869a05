#!/usr/bin/env python3
"""Each mark on the built page has the color for what it means, in light and dark.

The page tests see that a step is marked as astray, but can't ask what color it's painted.
"""
import colorsys
from chromium import open_tab

# The color that every match of a selector has to have, in one of its properties.
TRAFFIC = [
    ("green", "stroke", "path.onward"),
    ("orange", "stroke", "path.astray"),
    ("green", "background-color", ".swatch.onward, .trail [data-mark=onward], .answer .pill"),
    ("orange", "background-color", ".swatch.astray, .trail [data-mark=astray]:not(.first)"),
    ("red", "background-color", ".trail .first, .lure .wrong-turns, .legend .wrong-turns"),
    ("green", "background-color", "#serves .meter span"),
    ("orange", "background-color", "#attracts .meter span"),
]
REPLAY = [
    ("green", "stroke", "circle[data-status=on-path]"),
    ("orange", "stroke", "circle[data-status=astray]"),
]
ONE_PERSON = [
    ("green", "background-color", ".clicks [data-mark=onward]::before"),
    ("orange", "background-color", ".clicks [data-mark=astray]::before"),
]
DEAD_ENDS = [
    ("red", "background-color", ".trail .struck.first"),
    ("orange", "background-color", ".trail .struck:not(.first)"),
]
OUTCOMES = {"direct": "green", "roundabout": "blue", "wrong": "red", "abandoned": "gray"}
for outcome, color in OUTCOMES.items():
    TRAFFIC.append((color, "background-color", f".split-bar [data-outcome={outcome}]"))
    TRAFFIC.append((color, "color", f".outcome[data-outcome={outcome}] .count"))
    REPLAY.append((color, "fill", f"circle[data-status={outcome}]"))

# A canvas turns any way of writing a color into red, green and blue.
COLORS_OF = """(selector, property) => {
  const [element, part] = selector.split(/(?=::)/)
  const pen = new OffscreenCanvas(1, 1).getContext("2d")
  return [...document.querySelectorAll(element)].map(match => {
    pen.clearRect(0, 0, 1, 1)
    pen.fillStyle = getComputedStyle(match, part).getPropertyValue(property)
    pen.fillRect(0, 0, 1, 1)
    return [...pen.getImageData(0, 0, 1, 1).data.slice(0, 3)]
  })
}"""
LINES_THROUGH = """selector => [...new Set(
  [...document.querySelectorAll(selector)].map(match => getComputedStyle(match).textDecorationLine)
)]"""


def name_of(rgb):
    hue, _, saturation = colorsys.rgb_to_hls(*(part / 255 for part in rgb))
    if saturation < 0.15:
        return "gray"
    bands = [(15, "red"), (45, "orange"), (120, "yellow"), (185, "green"), (250, "blue")]
    return next((name for end, name in bands if hue * 360 < end), "purple")


def check(tab, marks):
    for expected, css_property, selectors in marks:
        for selector in selectors.split(", "):
            tab.wait_for(selector)
            found = {name_of(rgb) for rgb in tab.call(COLORS_OF, selector, css_property)}
            assert found == {expected}, f"{selector} is {found}, and should be {expected}"


def check_page(tab, scheme):
    tab.set_media(prefers_color_scheme=scheme, prefers_reduced_motion="reduce")
    tab.visit("/#task=Flag+an+allergy&label=Account")
    check(tab, TRAFFIC)

    # After ten clicks, this task has a dot of every kind.
    tab.click(".toolbar button")
    tab.seek(10)
    check(tab, REPLAY)

    tab.click(".volunteer")
    check(tab, ONE_PERSON)

    # Some of this task's first wrong turns are dead ends too.
    tab.visit("/#task=Invite+a+friend")
    check(tab, DEAD_ENDS)
    assert tab.call(LINES_THROUGH, ".trail .struck") == ["line-through"]
    assert tab.call(LINES_THROUGH, ".trail [data-mark]:not(.struck)") == ["none"]


for scheme in ["light", "dark"]:
    with open_tab() as tab:
        check_page(tab, scheme)
