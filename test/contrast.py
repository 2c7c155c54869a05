#!/usr/bin/env python3
"""With forced colors, as in Windows' contrast themes, the built page can be read in light and dark.

The page tests can't force the colors.
"""
from chromium import open_tab

# A canvas lays the colors over each other as the page does, and gives red, green and blue.
HELPERS = """() => {
  const pen = new OffscreenCanvas(1, 1).getContext("2d", { willReadFrequently: true })
  const paint = (color, opacity = 1) => {
    Object.assign(pen, { fillStyle: color, globalAlpha: opacity }).fillRect(0, 0, 1, 1)
    return [...pen.getImageData(0, 0, 1, 1).data.slice(0, 3)]
  }
  window.all = selector => [...document.querySelectorAll(selector)]
    .filter(it => it.checkVisibility({ visibilityProperty: true }))
  window.ground = it => {
    if (it.parentElement) ground(it.parentElement)
    return paint(getComputedStyle(it).backgroundColor)
  }
  window.ink = (it, property, part) => {
    ground(part ? it : it.parentElement)
    return paint(getComputedStyle(it, part)[property])
  }
  window.words = selector => all(`:is(${selector}), :is(${selector}) *`)
    .filter(it => [...it.childNodes].some(node => node.nodeType == Node.TEXT_NODE && node.data.trim()))
    .map(it => [it.textContent, ground(it), paint(getComputedStyle(it).color, getComputedStyle(it).opacity)])
}"""


def contrast(*colors):
    def brightness(rgb):
        r, g, b = (it / 3294.6 if it <= 10 else ((it / 255 + 0.055) / 1.055) ** 2.4 for it in rgb)
        return 0.2126 * r + 0.7152 * g + 0.0722 * b + 0.05

    return max(map(brightness, colors)) / min(map(brightness, colors))


def check_words(tab, selector):
    words = tab.call("it => words(it)", selector)
    assert words, f"{selector} has no words"
    for text, ground, ink in words:
        assert contrast(ground, ink) >= 4.5, f"“{text}” is {ink} on {ground}"


def check_chosen(tab, chosen, others):
    tab.wait_for(chosen)
    check_words(tab, chosen)
    for ground in tab.call("it => all(it).map(ground)", chosen):
        for other in tab.call("it => all(it).map(ground)", others):
            assert contrast(ground, other) >= 3, f"{chosen} is on {ground}, and others on {other}"


def check_pressed(tab, buttons):
    check_chosen(tab, f"{buttons}[aria-pressed=true]", f"{buttons}[aria-pressed=false]")


def colors(tab, selector, css_property):
    return tab.call("(it, property) => all(it).map(match => ink(match, property))", selector, css_property)


def check_sample(tab):
    tab.visit("/#task=Feed+two+more&outcome=wrong&label=Meals")
    tab.wait_for(".report")
    tab.call(HELPERS)
    for buttons in ["#tasks .choice", "#kinds .choice", ".outcome", ".pill"]:
        check_pressed(tab, buttons)

    bars = tab.call("""() => all("#tasks .split-bar").map(
      bar => [ground(bar), [...bar.children].map(part => ink(part, "backgroundColor"))])""")
    assert len(bars) == 9
    for ground, parts in bars:
        assert parts and all(contrast(ground, part) >= 3 for part in parts), f"{parts} is on {ground}"

    for way in ["onward", "astray"]:
        assert colors(tab, f".swatch.{way}", "backgroundColor")[0] == colors(tab, f"path.{way}", "stroke")[0]

    tab.click("#compare")
    tab.click(".second-round")
    for buttons in [".kinds button", ".task-table button"]:
        check_pressed(tab, buttons)


CHOSEN = "[aria-pressed=true], [aria-selected=true], [aria-current], .hint"

# A mark is any small thing without words that's only there for its color, such as a bar or a swatch.
FIND_MARKS = """() => {
  window.marks = all(".app :not(svg, svg *, input)").flatMap(it => [[it, null], [it, "::before"]])
    .filter(([it, part]) => {
      const style = getComputedStyle(it, part)
      const is_empty = part ? style.content == '""' : !it.textContent && !it.querySelector("svg")
      return is_empty && parseFloat(style.height) < 12 && style.backgroundColor != "rgba(0, 0, 0, 0)"
    })
}"""
MARK_COLORS = """() => marks.map(([it, part]) =>
  [it.outerHTML.slice(0, 80), getComputedStyle(it, part).backgroundColor])"""
KEY_AND_TREE = """outcome => [".legend", ".endings"].map(
  place => getComputedStyle(all(`${place} [data-outcome=${outcome}] svg`)[0]).color)"""


def set_colors(tab, scheme, forced):
    tab.set_media(forced_colors=forced, prefers_color_scheme=scheme, prefers_reduced_motion="reduce")


def check_screen(tab, scheme):
    """All of its words can be read, whatever is chosen stands out, and each mark keeps its color."""
    check_words(tab, ".app")
    check_chosen(tab, CHOSEN, "body")

    set_colors(tab, scheme, "none")
    tab.call(FIND_MARKS)
    usual = tab.call(MARK_COLORS)
    set_colors(tab, scheme, "active")
    assert usual
    for before, after in zip(usual, tab.call(MARK_COLORS)):
        assert before == after, f"{before} became {after[1]}"


def check_screens(tab, scheme):
    """Starts at the comparison."""
    check_screen(tab, scheme)

    # The label that's selected is a lure, an answer, a supposed place, and one that nobody opened.
    task = "/#task=Feed+two+more&also=Feed+two+more%7CMeals+%E2%80%BA+This+week+%E2%80%BA+Add+extras"
    tab.visit(task)
    tab.wait_for(".node.supposed")
    check_screen(tab, scheme)
    for kind in ["lure", "answer", "supposed", "unvisited"]:
        tab.click(f".node.{kind} button")
        tab.wait_for(f".node.{kind} [aria-pressed=true]")
        check_screen(tab, scheme)

    tab.visit("/#users=Sprig+regular")
    tab.wait_for(".lures")
    for outcome in ["direct", "wrong", "abandoned"]:
        key, tree = tab.call(KEY_AND_TREE, outcome)
        assert key == tree, f"{outcome} is {key} in the key, and {tree} on the tree"

    for outcome in ["direct", "roundabout", "wrong", "abandoned"]:
        tab.click(f".outcome[data-outcome={outcome}]")
        tab.wait_for(f".outcome[data-outcome={outcome}][aria-pressed=true]")
        check_screen(tab, scheme)

    tab.click(".volunteer")
    tab.seek(1)
    tab.wait_for(".clicks [aria-current]")
    check_screen(tab, scheme)


for scheme in ["light", "dark"]:
    with open_tab() as tab:
        tab.resize(1280, 900)
        set_colors(tab, scheme, "active")
        check_sample(tab)
        check_screens(tab, scheme)
