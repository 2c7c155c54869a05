#!/usr/bin/env python3
"""Nothing covers one person's dot in any frame of their replay, as it plays in real time.

The page tests measure where the dot is, but can't ask what's painted over it.
"""
from chromium import open_tab

# A dot lets clicks through, so it has to take them for the browser to say what's on top. An observer
# of sizes is called after the page's own work on a frame, and just before that's painted.
WATCH = """() => {
  const dot = document.querySelector(".dots circle")
  dot.style.pointerEvents = "all"
  window.covers = []
  const look = () => {
    const { x, y, width, height } = dot.getBoundingClientRect()
    const top = document.elementFromPoint(x + width / 2, y + height / 2)
    covers.push(top == dot ? null : top?.outerHTML.slice(0, 60) ?? "the edge of the window")
  }
  const observer = new ResizeObserver(() => { observer.disconnect(); look() })
  const frame = () => { observer.observe(document.body); requestAnimationFrame(frame) }
  requestAnimationFrame(frame)
}"""

for width, height in [(390, 800), (800, 390), (1280, 720)]:
    with open_tab() as tab:
        tab.resize(width, height)
        tab.visit("/")
        tab.click(".volunteer")
        tab.wait_for(".dots circle")
        tab.call(WATCH)
        tab.wait_for("[aria-label='Play again']", seconds=120)
        frames = tab.call("() => covers")
        covered = [cover for cover in frames if cover]
        assert len(frames) > 100
        assert not covered, f"at {width} by {height}, {len(covered)} of {len(frames)} frames had {covered[0]}"
