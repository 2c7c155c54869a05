#!/usr/bin/env python3
"""Each mark on the built page has the color for what it means, in light and dark.

The page tests see that a step is marked as astray, but can't ask what color it's painted.
"""
import colorsys, functools, http.server, json, os, shutil, subprocess, tempfile, threading, time

# The color that every match of a selector has to have, in one of its properties.
TRAFFIC = [
    ("green", "stroke", "path.onward"),
    ("orange", "stroke", "path.astray"),
    ("green", "background-color", ".swatch.onward, .trail [data-mark=onward], .answer .pill"),
    ("orange", "background-color", ".swatch.astray, .trail [data-mark=astray]:not(.first)"),
    ("red", "background-color", ".trail .first, .lure .wrong-turns, .legend .wrong-turns"),
    ("green", "background-color", "#serves .meter span"),
    ("orange", "background-color", "#attracts .meter span"),
]
REPLAY = [
    ("green", "stroke", "circle[data-status=on-path]"),
    ("orange", "stroke", "circle[data-status=astray]"),
]
ONE_PERSON = [
    ("green", "background-color", ".clicks [data-mark=onward]::before"),
    ("orange", "background-color", ".clicks [data-mark=astray]::before"),
]
DEAD_ENDS = [
    ("red", "background-color", ".trail .struck.first"),
    ("orange", "background-color", ".trail .struck:not(.first)"),
]
OUTCOMES = {"direct": "green", "roundabout": "blue", "wrong": "red", "abandoned": "gray"}
for outcome, color in OUTCOMES.items():
    TRAFFIC.append((color, "background-color", f".split-bar [data-outcome={outcome}]"))
    TRAFFIC.append((color, "color", f".outcome[data-outcome={outcome}] .count"))
    REPLAY.append((color, "fill", f"circle[data-status={outcome}]"))

# A canvas turns any way of writing a color into red, green and blue.
COLORS_OF = """(selector, property) => {
  const [element, part] = selector.split(/(?=::)/)
  const pen = new OffscreenCanvas(1, 1).getContext("2d")
  return [...document.querySelectorAll(element)].map(match => {
    pen.clearRect(0, 0, 1, 1)
    pen.fillStyle = getComputedStyle(match, part).getPropertyValue(property)
    pen.fillRect(0, 0, 1, 1)
    return [...pen.getImageData(0, 0, 1, 1).data.slice(0, 3)]
  })
}"""
LINES_THROUGH = """selector => [...new Set(
  [...document.querySelectorAll(selector)].map(match => getComputedStyle(match).textDecorationLine)
)]"""


def name_of(rgb):
    hue, _, saturation = colorsys.rgb_to_hls(*(part / 255 for part in rgb))
    if saturation < 0.15:
        return "gray"
    bands = [(15, "red"), (45, "orange"), (120, "yellow"), (185, "green"), (250, "blue")]
    return next((name for end, name in bands if hue * 360 < end), "purple")


class Tab:
    """Chromium takes its commands on descriptor 3, and answers on 4."""

    def __init__(self, profile):
        chromium = os.environ.get("CHROME_PATH") or shutil.which("chromium") or "google-chrome"
        flags = ["--headless", "--no-sandbox", "--remote-debugging-pipe", f"--user-data-dir={profile}"]
        self.browser = subprocess.Popen(
            ["sh", "-c", 'exec "$@" 3<&0 4>&1 </dev/null >/dev/null 2>&1', "sh", chromium, *flags],
            stdin=subprocess.PIPE, stdout=subprocess.PIPE)
        self.unread, self.session = b"", {}
        target = self.ask("Target.createTarget", url="about:blank")["targetId"]
        self.session = self.ask("Target.attachToTarget", targetId=target, flatten=True)

    def ask(self, method, **params):
        command = {"id": 1, "method": method, "params": params, **self.session}
        self.browser.stdin.write(json.dumps(command).encode() + b"\0")
        self.browser.stdin.flush()
        while True:
            while b"\0" not in self.unread:
                more = self.browser.stdout.read1()
                assert more, "Chromium has stopped"
                self.unread += more
            message, self.unread = self.unread.split(b"\0", 1)
            if "id" in (answer := json.loads(message)):
                return answer.get("result", {})

    def call(self, function, *arguments):
        code = f"({function})(...{json.dumps(arguments)})"
        answer = self.ask("Runtime.evaluate", expression=code, returnByValue=True)
        return answer.get("result", {}).get("value")

    def wait_for(self, selector):
        deadline = time.monotonic() + 30
        while not self.call("it => !!document.querySelector(it)", selector.split("::")[0]):
            assert time.monotonic() < deadline, f"nothing matches {selector}"
            time.sleep(0.05)

    def click(self, selector):
        self.wait_for(selector)
        self.call("it => document.querySelector(it).click()", selector)

    def check(self, marks):
        for expected, css_property, selectors in marks:
            for selector in selectors.split(", "):
                self.wait_for(selector)
                found = {name_of(rgb) for rgb in self.call(COLORS_OF, selector, css_property)}
                assert found == {expected}, f"{selector} is {found}, and should be {expected}"


def check_page(tab, site, scheme):
    tab.ask("Emulation.setEmulatedMedia", features=[
        {"name": "prefers-color-scheme", "value": scheme},
        {"name": "prefers-reduced-motion", "value": "reduce"}])
    tab.ask("Page.navigate", url=f"{site}/#task=Flag+an+allergy&label=Account")
    tab.check(TRAFFIC)

    # After ten clicks, this task has a dot of every kind.
    tab.click(".toolbar button")
    tab.wait_for(".transport input")
    tab.call("""() => {
      const slider = document.querySelector(".transport input")
      slider.value = 10
      slider.dispatchEvent(new Event("input", { bubbles: true }))
    }""")
    tab.check(REPLAY)

    tab.click(".volunteer")
    tab.check(ONE_PERSON)

    # Some of this task's first wrong turns are dead ends too.
    tab.ask("Page.navigate", url=f"{site}/#task=Invite+a+friend")
    tab.check(DEAD_ENDS)
    assert tab.call(LINES_THROUGH, ".trail .struck") == ["line-through"]
    assert tab.call(LINES_THROUGH, ".trail [data-mark]:not(.struck)") == ["none"]


class QuietFiles(http.server.SimpleHTTPRequestHandler):
    def log_message(self, *_):
        pass


files = functools.partial(QuietFiles, directory=os.environ["SITE"])
server = http.server.ThreadingHTTPServer(("127.0.0.1", 0), files)
threading.Thread(target=server.serve_forever, daemon=True).start()
for scheme in ["light", "dark"]:
    with tempfile.TemporaryDirectory(ignore_cleanup_errors=True) as profile:
        tab = Tab(profile)
        try:
            check_page(tab, f"http://127.0.0.1:{server.server_port}", scheme)
        finally:
            tab.browser.terminate()
            tab.browser.wait()
