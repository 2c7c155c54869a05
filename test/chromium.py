"""Opens the built page in Chromium, for the scripts beside this file."""
import contextlib, functools, http.server, json, os, shutil, subprocess, tempfile, threading, time


class Tab:
    """Chromium takes its commands on descriptor 3, and answers on 4."""

    def __init__(self, profile, site):
        chromium = os.environ.get("CHROME_PATH") or shutil.which("chromium") or "google-chrome"
        flags = ["--headless", "--no-sandbox", "--remote-debugging-pipe", f"--user-data-dir={profile}"]
        self.browser = subprocess.Popen(
            ["sh", "-c", 'exec "$@" 3<&0 4>&1 </dev/null >/dev/null 2>&1', "sh", chromium, *flags],
            stdin=subprocess.PIPE, stdout=subprocess.PIPE)
        self.site, self.unread, self.session = site, b"", {}
        target = self.ask("Target.createTarget", url="about:blank")["targetId"]
        self.session = self.ask("Target.attachToTarget", targetId=target, flatten=True)

    def ask(self, method, **params):
        command = {"id": 1, "method": method, "params": params, **self.session}
        self.browser.stdin.write(json.dumps(command).encode() + b"\0")
        self.browser.stdin.flush()
        while True:
            while b"\0" not in self.unread:
                more = self.browser.stdout.read1()
                assert more, "Chromium has stopped"
                self.unread += more
            message, self.unread = self.unread.split(b"\0", 1)
            if "id" in (answer := json.loads(message)):
                return answer.get("result", {})

    def call(self, function, *arguments):
        code = f"({function})(...{json.dumps(arguments)})"
        answer = self.ask("Runtime.evaluate", expression=code, returnByValue=True)
        return answer.get("result", {}).get("value")

    def wait_for(self, selector, seconds=30):
        deadline = time.monotonic() + seconds
        while not self.call("it => !!document.querySelector(it)", selector.split("::")[0]):
            assert time.monotonic() < deadline, f"nothing matches {selector}"
            time.sleep(0.05)

    def click(self, selector):
        self.wait_for(selector)
        self.call("it => document.querySelector(it).click()", selector)

    def visit(self, address):
        self.ask("Page.navigate", url=self.site + address)

    def resize(self, width, height):
        self.ask("Emulation.setDeviceMetricsOverride", width=width, height=height, deviceScaleFactor=1, mobile=False)

    def set_media(self, **features):
        self.ask("Emulation.setEmulatedMedia", features=[
            {"name": name.replace("_", "-"), "value": value} for name, value in features.items()])

    def seek(self, clicks):
        self.wait_for(".transport input")
        self.call("""clicks => {
          const slider = document.querySelector(".transport input")
          slider.value = clicks
          slider.dispatchEvent(new Event("input", { bubbles: true }))
        }""", clicks)


class QuietFiles(http.server.SimpleHTTPRequestHandler):
    def log_message(self, *_):
        pass


@contextlib.contextmanager
def open_tab():
    files = functools.partial(QuietFiles, directory=os.environ["SITE"])
    server = http.server.ThreadingHTTPServer(("127.0.0.1", 0), files)
    threading.Thread(target=server.serve_forever, daemon=True).start()
    with tempfile.TemporaryDirectory(ignore_cleanup_errors=True) as profile:
        tab = Tab(profile, f"http://127.0.0.1:{server.server_port}")
        try:
            yield tab
        finally:
            tab.browser.terminate()
            tab.browser.wait()
