"""Serves the built page, and drives it in Chromium. The scripts share this, and it has no checks."""
import contextlib, functools, http.server, json, os, shutil, signal, subprocess, tempfile, threading, time

# Frames come only when they're asked for, and each is a tenth of a second, or 24 ticks, by default.
STEPPER = """
let now = 0, waiting = [];
window.requestAnimationFrame = wake => waiting.push(wake);
window.playFrames = async (count, ms = 100) => {
  for (let frame = 0; frame < count; frame++) {
    now += ms;
    for (const wake of waiting.splice(0)) wake(now);
    await new Promise(done => setTimeout(done));
  }
};

// The last frame is a short one, with a hair to spare for rounding.
window.playTicks = async ticks => {
  await playFrames(Math.floor(ticks / 24));
  await playFrames(1, ticks % 24 / 0.24 + 1e-4);
};
"""

# Timers run early, so that a day's results come at once.
HURRY = """
const later = window.setTimeout;
window.setTimeout = (wake, ms) => later(wake, Math.min(ms, 50));
"""

PHONES = [(360, 640), (375, 667), (667, 375), (844, 390)]


class Browser:
    """Speaks the DevTools protocol, which Chromium reads from file 3 and writes to file 4."""

    def __init__(self, profile, more_flags):
        program = os.environ.get("CHROME_PATH") or shutil.which("chromium")
        flags = ["--headless", "--remote-debugging-pipe", f"--user-data-dir={profile}", *more_flags]
        if os.environ.get("STET_NO_BROWSER_SANDBOX"):
            flags.append("--no-sandbox")
        self.process = subprocess.Popen(
            ["sh", "-c", 'exec "$@" 3<&0 4>&1 </dev/null >/dev/null 2>&1', "sh", program, *flags],
            stdin=subprocess.PIPE, stdout=subprocess.PIPE, bufsize=0)
        self.calls, self.unread, self.session = 0, b"", {}

    def call(self, method, **params):
        self.calls += 1
        request = {"id": self.calls, "method": method, "params": params, **self.session}
        self.process.stdin.write(json.dumps(request).encode() + b"\0")
        while True:
            while b"\0" not in self.unread:
                chunk = self.process.stdout.read(65536)
                assert chunk, "Chromium has quit"
                self.unread += chunk
            message, self.unread = self.unread.split(b"\0", 1)
            reply = json.loads(message)
            if reply.get("id") == self.calls:
                return reply["result"]

    def open(self, address, spies):
        """Each page is a first visit, in a tab of its own. The spies run before it does."""
        self.session = {}
        target = self.call("Target.createTarget", url="about:blank")["targetId"]
        self.session = self.call("Target.attachToTarget", targetId=target, flatten=True)
        self.call("Page.enable")
        self.call("Page.addScriptToEvaluateOnNewDocument", source="localStorage.clear();" + spies)
        self.call("Page.navigate", url=address)

    def value(self, script):
        reply = self.call("Runtime.evaluate", expression=script, returnByValue=True, awaitPromise=True)
        assert "exceptionDetails" not in reply, reply
        return reply["result"].get("value")

    def wait_for(self, script):
        while not self.value(script):
            time.sleep(0.02)

    def read_all(self, selector, member="textContent"):
        return self.value(f'[...document.querySelectorAll("{selector}")].map(element => element.{member})')

    def page_size(self):
        """This is just the window's size if there's nothing to scroll."""
        return self.value("(page => [page.clientWidth, page.scrollHeight])(document.documentElement)")

    def click(self, label):
        self.wait_for(f"""(button => (button?.click(), !!button))([...document.querySelectorAll("button")]
            .find(button => (button.ariaLabel ?? button.textContent) == "{label}"))""")

    def resize(self, width, height, pixel_ratio=1):
        self.call("Emulation.setDeviceMetricsOverride",
                  width=width, height=height, deviceScaleFactor=pixel_ratio, mobile=False)

    def start_day(self, garden):
        self.click(f"{garden}, 0 stars")
        self.value("playFrames(2)")
        self.click("Start")

    def choose_season(self, typed=None):
        """Opens the chooser and types in it. Returns the number that was offered."""
        self.click("Season")
        self.wait_for('document.activeElement.id == "season-number"')
        offered = self.value("document.activeElement.value")
        if typed:
            self.value("document.activeElement.select()")
            self.call("Input.insertText", text=typed)

        return offered

    @contextlib.contextmanager
    def flaring(self):
        self.call("Input.dispatchKeyEvent", type="keyDown", key=" ")
        yield
        self.call("Input.dispatchKeyEvent", type="keyUp", key=" ")

    def play(self, runs):
        """Rests and flares in turn, for exactly so many ticks each. The page needs STEPPER."""
        for i, ticks in enumerate(runs):
            with self.flaring() if i % 2 else contextlib.nullcontext():
                self.value(f"playTicks({ticks})")

    def close(self):
        # Chromium quits when its pipe closes.
        self.process.stdin.close()
        try:
            self.process.wait(10)
        except subprocess.TimeoutExpired:
            self.process.kill()


class QuietFiles(http.server.SimpleHTTPRequestHandler):
    def log_message(self, *_):
        pass


def give_up(*_):
    raise TimeoutError("the page never did what was awaited")


def run(check, flags=()):
    signal.signal(signal.SIGALRM, give_up)
    signal.alarm(300)
    files = functools.partial(QuietFiles, directory=os.environ["SITE"])
    server = http.server.ThreadingHTTPServer(("127.0.0.1", 0), files)
    threading.Thread(target=server.serve_forever, daemon=True).start()
    with tempfile.TemporaryDirectory(ignore_cleanup_errors=True) as profile:
        browser = Browser(profile, flags)
        try:
            check(browser, f"http://127.0.0.1:{server.server_port}/")
        finally:
            browser.close()
