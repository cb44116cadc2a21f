#!/usr/bin/env python3
"""Plays the built page in Chromium, for what a page test can't show: real frames, sound, and type."""
import functools, http.server, itertools, json, os, shutil, signal, subprocess, tempfile, threading, time

# This runs before the page does. Its frame loop is therefore the first, and sees what the frame
# before it left on the screen. Where the sun is painted tells the beat that the canvas shows.
FRAME_SPY = """
let sunX = 0;
const arc = CanvasRenderingContext2D.prototype.arc;
CanvasRenderingContext2D.prototype.arc = function (x, y, radius) {
  if (this.canvas.id == "garden" && radius == 26) sunX = x;
  return arc.apply(this, arguments);
};

window.beatsBehind = [];
(function watch() {
  const gauge = document.querySelector(".daylight progress");
  if (gauge) beatsBehind.push(Math.round(gauge.value - (sunX - 60) / 880 * gauge.max));
  requestAnimationFrame(watch);
})();
"""

# Keeps the wave and the length of each tone that's played.
EAR = """
window.tones = [];
const { start, stop } = OscillatorNode.prototype;
OscillatorNode.prototype.start = function (time) {
  tones.push(this.heard = { wave: this.type, seconds: -time });
  return start.apply(this, arguments);
};

OscillatorNode.prototype.stop = function (time) {
  this.heard.seconds += time;
  return stop.apply(this, arguments);
};
"""

# Frames come only when they're asked for, and each is a tenth of a second, or 24 ticks, by default.
STEPPER = """
let now = 0, waiting = [];
window.requestAnimationFrame = wake => waiting.push(wake);
window.playFrames = async (count, ms = 100) => {
  for (let frame = 0; frame < count; frame++) {
    now += ms;
    for (const wake of waiting.splice(0)) wake(now);
    await new Promise(done => setTimeout(done));
  }
};
"""

# Keeps the words and the hearts that are painted in the garden, in the screen's own pixels.
RULER = """
window.words = [];
window.hearts = [];
const painter = CanvasRenderingContext2D.prototype, { fill, fillText } = painter;
const onScreen = pen => new DOMMatrix()
  .scale(pen.canvas.getBoundingClientRect().width / pen.canvas.width).multiply(pen.getTransform());

painter.fillText = function (text, x, y) {
  if (this.canvas.id == "garden") {
    const screen = onScreen(this), ink = this.measureText(text);
    const from = screen.transformPoint({ x: x - ink.actualBoundingBoxLeft, y: y - ink.actualBoundingBoxAscent });
    const to = screen.transformPoint({ x: x + ink.actualBoundingBoxRight, y: y + ink.actualBoundingBoxDescent });
    const size = screen.a * this.font.match(/([0-9.]+)px/)[1];
    words.push({ text, size, left: from.x, top: from.y, right: to.x, bottom: to.y });
  }

  return fillText.apply(this, arguments);
};

// A heart's outline is 18.4 wide.
window.Path2D = class extends Path2D {
  constructor(outline) { super(outline).isHeart = outline.startsWith("M0 9C-16-1-8-14"); }
};

painter.fill = function (path) {
  if (path?.isHeart) hearts.push((screen => [screen.e, screen.f, 18.4 * screen.a])(onScreen(this)));
  return fill.apply(this, arguments);
};

// Whether every pixel around a word is a blend of its lightest and its darkest, with no third color.
window.isOnPlainGround = ({ left, top, right, bottom }) => {
  const canvas = document.getElementById("garden"), scale = canvas.width / canvas.clientWidth;
  const box = [left, top, right - left, bottom - top].map(length => Math.round(length * scale));
  const data = canvas.getContext("2d").getImageData(...box).data;
  const pixels = Array.from({ length: data.length / 4 }, (_, i) => data.slice(4 * i, 4 * i + 3));
  pixels.sort((a, b) => a[1] - b[1]);
  const dark = pixels[0], light = pixels.at(-1);
  return pixels.every(pixel => [0, 2].every(channel => {
    const blend = (pixel[1] - dark[1]) / (light[1] - dark[1]);
    return Math.abs(dark[channel] + blend * (light[channel] - dark[channel]) - pixel[channel]) <= 6;
  }));
};
"""

PHONES = [(360, 640), (375, 667), (667, 375), (844, 390)]


class Browser:
    """Speaks the DevTools protocol, which Chromium reads from file 3 and writes to file 4."""

    def __init__(self, profile, more_flags):
        program = os.environ.get("CHROME_PATH") or shutil.which("chromium")
        flags = ["--headless", "--remote-debugging-pipe", f"--user-data-dir={profile}", *more_flags]
        if os.environ.get("STET_NO_BROWSER_SANDBOX"):
            flags.append("--no-sandbox")
        self.process = subprocess.Popen(
            ["sh", "-c", 'exec "$@" 3<&0 4>&1 </dev/null >/dev/null 2>&1', "sh", program, *flags],
            stdin=subprocess.PIPE, stdout=subprocess.PIPE, bufsize=0)
        self.calls, self.unread, self.session = 0, b"", {}

    def call(self, method, **params):
        self.calls += 1
        request = {"id": self.calls, "method": method, "params": params, **self.session}
        self.process.stdin.write(json.dumps(request).encode() + b"\0")
        while True:
            while b"\0" not in self.unread:
                chunk = self.process.stdout.read(65536)
                assert chunk, "Chromium has quit"
                self.unread += chunk
            message, self.unread = self.unread.split(b"\0", 1)
            reply = json.loads(message)
            if reply.get("id") == self.calls:
                return reply["result"]

    def open(self, address, spies):
        """Each page is a first visit, in a tab of its own. The spies run before it does."""
        self.session = {}
        target = self.call("Target.createTarget", url="about:blank")["targetId"]
        self.session = self.call("Target.attachToTarget", targetId=target, flatten=True)
        self.call("Page.enable")
        self.call("Page.addScriptToEvaluateOnNewDocument", source="localStorage.clear();" + spies)
        self.call("Page.navigate", url=address)

    def value(self, script):
        reply = self.call("Runtime.evaluate", expression=script, returnByValue=True, awaitPromise=True)
        assert "exceptionDetails" not in reply, reply
        return reply["result"].get("value")

    def wait_for(self, script):
        while not self.value(script):
            time.sleep(0.02)

    def click(self, label):
        self.wait_for(f"""(button => (button?.click(), !!button))([...document.querySelectorAll("button")]
            .find(button => (button.ariaLabel ?? button.textContent) == "{label}"))""")

    def resize(self, width, height, pixel_ratio=1):
        self.call("Emulation.setDeviceMetricsOverride",
                  width=width, height=height, deviceScaleFactor=pixel_ratio, mobile=False)

    def start_day(self, garden):
        self.click(f"{garden}, 0 stars")
        self.value("playFrames(2)")
        self.click("Start")

    def play(self, rest, hold):
        """Rests and then flares, for exactly so many ticks."""
        self.value(f"playFrames({rest // 24})")
        self.call("Input.dispatchKeyEvent", type="keyDown", key=" ")
        self.value(f"playFrames({hold // 24})")
        self.call("Input.dispatchKeyEvent", type="keyUp", key=" ")

    def close(self):
        # Chromium quits when its pipe closes.
        self.process.stdin.close()
        try:
            self.process.wait(10)
        except subprocess.TimeoutExpired:
            self.process.kill()


def check_that_the_canvas_keeps_up(browser):
    for buttons in [["Start"], ["Pause", "Resume"], ["Pause", "Start over"]]:
        for label in buttons:
            browser.click(label)
            browser.value("beatsBehind.length = 0")
            browser.wait_for("beatsBehind.length >= 12")

        # The first frame or two may be from before the click.
        behind = browser.value("beatsBehind.slice(2)")
        assert set(behind) == {0}, f"after {buttons}, the canvas was behind by {behind} beats"


def count_tones_in_a_flash(browser):
    energy = 'document.querySelector(".energy progress").value'
    before = browser.value(f"tones = [], {energy}")
    browser.call("Input.dispatchKeyEvent", type="keyDown", key=" ")
    browser.wait_for(f"{energy} <= {before - 60}")
    browser.call("Input.dispatchKeyEvent", type="keyUp", key=" ")
    return browser.value("tones.length")


def check_that_a_flash_hums_unless_muted(browser):
    assert browser.value("tones.length") == 0, "there was sound before the player had flared"
    assert count_tones_in_a_flash(browser) > 0, "a flash was silent"
    browser.click("Mute")
    assert count_tones_in_a_flash(browser) == 0, "a muted flash made a sound"


def check_that_a_win_chimes_and_an_alarm_scolds(browser):
    for garden, flashes, news, expected in [
        ("First Light", [(0, 120)], "", (0, 0)),
        ("First Light", [(0, 120), (1776, 48)], "Poppy saw orange and is won, for 165 points.", (4, 0)),
        ("The Neighbor", [(840, 24)], "Rufus saw orange and raised the alarm, for -100 points.", (0, 4)),
    ]:
        browser.start_day(garden)
        browser.value("tones = []")
        for rest, hold in flashes:
            browser.play(rest, hold)

        # A chime is four pure notes that ring on, and a scolding is four rasps.
        ringing = browser.value('tones.filter(tone => tone.wave == "sine" && tone.seconds > 0.5).length')
        rasping = browser.value('tones.filter(tone => tone.wave == "sawtooth").length')
        assert browser.value('document.getElementById("news").textContent') == news
        assert (ringing, rasping) == expected, f"{news!r} came with {ringing} notes and {rasping} rasps"


def check_that_a_scroll_bar_goes_when_the_day_starts(browser):
    # The welcome may need one, which takes some of the width. A page test's window has none.
    for width, height in PHONES:
        browser.resize(width, height)
        browser.start_day("The Long Day")
        page = browser.value("(page => [page.clientWidth, page.scrollHeight])(document.documentElement)")
        assert page == [width, height], f"in a window of {width} by {height}, the page was {page}"


def measure_garden(browser):
    """Returns the names, those that were ever on plain ground, and the widths of the aiming hearts."""
    clear, frames = set(), []
    for _ in range(4):
        browser.value("playFrames(4).then(() => (words = [], hearts = [], playFrames(1)))")
        clear |= set(browser.value("words.filter(isOnPlainGround).map(word => word.text)"))
        frames.append({tuple(heart) for heart in browser.value("hearts")})

    # The hearts that never move are the admirers' badges.
    aiming = set.union(*frames) - set.intersection(*frames)
    return browser.value("words"), clear, [width for _, _, width in aiming]


def overlap(a, b):
    return a["left"] < b["right"] and b["left"] < a["right"] and a["top"] < b["bottom"] and b["top"] < a["bottom"]


def read_all(browser, selector, member="textContent"):
    return browser.value(f'[...document.querySelectorAll("{selector}")].map(element => element.{member})')


def check_names(browser, names, clear, where):
    assert [name["text"] for name in names] == read_all(browser, "h3"), where
    width = browser.value('document.getElementById("garden").clientWidth')
    for name in names:
        assert name["size"] >= 10, f"{where}, {name} is too small"
        assert name["text"] in clear, f"{where}, something shows through {name} or covers it"
        assert 0 <= name["left"] and name["right"] <= width, f"{where}, {name} is cut off"
        assert 0 <= name["top"] and name["bottom"] <= 0.66 * width, f"{where}, {name} is cut off"

    for a, b in itertools.combinations(names, 2):
        assert not overlap(a, b), f"{where}, {a} runs into {b}"


def check_that_every_garden_can_be_read(browser):
    gardens = read_all(browser, "nav button:not(.season)", "dataset.tip")
    assert len(gardens) == 6
    windows = [(*phone, 2) for phone in PHONES] + [(360, 640, 1), (568, 320, 1), (1280, 720, 1)]
    for window, garden in itertools.product(windows, gardens):
        browser.resize(*window)
        browser.start_day(garden)
        names, clear, hearts = measure_garden(browser)
        where = f"in {garden} at {window}"
        check_names(browser, names, clear, where)
        assert min(hearts) >= 10, f"{where}, an aiming heart is {min(hearts)} across"


def check_the_six_gardens(browser, address):
    browser.open(address, FRAME_SPY + EAR)
    check_that_the_canvas_keeps_up(browser)
    check_that_a_flash_hums_unless_muted(browser)
    browser.open(address, STEPPER + EAR + RULER)
    check_that_a_win_chimes_and_an_alarm_scolds(browser)
    check_that_a_scroll_bar_goes_when_the_day_starts(browser)
    check_that_every_garden_can_be_read(browser)


class QuietFiles(http.server.SimpleHTTPRequestHandler):
    def log_message(self, *_):
        pass


def give_up(*_):
    raise TimeoutError("the page never did what was awaited")


def run(check, flags=()):
    signal.signal(signal.SIGALRM, give_up)
    signal.alarm(300)
    files = functools.partial(QuietFiles, directory=os.environ["SITE"])
    server = http.server.ThreadingHTTPServer(("127.0.0.1", 0), files)
    threading.Thread(target=server.serve_forever, daemon=True).start()
    with tempfile.TemporaryDirectory(ignore_cleanup_errors=True) as profile:
        browser = Browser(profile, flags)
        try:
            check(browser, f"http://127.0.0.1:{server.server_port}/")
        finally:
            browser.close()


if __name__ == "__main__":
    run(check_the_six_gardens)
