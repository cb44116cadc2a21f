#!/usr/bin/env python3
"""Plays the built page in Chromium, for what a page test can't show: real frames, sound, and type."""
import itertools
from driver import PHONES, STEPPER, run
from lettering import RULER, assert_readable, measure_garden

# This runs before the page does. Its frame loop is therefore the first, and sees what the frame
# before it left on the screen. Where the sun is painted tells the beat that the canvas shows.
FRAME_SPY = """
let sunX = 0;
const arc = CanvasRenderingContext2D.prototype.arc;
CanvasRenderingContext2D.prototype.arc = function (x, y, radius) {
  if (this.canvas.id == "garden" && radius == 26) sunX = x;
  return arc.apply(this, arguments);
};

window.beatsBehind = [];
(function watch() {
  const gauge = document.querySelector(".daylight progress");
  if (gauge) beatsBehind.push(Math.round(gauge.value - (sunX - 60) / 880 * gauge.max));
  requestAnimationFrame(watch);
})();
"""

# Keeps the wave and the length of each tone that's played.
EAR = """
window.tones = [];
const { start, stop } = OscillatorNode.prototype;
OscillatorNode.prototype.start = function (time) {
  tones.push(this.heard = { wave: this.type, seconds: -time });
  return start.apply(this, arguments);
};

OscillatorNode.prototype.stop = function (time) {
  this.heard.seconds += time;
  return stop.apply(this, arguments);
};
"""


def check_that_the_canvas_keeps_up(browser):
    for buttons in [["Start"], ["Pause", "Resume"], ["Pause", "Start over"]]:
        for label in buttons:
            browser.click(label)
            browser.value("beatsBehind.length = 0")
            browser.wait_for("beatsBehind.length >= 12")

        # The first frame or two may be from before the click.
        behind = browser.value("beatsBehind.slice(2)")
        assert set(behind) == {0}, f"after {buttons}, the canvas was behind by {behind} beats"


def count_tones_in_a_flash(browser):
    energy = 'document.querySelector(".energy progress").value'
    before = browser.value(f"tones = [], {energy}")
    with browser.flaring():
        browser.wait_for(f"{energy} <= {before - 60}")

    return browser.value("tones.length")


def check_that_a_flash_hums_unless_muted(browser):
    assert browser.value("tones.length") == 0, "there was sound before the player had flared"
    assert count_tones_in_a_flash(browser) > 0, "a flash was silent"
    browser.click("Mute")
    assert count_tones_in_a_flash(browser) == 0, "a muted flash made a sound"


# Each has a garden, the ticks to rest and to flare, what's announced, the points that burst, and how
# many chimes and scoldings are heard.
NEWS = [
    ("First Light", [0, 120], [], [], 0, 0),
    ("First Light", [0, 120, 1776, 48], ["Poppy saw orange and is won, for 165 points."], ["+165"], 1, 0),
    ("The Neighbor", [840, 24], ["Rufus saw orange and raised the alarm, for -100 points."], ["-100"], 0, 1),

    # These two have a pair on their very last tick.
    ("First Light", [5462, 72],
     ["Poppy saw orange and is won, for 200 points.", "Fern saw green and is won, for 200 points."],
     ["+200", "+200"], 2, 0),
    ("Figure of Eight", [11379, 71, 15, 1],
     ["Jade saw green and is won, for 200 points.", "Burr saw violet and raised the alarm, for -100 points."],
     ["+200", "-100"], 1, 1),
]


def check_that_each_win_and_alarm_is_seen_and_heard(browser):
    for garden, runs, news, bursts, chimes, scoldings in NEWS:
        browser.start_day(garden)
        browser.value("tones = []")
        browser.play(runs)
        assert browser.read_all("#news p") == news
        painted = browser.value("words = [], playFrames(1, 0).then(() => words.map(word => word.text))")
        assert [text for text in painted if text[0] in "+-"] == bursts, f"{news} came with {painted}"

        # A chime is four pure notes that ring on, and a scolding is four rasps.
        ringing = browser.value('tones.filter(tone => tone.wave == "sine" && tone.seconds > 0.5).length')
        rasping = browser.value('tones.filter(tone => tone.wave == "sawtooth").length')
        assert (ringing, rasping) == (4 * chimes, 4 * scoldings), f"{news} had {ringing} notes, {rasping} rasps"


def check_that_a_scroll_bar_goes_when_the_day_starts(browser):
    # The welcome may need one, which takes some of the width. A page test's window has none.
    for width, height in PHONES:
        browser.resize(width, height)
        browser.start_day("The Long Day")
        page = browser.page_size()
        assert page == [width, height], f"in a window of {width} by {height}, the page was {page}"


def check_that_every_garden_can_be_read(browser):
    gardens = browser.read_all("nav button:not(.season)", "dataset.tip")
    assert len(gardens) == 6
    windows = [(*phone, 2) for phone in PHONES] + [(360, 640, 1), (568, 320, 1), (1280, 720, 1)]
    for window, garden in itertools.product(windows, gardens):
        browser.resize(*window)
        browser.start_day(garden)
        names, clear, hearts = measure_garden(browser)
        where = f"in {garden} at {window}"
        assert_readable(browser, names, clear, where)
        assert min(hearts) >= 10, f"{where}, an aiming heart is {min(hearts)} across"


def check_the_six_gardens(browser, address):
    browser.open(address, FRAME_SPY + EAR)
    check_that_the_canvas_keeps_up(browser)
    check_that_a_flash_hums_unless_muted(browser)
    browser.open(address, STEPPER + EAR + RULER)
    check_that_each_win_and_alarm_is_seen_and_heard(browser)
    check_that_a_scroll_bar_goes_when_the_day_starts(browser)
    check_that_every_garden_can_be_read(browser)


run(check_the_six_gardens)
