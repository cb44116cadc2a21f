#!/usr/bin/env python3
"""Plays season 7 twice on the built page, for its dates, its speed, and its names on a phone."""
from driver import HURRY, PHONES, STEPPER, run
from lettering import RULER, assert_readable, measure_garden

# For each day, the ticks to rest and to flare, in turn.
CAREFUL = [
    [80, 72, 1826, 58, 1685, 14, 1607, 72],
    [464, 72, 509, 72, 2126, 72],
    [133, 72, 243, 57, 1556, 11, 528, 35, 1362, 4, 564, 37],
    [94, 72, 25, 72, 4449, 72],
    [52, 25, 36, 7, 1738, 1, 1, 46, 53, 65, 6, 66, 1680, 6],
    [436, 65, 135, 40, 593, 72, 312, 32, 1556, 72, 533, 7],
]

# This player wastes energy and raises an alarm every day.
CLUMSY = [
    [0, 100, 55, 72, 1154, 1, 671, 61, 1685, 11, 1607, 72],
    [0, 100, 439, 72, 509, 72, 376, 1, 1749, 72],
    [0, 100, 1, 1, 107, 72, 243, 56, 1556, 11, 528, 35, 1362, 5, 563, 37],
    [0, 56, 28, 1, 27, 26, 18, 72, 25, 90, 4444, 72],
    [0, 100, 27, 25, 36, 7, 1043, 1, 696, 47, 53, 65, 6, 65, 1680, 7],
    [0, 100, 411, 65, 135, 40, 242, 1, 351, 72, 312, 32, 1555, 72, 533, 7],
    [0, 100, 437, 72, 422, 1, 522, 72, 1726, 72, 1880, 72],
]


def visit(browser, address, date):
    browser.open(address, STEPPER + RULER + HURRY + f"Date.now = () => +new Date('{date}T12:00');")
    browser.resize(360, 640)
    browser.call("Performance.enable", timeDomain="threadTicks")


def busy_seconds(browser):
    # This is the page's own use of the processor, which a busy machine doesn't add to.
    return next(it["value"] for it in browser.call("Performance.getMetrics")["metrics"] if it["name"] == "ThreadTime")


def open_day(browser, button):
    """Returns each name in the garden that appears, and where it's painted."""
    before = busy_seconds(browser)
    browser.click(button)
    browser.value("playFrames(1).then(() => (words = [], playFrames(1)))")
    seconds = busy_seconds(browser) - before
    assert seconds < 1, f"a garden took {seconds} s to appear"
    names = browser.value("words")
    assert_readable(browser, names, browser.value("words.filter(isOnPlainGround).map(it => it.text)"), "at dawn")
    return names


def play_day(browser, runs):
    browser.click("Start")
    browser.play(runs)
    browser.wait_for('!!document.querySelector(".notice")')


def play_to_day_7(browser, days):
    gardens = [open_day(browser, "Begin season")]
    for runs in days[:6]:
        play_day(browser, runs)
        gardens.append(open_day(browser, "Next day"))

    return gardens


def check_that_day_7_can_be_read(browser):
    browser.click("Start")
    widths = []
    for phone in PHONES:
        browser.resize(*phone, 2)
        names, clear, hearts = measure_garden(browser)
        assert len(names) == 6
        assert_readable(browser, names, clear, f"on day 7 at {phone}")
        widths += hearts
        page = browser.page_size()
        assert page == list(phone), f"in a window of {phone}, the page was {page}"

    assert min(widths) >= 10, f"an aiming heart is {min(widths)} across"


def check_a_second_try(browser, at_dawn):
    browser.resize(360, 640)
    browser.play([4 * 1920])
    browser.wait_for('!!document.querySelector(".season-results")')
    assert open_day(browser, "Try this day again") == at_dawn, "the second try's garden is another"
    assert browser.read_all(".second-try") == ["Second try"]


def check_a_season(browser, address):
    visit(browser, address, "2027-01-08")
    assert browser.choose_season() == "20270108"

    # Garnet's heart is on her name at dawn.
    todays = open_day(browser, "Begin season")
    browser.choose_season("7")
    gardens = play_to_day_7(browser, CAREFUL)
    check_that_day_7_can_be_read(browser)
    check_a_second_try(browser, gardens[6])

    visit(browser, address, "2031-12-25")
    assert browser.choose_season("7") == "20311225"
    assert play_to_day_7(browser, CLUMSY) == gardens, "season 7's gardens changed"
    play_day(browser, CLUMSY[6])
    assert browser.read_all(".outcome") == ["Season 7: 7 days won, 3,872 points"]

    browser.choose_season("8")
    assert open_day(browser, "Begin season") not in [todays, *gardens]


run(check_a_season)
