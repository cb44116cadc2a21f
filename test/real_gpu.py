#!/usr/bin/env python3
"""Restarts Chromium's GPU process under the built page, and compares the pictures before and after."""
import time
from driver import HURRY, STEPPER, run

# SwiftShader stands in for a GPU. Chromium would otherwise give up on it after three restarts.
FLAGS = [
    "--enable-gpu", "--use-angle=swiftshader", "--enable-unsafe-swiftshader", "--ignore-gpu-blocklist",
    "--enable-gpu-rasterization", "--disable-gpu-process-crash-limit",
]

# Keeps every pen that the page takes, even for a canvas that's never shown.
PEN_SPY = """
window.pens = [];
window.losses = 0;
const getContext = HTMLCanvasElement.prototype.getContext;
HTMLCanvasElement.prototype.getContext = function () {
  this.addEventListener("contextlost", () => losses++);
  pens.push(getContext.apply(this, arguments));
  return pens.at(-1);
};
"""

# Finds the most that two pictures differ by, in any pixel's red, green or blue.
COMPARER = """
const pixelsOf = async png => {
  const image = await createImageBitmap(new Blob([Uint8Array.fromBase64(png)]));
  const pen = new OffscreenCanvas(image.width, image.height).getContext("2d", { willReadFrequently: true });
  pen.drawImage(image, 0, 0);
  return pen.getImageData(0, 0, image.width, image.height).data;
};

window.difference = async (...pngs) => {
  const [a, b] = await Promise.all(pngs.map(pixelsOf));
  return a.reduce((most, level, i) => Math.max(most, Math.abs(level - b[i])), 0);
};
"""


def visit(browser, address):
    browser.open(address, STEPPER + HURRY + PEN_SPY + COMPARER)
    browser.resize(900, 600)
    browser.wait_for("window.pens?.length")
    look(browser)


def restart_gpu(browser):
    browser.value("losses = 0")
    session, browser.session = browser.session, {}
    browser.call("Browser.crashGpuProcess")
    browser.session = session
    browser.wait_for("losses > 0")


def look(browser):
    """Returns a picture of the page, once it can be drawn and has come to rest. No tick is played."""
    browser.wait_for("pens.every(pen => !pen.isContextLost()) && document.getAnimations().length == 0")

    # Reading a canvas's own pixels would take it off the GPU.
    last, picture = None, ""
    while picture != last:
        browser.value("playFrames(1, 0)")
        time.sleep(0.1)
        last, picture = picture, browser.call("Page.captureScreenshot")["data"]

    return picture


def looks_like(browser, picture):
    # A new GPU process can smooth the edges of the dots and the stems differently, by up to 16 of 255.
    return browser.value(f'difference("{look(browser)}", "{picture}")') <= 32


def win_tansy_and_pause(browser):
    browser.choose_season("7")
    browser.click("Begin season")
    browser.value("playFrames(1)")
    browser.click("Start")
    browser.play([80, 72])
    browser.click("Pause")
    assert browser.read_all(".portrait canvas", "ariaLabel") == [
        "Fern: Saw black", "Lilac: Saw black", "Tansy: Saw gold", "Spike: Saw black"]
    assert browser.read_all(".points") == ["0", "0", "+200", "0"]


def lose_the_day(browser):
    browser.click("Resume")
    browser.play([0, 720])
    browser.wait_for('!!document.querySelector("tbody tr")')


def take_the_second_try(browser):
    browser.click("Try this day again")


def watch_a_demonstration(browser):
    browser.click("The Neighbor, 0 stars")
    browser.value("playFrames(8)")


STEPS = [watch_a_demonstration, win_tansy_and_pause, lose_the_day, take_the_second_try]


def check_every_picture(browser, address):
    """Whatever is on the page, it has to look just as it does in a visit with no restart."""
    visit(browser, address)
    expected = []
    for step in STEPS:
        step(browser)
        expected.append(look(browser))

    visit(browser, address)
    for step, picture in zip(STEPS, expected):
        step(browser)
        assert looks_like(browser, picture), f"an earlier restart spoiled {step.__name__}"
        restart_gpu(browser)
        assert looks_like(browser, picture), f"the page didn't come back after {step.__name__}"

    # Here the game goes on, and makes new pictures, while the browser still can't draw.
    visit(browser, address)
    for step, picture in zip(STEPS, expected):
        restart_gpu(browser)
        step(browser)
        assert looks_like(browser, picture), f"a restart during {step.__name__} spoiled it"


run(check_every_picture, FLAGS)
