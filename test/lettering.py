"""Measures the names and the hearts that are painted in a garden, and says what makes a name readable."""
import itertools

# Keeps the words and the hearts that are painted in the garden, in the screen's own pixels.
RULER = """
window.words = [];
window.hearts = [];
const painter = CanvasRenderingContext2D.prototype, { fill, fillText } = painter;
const onScreen = pen => new DOMMatrix()
  .scale(pen.canvas.getBoundingClientRect().width / pen.canvas.width).multiply(pen.getTransform());

painter.fillText = function (text, x, y) {
  if (this.canvas.id == "garden") {
    const screen = onScreen(this), ink = this.measureText(text);
    const from = screen.transformPoint({ x: x - ink.actualBoundingBoxLeft, y: y - ink.actualBoundingBoxAscent });
    const to = screen.transformPoint({ x: x + ink.actualBoundingBoxRight, y: y + ink.actualBoundingBoxDescent });
    const size = screen.a * this.font.match(/([0-9.]+)px/)[1];
    words.push({ text, size, left: from.x, top: from.y, right: to.x, bottom: to.y });
  }

  return fillText.apply(this, arguments);
};

// A heart's outline is 18.4 wide.
window.Path2D = class extends Path2D {
  constructor(outline) { super(outline).isHeart = outline.startsWith("M0 9C-16-1-8-14"); }
};

painter.fill = function (path) {
  if (path?.isHeart) hearts.push((screen => [screen.e, screen.f, 18.4 * screen.a])(onScreen(this)));
  return fill.apply(this, arguments);
};

// Whether every pixel around a word is a blend of its lightest and its darkest, with no third color.
window.isOnPlainGround = ({ left, top, right, bottom }) => {
  const canvas = document.getElementById("garden"), scale = canvas.width / canvas.clientWidth;
  const box = [left, top, right - left, bottom - top].map(length => Math.round(length * scale));
  const data = canvas.getContext("2d").getImageData(...box).data;
  const pixels = Array.from({ length: data.length / 4 }, (_, i) => data.slice(4 * i, 4 * i + 3));
  pixels.sort((a, b) => a[1] - b[1]);
  const dark = pixels[0], light = pixels.at(-1);
  return pixels.every(pixel => [0, 2].every(channel => {
    const blend = (pixel[1] - dark[1]) / (light[1] - dark[1]);
    return Math.abs(dark[channel] + blend * (light[channel] - dark[channel]) - pixel[channel]) <= 6;
  }));
};
"""


def measure_garden(browser):
    """Returns the names, those that were ever on plain ground, and the widths of the aiming hearts."""
    clear, frames = set(), []
    for _ in range(4):
        browser.value("playFrames(4).then(() => (words = [], hearts = [], playFrames(1)))")
        clear |= set(browser.value("words.filter(isOnPlainGround).map(word => word.text)"))
        frames.append({tuple(heart) for heart in browser.value("hearts")})

    # The hearts that never move are the admirers' badges.
    aiming = set.union(*frames) - set.intersection(*frames)
    return browser.value("words"), clear, [width for _, _, width in aiming]


def overlap(a, b):
    return a["left"] < b["right"] and b["left"] < a["right"] and a["top"] < b["bottom"] and b["top"] < a["bottom"]


def assert_readable(browser, names, clear, where):
    assert [name["text"] for name in names] == browser.read_all("h3"), where
    width = browser.value('document.getElementById("garden").clientWidth')
    for name in names:
        assert name["size"] >= 10, f"{where}, {name} is too small"
        assert name["text"] in clear, f"{where}, something shows through {name} or covers it"
        assert 0 <= name["left"] and name["right"] <= width, f"{where}, {name} is cut off"
        assert 0 <= name["top"] and name["bottom"] <= 0.66 * width, f"{where}, {name} is cut off"

    for a, b in itertools.combinations(names, 2):
        assert not overlap(a, b), f"{where}, {a} runs into {b}"
