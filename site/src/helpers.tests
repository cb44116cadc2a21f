import test_tabs { BrowserTab, TestColor, css }

// Reads the canvas at a point that's given in the garden's own coordinates.
pub fn color_in_garden(tab: BrowserTab, x: Int, y: Int) -> TestColor {
  scale = tab.bounding_box(css("#garden")).width / 1000.0
  tab.color_at(css("#garden"), F64(x) * scale, F64(y) * scale)
}
