const style_sheet: Str = embed "../style.css"

// Where a color lies on the color wheel, in degrees from -60 to 300, with pure red at 0.
fn wheel_angle(color: Int) -> Int {
  (red, green, blue) = (color >> 16, (color >> 8) & 255, color & 255)
  most = max(red, max(green, blue))
  spread = most - min(red, min(green, blue))
  if most == red { return 60 * (green - blue) / spread }
  if most == green { return 120 + 60 * (blue - red) / spread }
  240 + 60 * (red - green) / spread
}

test "each hue is painted in the color that its name says" {
  (name, from, to) = each(
    ("red", -20, 10),
    ("orange", 20, 35),
    ("gold", 42, 58),
    ("green", 100, 160),
    ("blue", 195, 240),
    ("violet", 260, 290),
  )

  hue = Hue.from_name(name) else panic("there's no such hue")
  expect from <= wheel_angle(color_of(hue)) <= to
}

test "the strips and labels have the same colors as the canvas" {
  hue = each(Hue.all)
  expect style_sheet.contains(".sight-{hue.name} \{ --sight: #{color_of(hue).hex(6)}; }")
}
