// What the player sees on the canvas has to be what the rules go by.
import test_tabs { BrowserTab, TestColor, css, wait }
import ./angles { degree, to_radians }
import ./gardens { gardens }
import ./helpers {
  beat, blue, color_in_garden, color_in_portrait, flare, gold, green, is_leafy, open_page, orange,
  red, start, violet,
}
import ./optics { Hue }
import ./plane { Vector }
import ./scene { Scene }
import ./spectrum

with test_tabs

// Pauses West Wind, and returns the scene that should then be on the canvas.
fn freeze(tab: BrowserTab, instant: Int) -> Scene {
  tab.press("escape")
  wait(100ms)
  expect beat(tab) == instant
  garden = gardens.first_where(garden => garden.name == "West Wind") else panic("it's gone")
  garden.scene_at(instant)
}

fn color_at(tab: BrowserTab, point: Vector) -> TestColor {
  color_in_garden(tab, point.spot().x, point.spot().y)
}

// The fan's glints make it a little paler in places.
fn hue_of(color: TestColor) -> Hue? {
  index = try [red, orange, gold, green, blue, violet].find_where(
    pure => max((color.r - pure.r).abs(), max((color.g - pure.g).abs(), (color.b - pure.b).abs()))
      <= 50
  )
  Hue.all[index]
}

test "swaying leaves are drawn just where they block the view" {
  set_time_limit(2m)
  (time, instant, centers) = each((2900ms, 2784, [204, 794]), (8600ms, 8256, [136, 706]))
  tab = start(garden: "West Wind")
  wait(time)
  scene = freeze(tab, instant)
  expect scene.clumps.map(clump => clump.center.x) == centers
  for clump in scene.clumps {
    for angle in [0, 60, 120, 180, 300] {
      outward = Vector.polar(to_radians(angle * degree), F64(clump.radius))
      expect is_leafy(color_at(tab, clump.center.vector() + outward * 0.9))
      expect not is_leafy(color_at(tab, clump.center.vector() + outward * 1.2))
    }
  }
}

test "the fan is painted in the hue that a watcher there would see, and stops at leaves" {
  set_time_limit(2m)

  // A clump shades the orange and red of the first fan.
  (time, instant, hues) = each(
    (500ms, 576, "green gold"),
    (5600ms, 5472, "green blue violet"),
    (6400ms, 6240, "red orange gold green"),
  )

  tab = start(garden: "West Wind")
  wait(time)
  tab.key_down("space")
  wait(400ms)
  scene = freeze(tab, instant)
  var painted = List<Text>()
  for offset in -24..=24 {
    angle = scene.lighting().reflection() + offset * degree
    [before, point, after] = [-5, 0, 5].map(
      nudge => scene.bird.position + Vector.polar(to_radians(angle + nudge), 200.0)
    ) else continue

    // A pixel on an edge is a blend of both sides.
    sight = scene.sight_from(point.spot())
    if scene.sight_from(before.spot()) != sight or scene.sight_from(after.spot()) != sight {
      continue
    }

    expect hue_of(color_at(tab, point)) == if sight is :color(hue) { some(hue) } else { none }
    if sight is :color(hue) and not painted.has(hue.name) { painted.push(hue.name) }
  }

  expect painted.join(" ") == hues
}

test "he's drawn where he flies, facing the way that he's going" {
  set_time_limit(2m)
  emerald = TestColor { r: 35, g: 168, b: 119, a: 255 }
  tab = start(garden: "West Wind")
  wait(3600ms)
  bird = freeze(tab, 3456).bird
  forward = bird.velocity / bird.velocity.length()
  expect color_at(tab, bird.position - forward * 35.0) == emerald
  expect color_at(tab, bird.position + forward * 35.0) != emerald
}

test "his throat and the fan blaze only while he flares" {
  set_time_limit(2m)
  is_flaring = each(true, false)
  tab = start(garden: "West Wind")
  wait(6400ms)
  if is_flaring { tab.key_down("space") }
  wait(if is_flaring { 400ms } else { 100ms })
  scene = freeze(tab, 6240)

  // The nearer ring crosses his ruff, and the farther one the fan.
  for distance in [14.0, 180.0] {
    ring = List.filled_by(24, i => Vector.polar(to_radians(15 * i * degree), distance))
    expect ring.any(step => hue_of(color_at(tab, scene.bird.position + step)) is not none)
      == is_flaring
  }
}

test "an admirer's heart leaves the fan while leaves hide her" {
  // Sage is hidden from beat 605.
  (time, instant, has_heart) = each((600ms, 576, true), (700ms, 672, false))
  tab = start(garden: "West Wind")
  wait(time)
  scene = freeze(tab, instant)
  band = spectrum.bands(scene.lighting()).first_where(band => band.hue == :green)
    else panic("there's no green")
  distance = (Vector(130.0, 470.0) - scene.bird.position).length()
  heart = scene.bird.position + Vector.polar(to_radians((band.from + band.to) / 2), distance)
  expect (color_at(tab, heart) == green) == has_heart
}

test "the garden has a pixel for each of the screen's, up to 2,000 across" {
  set_time_limit(2m)
  (across, down, ratio) =
    each((1920, 1080, 1.0), (2560, 1400, 1.0), (1440, 800, 1.25), (390, 664, 3.0))
  tab = open_page(size: (1280, 800))
  tab.resize(across, down, pixel_ratio: ratio)
  wait(200ms)
  needed = min(2000.0, tab.bounding_box(css("#garden")).width * ratio)
  pixels = tab.attribute(css("#garden"), "width")?.to_float() else panic("it has no width")
  expect needed - 1.0 <= pixels <= needed + 50.0
}

test "the ghost tints the garden with the hues that a flash would throw" {
  set_time_limit(2m)
  scene = gardens[4].scene_at(6240)
  bands = spectrum.bands(scene.lighting())
  points = bands.map(
    band => scene.bird.position + Vector.polar(to_radians((band.from + band.to) / 2), 170.0)
  )

  // The fan is elsewhere a second earlier.
  tab = start(garden: "West Wind")
  wait(5500ms)
  plain = points.map(point => color_at(tab, point))
  wait(1s)
  _ = freeze(tab, 6240)
  expect bands.map(band => band.hue) == [:red, :orange, :gold, :green]
  for i, hue in [red, orange, gold, green] {
    tinted = color_at(tab, points[i])
    for (before, after, pure) in [
      (plain[i].r, tinted.r, hue.r),
      (plain[i].g, tinted.g, hue.g),
      (plain[i].b, tinted.b, hue.b),
    ] {
      expect (after - (7 * before + 3 * pure) / 10).abs() <= 5
    }
  }
}

fn is_ring_red(color: TestColor) -> Bool { color.r > 220 and color.g < 100 }

test "an alarmed rival glows and wears a badge, and the rings around him fade" {
  set_time_limit(2m)
  badge_red = TestColor { r: 217, g: 52, b: 47, a: 255 }
  eye = Vector(350.0, 540.0)
  (badge, halo) = (eye + Vector(-48.0, -22.0), eye + Vector(22.0, 20.0))
  across_rings = List.filled_by(50, i => eye + Vector(2.0 * F64(i) + 20.0, 0.0))
  tab = start(garden: "The Neighbor")
  wait(2s)
  expect color_at(tab, badge) != badge_red and color_at(tab, halo).r < 90
  wait(1500ms)
  flare(tab, 100ms)
  wait(400ms)
  expect across_rings.any(point => is_ring_red(color_at(tab, point)))
  wait(1s)
  expect not across_rings.any(point => is_ring_red(color_at(tab, point)))
  expect color_at(tab, badge) == badge_red and color_at(tab, halo).r > 90
}

test "hearts in her hue burst from an admirer who's won, and then fade" {
  set_time_limit(2m)
  tab = start()
  wait(7500ms)
  flare(tab, 400ms)
  wait(300ms)

  // Nothing else is orange below and to the right of Poppy.
  spots = List.filled_by(64, i => Vector(F64(140 + 6 * (i % 8)), F64(225 + 6 * (i / 8))))
  expect spots.any(point => hue_of(color_at(tab, point)) == :orange)
  wait(1s)
  expect not spots.any(point => hue_of(color_at(tab, point)) == :orange)
}

test "the sun crosses the sky" {
  sunlight = TestColor { r: 255, g: 253, b: 240, a: 255 }
  tab = start()
  wait(100ms)
  expect color_in_garden(tab, 50, 180) == sunlight
  wait(4s)
  expect color_in_garden(tab, 50, 180) != sunlight
  expect color_in_garden(tab, 148, 135) == sunlight
}

test "each admirer wears a heart in her favorite hue" {
  tab = start()
  wait(100ms)
  expect color_in_garden(tab, 72, 178) == orange
  expect color_in_garden(tab, 122, 388) == green
  expect color_in_garden(tab, 928, 508) == gold
}

test "an admirer's heart rides her band of the fan, as far out as she is" {
  set_time_limit(2m)
  tab = start()
  wait(8100ms)
  expect color_in_garden(tab, 129, 252) == orange
}

test "once she's won, her heart leaves the fan, her badge lights up and her portrait blushes" {
  set_time_limit(2m)
  blush = TestColor { r: 255, g: 143, b: 168, a: 255 }
  tab = start()
  wait(7500ms)
  flare(tab, 200ms)
  expect color_in_portrait(tab, "Poppy", -54, 22) != blush
  flare(tab, 200ms)
  expect color_in_portrait(tab, "Poppy", -54, 22) == blush

  // This is the instant of the test above.
  wait(500ms)
  expect beat(tab) == 7776
  expect color_in_garden(tab, 129, 252) != orange
  expect color_in_garden(tab, 72, 178) == TestColor { r: 255, g: 255, b: 255, a: 255 }
}

const style_sheet: Str = embed "../style.css"

test "the style sheet's short phones are among those that scroll to Pause" {
  expect style_sheet.contains("@media {upright_phone} and (height <= 39rem) \{")
}
