import ./gardens { gardens }

// The sun is overhead, and he's climbing to the right at 45 degrees, so the fan points right.
fn climbing(clumps: List<Clump>) -> Scene {
  bird = Pose { position: Vector(500.0, 400.0), velocity: Vector(1.0, -1.0) }
  Scene { sun: Vector(500.0, 50.0), bird, clumps }
}

test "each perch gets its own color, or none" {
  perches = [Spot(800, 315), Spot(800, 380), Spot(800, 430), Spot(800, 480), Spot(200, 400)]
  seen = perches.map(perch => climbing([]).sight_from(perch))
  expect seen == [:color(:orange), :color(:gold), :color(:green), :color(:blue), :black]
}

test "leaves hide him from a perch behind them, and not from one in front" {
  scene = climbing([Clump { center: Spot(700, 420), radius: 20 }])
  expect scene.sight_from(Spot(800, 430)) == :leaves
  expect scene.sight_from(Spot(600, 410)) == :color(:green)
}

fn dot(a: Vector, b: Vector) -> F64 { a.x * b.x + a.y * b.y }

fn degrees_between(a: Vector, b: Vector) -> F64 {
  (dot(a, b) / (dot(a, a) * dot(b, b)).sqrt()).clamp(-1.0, 1.0).acos().to_degrees()
}

// A model of the mirror that uses vectors, and none of the game's bearings. It moves the edges of
// the fan out by `widening` degrees, and the edges between hues by `shift`.
fn mirrored_hue(scene: Scene, perch: Spot, widening: F64, shift: F64) -> Hue? {
  to_sun = scene.sun - scene.bird.position
  to_eye = Vector(F64(perch.x), F64(perch.y)) - scene.bird.position
  facing = scene.bird.velocity
  reflected = facing * (2.0 * dot(to_sun, facing) / dot(facing, facing)) - to_sun
  (arriving, leaving) = (degrees_between(to_sun, facing), degrees_between(to_eye, facing))
  if max(arriving, leaving) >= 90.0 + widening { return none }
  if degrees_between(reflected, to_eye) >= 18.0 + widening { return none }
  slant = leaving - arriving / 3.0
  Hue.all[[7.0, 18.0, 29.0, 40.0, 51.0].count(edge => slant >= edge + shift)]
}

// The game rounds its bearings, which can move each edge by up to a quarter of a degree.
const roundings = [(-0.25, -0.25), (-0.25, 0.25), (0.25, -0.25), (0.25, 0.25)]

test "all day in every garden, each perch gets the hue that a plain mirror would send it" {
  var hues_seen = Set<Hue>()
  for garden in gardens {
    for beat in 0..garden.sunset() by 16 {
      scene = Scene { ..garden.scene_at(beat), clumps: [] }
      for watcher in garden.watchers {
        expected =
          roundings.map(((widening, shift)) => mirrored_hue(scene, watcher.perch, widening, shift))
        seen = if scene.sight_from(watcher.perch) is :color(hue) { some(hue) } else { none }
        expect expected.has(seen)
        if seen is some(hue) { hues_seen.add(hue) }
      }
    }
  }

  expect hues_seen.size == Hue.all.size
}
