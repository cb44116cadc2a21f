// The sun is overhead, and he's climbing to the right at 45 degrees, so the fan points right.
fn climbing(clumps: List<Clump>) -> Scene {
  bird = Pose { position: Vector(500.0, 400.0), velocity: Vector(1.0, -1.0) }
  Scene { sun: Vector(500.0, 50.0), bird, clumps }
}

test "each perch gets its own color, or none" {
  perches = [Spot(800, 315), Spot(800, 380), Spot(800, 430), Spot(800, 480), Spot(200, 400)]
  seen = perches.map(perch => climbing([]).sight_from(perch))
  expect seen == [:color(:orange), :color(:gold), :color(:green), :color(:blue), :black]
}

test "leaves hide him from a perch behind them, and not from one in front" {
  scene = climbing([Clump { center: Spot(700, 420), radius: 20 }])
  expect scene.sight_from(Spot(800, 430)) == :leaves
  expect scene.sight_from(Spot(600, 410)) == :color(:green)
}
