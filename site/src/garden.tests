test "the sun rises on the left, is highest at noon, and sets on the right" {
  spots = [0.0, 0.5, 1.0].map(hour => sun_at(hour).spot())
  expect spots == [Spot(60, 190), Spot(500, 50), Spot(940, 190)]
}

test "the wind swings a bough to each side" {
  bough = Bough { center: Spot(100, 50), radius: 30, sway: 20 }
  expect [0, 2750, 8250].map(beat => bough.clump_at(beat).center.x) == [100, 120, 80]
}
