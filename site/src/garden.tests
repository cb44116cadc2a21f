test "the sun rises on the left, is highest at noon, and sets on the right" {
  spots = [0.0, 0.5, 1.0].map(hour => sun_at(hour).spot())
  expect spots == [Spot(60, 190), Spot(500, 50), Spot(940, 190)]
}

test "the wind swings a bough to each side" {
  bough = Bough { center: Spot(100, 50), radius: 30, sway: 20 }
  expect [0, 2750, 8250].map(beat => bough.clump_at(beat).center.x) == [100, 120, 80]
}

test "a scene has the sun, the bird and the leaves of the same instant" {
  garden = Garden {
    name: "Test",
    advice: "",
    dives: 2,
    flight: Flight { guides: [Spot(0, -300), Spot(300, 0), Spot(0, 300), Spot(-300, 0)] },
    watchers: [],
    boughs: [Bough { center: Spot(100, 50), radius: 30, sway: 20 }],
  }

  // This is a quarter of the day, half of a dive, and 126° into a sway.
  scene = garden.scene_at(3840)
  expect scene.sun.spot() == Spot(280, 91) and scene.bird.position.spot() == Spot(0, 200)
  expect scene.clumps == [Clump { center: Spot(116, 50), radius: 30 }]
}
