const diamond = Flight { guides: [Spot(0, -300), Spot(300, 0), Spot(0, 300), Spot(-300, 0)] }

test "he passes two thirds of the way out to each corner of a diamond" {
  spots =
    [0, 1, 2, 3, 4].map(quarter => diamond.pose_at(quarter * beats_per_dive / 4).position.spot())
  expect spots == [Spot(0, -200), Spot(200, 0), Spot(0, 200), Spot(-200, 0), Spot(0, -200)]
}

test "he always moves as his velocity says, even from one dive to the next" {
  for beat in 0..=beats_per_dive {
    pose = diamond.pose_at(beat)
    moved = diamond.pose_at(beat + 1).position - pose.position
    expect (moved - pose.velocity / F64(beats_per_dive)).length() < 0.001
  }
}
