fn Portrait.watch(edit self, sight: Sight, ticks: Int) {
  for _ in 0..ticks { @see(sight) }
}

test "her favorite hue wins an admirer, even over two flashes" {
  var portrait = Portrait(:admirer(:gold))
  portrait.watch(:color(:gold), 71)
  expect portrait.points() == 0 and portrait.is_waiting()
  portrait.blink()
  expect portrait.seen is none and portrait.glimpses.is_empty()
  portrait.see(:color(:gold))
  expect portrait.points() == 200 and portrait.is_won()
}

test "other hues cost her bonus and no more, and black costs nothing" {
  (ticks, points) = each((1, 200), (2, 199), (61, 170), (200, 100), (900, 100))
  var portrait = Portrait(:admirer(:gold))
  portrait.watch(:black, 50)
  portrait.watch(:leaves, 50)
  portrait.watch(:color(:green), ticks)
  portrait.watch(:color(:gold), 72)
  expect portrait.points() == points
}

test "once she's won, her portrait keeps the flash that won her" {
  var portrait = Portrait(:admirer(:red))
  portrait.watch(:black, 5)
  portrait.watch(:color(:red), 500)
  portrait.blink()
  portrait.watch(:color(:blue), 100)
  expect portrait.points() == 200 and portrait.seen == Sight.color(:red)
  expect portrait.glimpses.map(glimpse => (glimpse.sight, glimpse.ticks))
    == [(:black, 5), (:color(:red), 72)]
}

test "a rival is alerted once by each flash in which he sees color" {
  var portrait = Portrait(:rival)
  portrait.watch(:black, 100)
  portrait.watch(:leaves, 100)
  expect portrait.points() == 0 and portrait.seen == Sight.leaves
  for sight in [Sight.color(:red), :black, :color(:gold), :black] { portrait.watch(sight, 100) }
  expect portrait.points() == -100 and portrait.seen == Sight.color(:gold)
  portrait.blink()
  portrait.see(:color(:blue))
  expect portrait.points() == -200 and portrait.alarms == [:red, :blue]
}

test "a wrong hue leaves a mark on its first tick, before it has cost a point" {
  var portrait = Portrait(:admirer(:gold))
  for sight in [Sight.black, :leaves, :color(:gold)] { portrait.watch(sight, 9) }
  expect portrait.marks.is_empty()
  portrait.see(:color(:violet))
  expect portrait.marks == [:violet] and portrait.worth() == 200

  // A new hue still leaves one when there's no bonus left to lose.
  portrait.watch(:color(:violet), 300)
  portrait.see(:color(:red))
  expect portrait.marks == [:violet, :red] and portrait.worth() == 100
}
