test "starting over is the same garden from dawn, even in the middle of its demonstration" {
  index = each(0..gardens.size)
  game = demonstration_of(index)
  expect game.day(1).beat > 0 and game.started_over() == :in_garden(index, Day(gardens[index]))
}

test "a season remembers the last garden, however often it's started over or replaced" {
  var game = demonstration_of(4).replaced_by_season(8).replaced_by_season(7)
  _ = game.tick(true)
  expect game.day(game.day_number()).energy == 719
  expect game.started_over() == :in_season(Season(7), 4)
}
