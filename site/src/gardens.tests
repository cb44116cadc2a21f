import ./coach
import ./day { Day }

test "perfect timing earns three stars in every garden" {
  var day = Day(gardens[each(0..gardens.size)])
  while day.ending() is none { day.tick(coach.should_flare(day)) }
  expect day.stars() == 3
}

test "no garden is won by holding the button all day, or by never pressing it" {
  var day = Day(gardens[each(0..gardens.size)])
  is_held = each(true, false)
  while day.ending() is none { day.tick(is_held) }
  expect day.stars() == 0
}

test "every admirer has a second chance, and no rival has a good dive" {
  garden = gardens[each(0..gardens.size)]
  for watcher in garden.watchers {
    chances = coach.good_dives(garden, watcher).count(is_good => is_good)
    if watcher.role == :rival { expect chances == 0 } else { expect chances >= 2 }
  }
}

test "the moving sun brings Poppy's hue in the morning, and Goldie's in the evening" {
  expect coach.good_dives(first_light, first_light.watchers[0]) == [true, true, true, false, false]
  expect coach.good_dives(first_light, first_light.watchers[2]) == [false, false, false, true, true]
}

test "the six gardens have the dots that they've always had" {
  dots = gardens.map(garden => {
    admirers = garden.watchers.filter(watcher => watcher.role != :rival)
    admirers.map(it => coach.good_dives(garden, it).map(dot_for).join("")).join(" ")
  })

  expect dots == [
    "ooo.. .oo.. ...oo",
    "oo.... .ooo.o ..ooo.",
    "..ooo. .oooo. ..oooo",
    "oo.... ooo... ooo..o ...ooo",
    "oo.... ....oo .ooo.. .ooooo",
    "oo...oo oooo... ...oooo",
  ]
}

fn dot_for(is_lit: Bool) -> Text {
  if is_lit { "o" } else { "." }
}

test "an alarm loses the second star, and its cost can lose the third" {
  // Three perfect wins and an alarm make 500 of the 510 needed, and four make 700 of 680.
  (garden, goals) = each((neighbor, [true, false, false]), (west_wind, [true, false, true]))
  last_rival = garden.watchers[garden.watchers.size - 1]
  var day = Day(garden)
  while day.ending() is none {
    is_exposed = garden.scene_at(day.beat + 1).sight_from(last_rival.perch) is :color(_)
    day.tick(coach.should_flare(day) or (is_exposed and day.alarm_count() == 0))
  }

  expect day.alarm_count() == 1 and day.goals() == goals
}
