import ./gardener { garden_for }
import ./gardens { gardens }
import ./optics { Hue }
import ./plane { Spot }

// Plays a day in which he courts one admirer on one dive, with perfect timing and no alarms.
fn can_win_unseen(garden: Garden, index: Int, dive: Int) -> Bool {
  admirer = garden.watchers[index]
  rivals = garden.watchers.filter(watcher => watcher.role == :rival)
  var day = Day(garden)
  while day.dive() < dive { day.tick(false) }
  while day.dive() == dive and day.ending() is none {
    // A tick of cruising is four beats, so he flares early wherever one would pass over her color.
    is_near = [1, 2, 3, 4].any(
      ahead => garden.scene_at(day.beat + ahead).sight_from(admirer.perch) is :color(hue)
        and admirer.role == :admirer(hue)
    )

    next = garden.scene_at(day.beat + 1)
    day.tick(is_near and rivals.all(rival => next.sight_from(rival.perch) is :black | :leaves))
  }

  expect day.alarm_count() == 0
  day.portraits[index].is_won()
}

test "a dive is marked good just when she can be won on it alone, with no alarm" {
  set_time_limit(2m)
  garden = gardens[each(0..gardens.size)]
  for index, watcher in garden.watchers {
    expect good_dives(garden, watcher)
      == List.filled_by(garden.dives, dive => can_win_unseen(garden, index, dive))
  }
}

// A made-up garden can put her where a dive gives her color for just enough ticks, or just too few.
test "the dots are right wherever she perches, even when it's a close call" {
  set_time_limit(2m)
  perch = Spot(100, each(240, 280, 320, 390, 520))
  admirer = Watcher { name: "", role: :admirer(each(Hue.all)), perch }
  garden = Garden { ..gardens[0], dives: 4, watchers: [admirer] }
  expect good_dives(garden, admirer) == List.filled_by(4, dive => can_win_unseen(garden, 0, dive))
}

// Her dive 3 has 72 ticks, and the last of them ends just as dive 4 begins.
test "a dive's very last tick counts toward it" {
  garden = garden_for(106, 1)
  coral = garden.watchers.first_where(it => it.name == "Coral") else panic("she's there")
  expect good_dives(garden, coral)[2]
  expect is_opening(garden, garden.scene_at(3 * 7680), coral)
}
