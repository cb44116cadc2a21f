// Looks ahead through a day, to hint at good dives and to play a demonstration.
import ./day { Day, flaring_pace }
import ./flight { beats_per_dive }
import ./garden { Garden, Watcher }
import ./portrait { charm_to_win }
import ./scene { Scene }

// Whether a flash would show this watcher her favorite hue, and show no color to any rival.
pub fn is_opening(garden: Garden, scene: Scene, watcher: Watcher) -> Bool {
  :admirer(favorite) = watcher.role else return false
  scene.sight_from(watcher.perch) == :color(favorite)
    and not garden.watchers.any(
      other => other.role == :rival and scene.sight_from(other.perch) is :color(_)
    )
}

// For each dive, whether its openings add up to enough to win this watcher.
pub fn good_dives(garden: Garden, watcher: Watcher) -> List<Bool> {
  claim result.size == garden.dives
  claim every dive, is_good in result {
    is_good == (ticks_on_offer(garden, watcher, dive * 7680, (dive + 1) * 7680) >= 72)
  }

  List.filled_by(garden.dives, dive => is_good_dive(garden, watcher, dive))
}

// A tick of flaring shows the beat that it ends on.
spec fn ticks_on_offer(garden: Garden, watcher: Watcher, from: Int, to: Int) -> Int {
  range_list(from + 1, to + 1)
    .count(beat => 0 <= beat <= Int.max_value() and charms_her_unseen(garden, watcher, beat))
}

spec fn charms_her_unseen(garden: Garden, watcher: Watcher, beat: Int) -> Bool {
  scene = garden.scene_at(beat)
  is_liked = scene.sight_from(watcher.perch) is :color(hue) and watcher.role == :admirer(hue)
  is_liked and every other in garden.watchers {
    other.role != :rival or scene.sight_from(other.perch) is :black | :leaves
  }
}

// Any beat can be an opening, however short, so none is skipped.
fn is_good_dive(garden: Garden, watcher: Watcher, dive: Int) -> Bool {
  require dive >= 0
  claim result == (ticks_on_offer(garden, watcher, dive * 7680, (dive + 1) * 7680) >= 72)

  var charm = 0
  for beat in dive * beats_per_dive + 1..=(dive + 1) * beats_per_dive {
    invariant charm == ticks_on_offer(garden, watcher, dive * 7680, beat - 1) and charm < 72

    if is_opening(garden, garden.scene_at(beat), watcher) { charm += 1 }
    if charm == charm_to_win { return true }
  }

  false
}

// Whether a player with perfect timing would hold the button for the next tick.
pub fn should_flare(day: Day) -> Bool {
  scene = day.garden.scene_at(day.beat + flaring_pace)
  for i, watcher in day.garden.watchers {
    if day.portraits[i].is_waiting() and is_opening(day.garden, scene, watcher) { return true }
  }

  false
}

// A demonstration begins here, so that there's something to see at once.
pub fn before_first_flash(garden: Garden) -> Day {
  var day = Day(garden)
  while day.ending() is none and not (day.beat > beats_per_dive / 4 and should_flare(day)) {
    day.tick(false)
  }

  day
}
