// What a made-up garden has to offer before anyone is asked to play it.
import ./coach
import ./day { Day, cruising_pace, ticks_per_second }
import ./garden { Garden, Watcher }

pub const half_second = ticks_per_second / 2

pub fn is_fair(garden: Garden) -> Bool {
  var has_early_dot = false
  for watcher in garden.watchers {
    if watcher.role == :rival {
      if not is_exposed(garden, watcher, 1) { return false }
    } else {
      if not has_opening(garden, watcher, half_second, 0, garden.sunset()) { return false }
      dots = coach.good_dives(garden, watcher)
      if dots.count(is_lit => is_lit) < 2 { return false }
      if dots[0] { has_early_dot = true }
    }
  }

  has_early_dot
}

// Plays the whole day with perfect timing, on a store of two seconds.
pub fn can_be_won_unseen(garden: Garden) -> Bool {
  var day = Day(garden, supply: :one_store, energy: 2 * ticks_per_second)
  while day.ending() is none { day.tick(coach.should_flare(day)) }
  day.ending() == :courted and day.alarm_count() == 0
}

// Whether a flash of so many ticks, between two beats, can show her only her hue and rivals no
// color.
pub fn has_opening(garden: Garden, admirer: Watcher, ticks: Int, from: Int, to: Int) -> Bool {
  has_flash(ticks, from, to, beat => coach.is_opening(garden, garden.scene_at(beat), admirer))
}

// Whether a flash of so many ticks can show a rival color throughout.
pub fn is_exposed(garden: Garden, rival: Watcher, ticks: Int) -> Bool {
  has_flash(
    ticks,
    0,
    garden.sunset(),
    beat => garden.scene_at(beat).sight_from(rival.perch) is :color(_),
  )
}

// Whether he can cruise to some beat, and then flare for so many ticks that are all good.
fn has_flash(ticks: Int, from: Int, to: Int, is_good: fn(Int) -> Bool) -> Bool {
  var start = from
  while start + ticks <= to {
    // Trying the last tick first lets most of the day be skipped.
    var beat = start + ticks
    while beat > start and is_good(beat) { beat -= 1 }
    if beat == start { return true }
    start += (beat - start).ceil_div(cruising_pace) * cruising_pace
  }

  false
}
