// Players for the tests, who are as clumsy as they're told to be and otherwise perfect.
import ./coach
import ./day { Day }

pub data Player {
  // Ticks of flaring that nobody sees.
  waste: Int = 0,
  // Ticks of wrong hues, all shown to one admirer before she's won.
  wrong_ticks: Int = 0,
  // An earlier try's alarms don't count.
  alarms: Int = 0,
  // He stops courting after this many.
  wins: Int = 4,
  // Ticks of her own hue for the admirer who gets the wrong ones, even if he has stopped courting.
  charm: Int = 0,
  // He passes up any opening at which a second admirer would see color.
  is_discreet: Bool = false,
}

// He never flares.
pub const idler = Player { wins: 0 }

// Whether he holds the button at each tick, from dawn until the day ends.
pub fn Player.presses(self, dawn: Day) -> List<Bool> {
  var day = copy dawn, pressed = List<Bool>(), wasted = 0
  last_won = last_to_be_won(dawn)
  while day.ending() is none {
    scene = day.garden.scene_at(day.beat + 1)
    var seers = List<Int>()
    for i, watcher in day.garden.watchers {
      if not day.portraits[i].is_won() and scene.sight_from(watcher.perch) is :color(_) {
        seers.push(i)
      }
    }

    is_opening = coach.should_flare(day)
    is_held = match seers {
      [] => wasted < @waste
      [i] if day.portraits[i].role == :rival =>
        not day.is_flaring and day.alarm_count() < dawn.alarm_count() + @alarms
      [i] if not is_opening => i == last_won and day.portraits[i].wrong_ticks < @wrong_ticks
      [i] if i == last_won and day.portraits[i].charm < @charm => true
      [_, _, ..] if @is_discreet => false
      else => is_opening and day.portraits.count(it => it.is_won()) < @wins
    }

    if is_held and seers.is_empty() { wasted += 1 }
    pressed.push(is_held)
    day.tick(is_held)
  }

  pressed
}

fn last_to_be_won(dawn: Day) -> Int {
  var day = copy dawn
  while day.portraits.count(it => it.is_waiting()) > 1 { day.tick(coach.should_flare(day)) }
  day.portraits.find_where(it => it.is_waiting()) else panic("the last two were won together")
}
