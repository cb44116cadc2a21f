// The state of the game that's on the page.
import ./day { Day, ticks_per_second }
import ./gardens { gardens }

// A stalled frame slows the game down, so that it can't skip past an opening.
const longest_frame_ms = 100.0

// Whatever is holding the button down. He flares until all of them have let go.
pub type Hold = key(Text) | pointer(Int)

pub var garden_index = 0
pub live garden = gardens[@garden_index]
pub var today = Day(gardens[0])
pub var holds = Set<Hold>()

// A press that's over before the next tick still counts for that tick.
var has_fresh_press = false

pub fn press(hold: Hold) {
  @holds.add(hold)
  @has_fresh_press = true
}

pub fn release(hold: Hold) { @holds.swap_remove(hold) }

task keep_time {
  var last_frame = await Window.next_frame()
  var owed_ticks = 0.0
  loop {
    now = await Window.next_frame()
    owed_ticks += min(now - last_frame, longest_frame_ms) * F64(ticks_per_second) / 1000.0
    last_frame = now
    while owed_ticks >= 1.0 {
      owed_ticks -= 1.0
      tick()
    }
  }
}

fn tick() {
  @today.tick(@has_fresh_press or not @holds.is_empty())
  @has_fresh_press = false
}
