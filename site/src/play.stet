// The state of the game that's on the page.
import ./day { Day, ticks_per_second }
import ./gardens { gardens }

const ms_per_tick = 1000.0 / F64(ticks_per_second)

// A stalled frame slows the game down, so that it can't skip past an opening.
const longest_frame_ms = 100.0

pub var today = Day(gardens[0])

task keep_time {
  var last_frame = await Window.next_frame()
  var owed_ms = 0.0
  loop {
    now = await Window.next_frame()
    owed_ms += min(now - last_frame, longest_frame_ms)
    last_frame = now
    while owed_ms >= ms_per_tick {
      owed_ms -= ms_per_tick
      @today.tick(false)
    }
  }
}
