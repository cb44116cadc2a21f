// Turns the browser's frames into the game's ticks.
import ./day { ticks_per_second }
import ./input
import ./play

// A stalled frame slows the game down, so that it can't skip past an opening.
const longest_frame_ms = 100.0

var owed_ticks = 0.0

// Plays the ticks that have come due in one frame.
pub fn advance(frame_ms: F64) {
  if play.phase is :paused | :over { return }
  elapsed_ms = min(frame_ms, longest_frame_ms)
  play.advance_effects(elapsed_ms / 1000.0)
  @owed_ticks += elapsed_ms * F64(ticks_per_second) / 1000.0
  while @owed_ticks >= 1.0 {
    @owed_ticks -= 1.0
    match play.phase {
      :playing => play.tick(input.take_press())
      :demonstration => play.demonstrate()
      :waiting | :paused | :lingering | :over => {}
    }
  }
}
