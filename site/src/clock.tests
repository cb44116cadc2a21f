import test_tabs { wait }
import ./helpers { beat, start }

with test_tabs

test "the day keeps its pace on a fast screen, and slows down on one that stalls" {
  // A frame is worth a tenth of a second at most, which is 96 beats.
  (frames_a_second, beats) = each((40, 960), (5, 480))
  tab = start()
  tab.set_frame_rate(frames_a_second)
  wait(1s)
  before = beat(tab)
  wait(1s)
  expect beat(tab) - before == beats
}
