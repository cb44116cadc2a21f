import ./coach
import ./gardens { gardens }

// The player is the coach, with extra presses at random.
test "the news adds up to the score, and wins nobody twice" (choice: u8, presses: List<(u16, u8)>) {
  set_time_limit(2m)
  var day = coach.before_first_flash(gardens[Int(choice) % gardens.size])
  var total = 0, won = Set<Text>()
  var is_pressed = List.filled(2300, false)
  for (from, length) in presses {
    for offset in 0..Int(length) { is_pressed[Int(from) % 2000 + offset] = true }
  }

  for is_held in is_pressed {
    is_coached = coach.should_flare(day)
    for item in tick(edit day, is_held or is_coached) {
      total += item.points
      expect day.scene().sight_from(item.watcher.perch) == :color(item.hue)
      expect item.watcher.role == if item.is_win() { :admirer(item.hue) } else { :rival }
      expect not won.has(item.watcher.name)
      if item.is_win() { won.add(item.watcher.name) }
    }

    expect total == day.score()
  }
}
