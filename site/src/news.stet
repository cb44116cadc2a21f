// Wins and alarms, which are found by watching each portrait's points change.
import ./day { Day }
import ./garden { Watcher }
import ./optics { Hue }

pub data News { watcher: Watcher, hue: Hue, points: Int }

pub fn News.is_win(self) -> Bool { @points > 0 }

pub fn News.sentence(self) -> Text {
  outcome = if @is_win() { "is won" } else { "raised the alarm" }
  "{@watcher.name} saw {@hue.name} and {outcome}, for {@points} points."
}

// Plays one tick, and returns what came of it.
pub fn tick(edit day: Day, is_held: Bool) -> List<News> {
  before = day.portraits.map(portrait => portrait.points())
  day.tick(is_held)
  var found = List<News>()
  for i, portrait in day.portraits {
    points = portrait.points() - before[i]
    if points != 0 and portrait.seen is some(:color(hue)) {
      found.push(News { watcher: day.garden.watchers[i], hue, points })
    }
  }

  found
}
