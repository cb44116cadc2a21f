// Wins and alarms, which are found by watching each portrait's points change.
import ./day { Day }
import ./garden { Watcher }
import ./optics { Hue }
import ./portrait { Portrait }

pub data News { watcher: Watcher, hue: Hue, points: Int }

pub fn News.is_win(self) -> Bool { @points > 0 }

pub fn News.sentence(self) -> Text {
  outcome = if @is_win() { "is won" } else { "raised the alarm" }
  "{@watcher.name} saw {@hue.name} and {outcome}, for {@points} points."
}

// Plays one tick, and returns what came of it.
pub fn tick(edit day: Day, is_held: Bool) -> List<News> {
  // The news accounts for every point that's won or lost.
  claim result.sum(item => item.points) == day.score() - old day.score()

  before = day.portraits.map(portrait => portrait.points())
  day.tick(is_held)
  changes(day.garden.watchers, before, day.portraits)
}

fn changes(watchers: [Watcher], before: [Int], after: [Portrait]) -> List<News> {
  proved require watchers.size == after.size and before.size == after.size
  proved require every i, portrait in after {
    portrait.points() == before[i] or portrait.shows_color()
  }

  claim result.sum(item => item.points) == after.sum(portrait => portrait.points()) - before.sum()

  var found = List<News>()
  for i, portrait in after {
    invariant found.sum(item => item.points)
      == after[..i].sum(earlier => earlier.points()) - before[..i].sum()

    points = portrait.points() - before[i]
    if points != 0 and portrait.seen is some(:color(hue)) {
      found.push(News { watcher: watchers[i], hue, points })
    }
  }

  found
}
