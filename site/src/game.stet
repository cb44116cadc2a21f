// What's being played: a day in one of the six gardens, or else a season.
import ./coach
import ./day { Day }
import ./gardener { SeasonNumber }
import ./gardens { gardens }
import ./news { News }
import ./season { Season }

// An index is a garden's place among the six. Abandoning a season goes back to the last one chosen.
pub type Game = in_garden(index: Int, day: Day) | in_season(season: Season, last_index: Int)

pub fn demonstration_of(index: Int) -> Game {
  :in_garden(index, coach.before_first_flash(gardens[index]))
}

// A garden goes back to dawn, and a season to day 1.
pub fn Game.started_over(self) -> Game {
  match self {
    :in_garden(index, _) => :in_garden(index, Day(gardens[index]))
    :in_season(season, _) => @replaced_by_season(season.number)
  }
}

pub fn Game.replaced_by_season(self, number: SeasonNumber) -> Game {
  match self {
    :in_garden(index, _) | :in_season(_, index) => :in_season(Season(number), index)
  }
}

// Days count from 1, and a garden has only the one.
pub fn Game.day_number(self) -> Int {
  if self is :in_season(season, _) { season.day_number() } else { 1 }
}

pub fn Game.day(self, number: Int) -> read Day {
  match self {
    :in_garden(_, day) => day
    :in_season(season, _) => season.earlier.get(number - 1) else season.today
  }
}

pub fn Game.tick(edit self, is_held: Bool) -> List<News> {
  match edit self {
    :in_garden(_, day) => news.tick(edit day, is_held)
    :in_season(season, _) => season.tick(is_held)
  }
}
