// Seven days in a row, on one store of energy.
import unicode
import ./day { Day, full_energy, ticks_per_second }
import ./gardener { DayNumber, SeasonNumber, days_per_season, garden_for }
import ./news { News }

const energy_per_night = 2 * ticks_per_second

pub fn read_number(typed: Str) -> SeasonNumber? {
  SeasonNumber.of(try unicode.trim(typed).parse_digits(10))
}

// The total isn't stored, but is added up from the days, as their scores are from their portraits.
pub type Season {
  pub readonly number: SeasonNumber,
  pub readonly earlier: List<Day> = [],
  pub readonly today: Day,
}
  claim @earlier.size < 7 and @today.supply == :one_store
  claim every day in @earlier { day.ending() == :courted }
  // The number alone decides the gardens, whatever the player has done.
  claim identical(@today.garden, garden_for(@number, @earlier.size + 1))
  claim every i, day in @earlier { identical(day.garden, garden_for(@number, i + 1)) }

pub fn Season.new(number: SeasonNumber) -> Season {
  claim result.number == number and result.earlier.is_empty() and result.total() == 0
  claim (result.today.beat, result.today.energy) == (0, 720)

  Season { number, today: Day(garden_for(number, 1), supply: :one_store) }
}

pub fn Season.day_number(self) -> DayNumber { @earlier.size + 1 }

pub fn Season.days(self) -> List<Day> { @earlier + [@today] }

pub fn Season.total(self) -> Int {
  claim result == @days().sum(day => day.portraits.sum(portrait => portrait.points()))

  @earlier.sum(day => day.score()) + @today.score()
}

pub fn Season.days_won(self) -> Int {
  claim result == @days().count(day => day.ending() == :courted)

  @earlier.size + if @today.ending() == :courted { 1 } else { 0 }
}

pub fn Season.is_over(self) -> Bool {
  claim result == (@today.ending() is not none and (@days_won() < @days().size or @days_won() == 7))

  ending = @today.ending() else return false
  ending != :courted or @day_number() == days_per_season
}

pub fn Season.tick(edit self, is_held: Bool) -> List<News> {
  claim @number == old @number and identical(@earlier, old @earlier)
  claim @total() == old @total() + result.sum(item => item.points)
  claim @today.energy <= old @today.energy

  news.tick(edit @today, is_held)
}

// Only a won day leads to the next.
pub fn Season.pass_night(edit self) {
  spec goes_on = old @today.ending() == :courted and old @earlier.size < 6
  claim @number == old @number and @total() == old @total()
  claim if not goes_on { identical(self, old self) }
  claim if goes_on { identical(@earlier, old @days()) and @today.beat == 0 }
  claim if goes_on { @today.energy == min(720, old @today.energy + 480) }

  // However the last day went, he never wakes with less than the next garden needs.
  claim if goes_on { @today.energy >= 480 }

  if @today.ending() is none or @is_over() { return }
  morning = Day(
    garden_for(@number, @day_number() + 1),
    supply: :one_store,
    energy: min(full_energy, @today.energy + energy_per_night),
  )

  @earlier.push(replace(edit @today, morning))
}
