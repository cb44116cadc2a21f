// Seven days in a row, on one store of energy, with a second try at one of them.
import unicode
import ./day { Day, full_energy, ticks_per_second }
import ./gardener { DayNumber, SeasonNumber, days_per_season, garden_for }
import ./news { News }

const energy_per_night = 2 * ticks_per_second

pub fn read_number(typed: Str) -> SeasonNumber? {
  SeasonNumber.of(try unicode.trim(typed).parse_digits(10))
}

// The total isn't stored, but is added up from the days, as their scores are from their portraits.
pub type Season {
  pub readonly number: SeasonNumber,
  pub readonly earlier: List<Day> = [],
  pub readonly today: Day,
}
  claim @earlier.size < 7 and @today.supply == :one_store
  claim every day in @earlier { day.ending() == :courted }
  // The number alone decides the gardens, whatever the player has done.
  claim identical(@today.garden, garden_for(@number, @earlier.size + 1))
  claim every i, day in @earlier { identical(day.garden, garden_for(@number, i + 1)) }
  claim @earlier.count(day => day.is_second_try) + (if @today.is_second_try { 1 } else { 0 }) <= 1

pub fn Season.new(number: SeasonNumber) -> Season {
  claim result.number == number and result.earlier.is_empty() and result.total() == 0
  claim (result.today.beat, result.today.energy) == (0, 720)
  claim not result.has_used_second_try()

  Season { number, today: Day(garden_for(number, 1), supply: :one_store) }
}

pub fn Season.day_number(self) -> DayNumber { @earlier.size + 1 }

pub fn Season.days(self) -> List<Day> { @earlier + [@today] }

pub fn Season.total(self) -> Int {
  claim result == @days().sum(day => day.portraits.sum(portrait => portrait.points()))

  @earlier.sum(day => day.score()) + @today.score()
}

pub fn Season.days_won(self) -> Int {
  claim result == @days().count(day => day.ending() == :courted)

  @earlier.size + if @today.ending() == :courted { 1 } else { 0 }
}

pub fn Season.is_over(self) -> Bool {
  claim result == (@today.ending() is not none and (@days_won() < @days().size or @days_won() == 7))

  ending = @today.ending() else return false
  ending != :courted or @day_number() == days_per_season
}

fn Season.has_used_second_try(self) -> Bool {
  claim result == @days().any(day => day.is_second_try)

  @today.is_second_try or @earlier.any(day => day.is_second_try)
}

pub fn Season.offers_second_try(self) -> Bool {
  claim result == (@is_over() and @days_won() < 7 and not @has_used_second_try())

  @today.is_lost() and not @has_used_second_try()
}

pub fn Season.tick(edit self, is_held: Bool) -> List<News> {
  claim @number == old @number and identical(@earlier, old @earlier)
  claim @total() == old @total() + result.sum(item => item.points)
  claim @today.energy <= old @today.energy
  claim @today.is_second_try == old @today.is_second_try

  news.tick(edit @today, is_held)
}

// Only a won day leads to the next.
pub fn Season.pass_night(edit self) {
  spec goes_on = old @today.ending() == :courted and old @earlier.size < 6
  claim @number == old @number and @total() == old @total()
  claim if not goes_on { identical(self, old self) }
  claim if goes_on { identical(@earlier, old @days()) and @today.beat == 0 }
  claim if goes_on { @today.energy == min(720, old @today.energy + 480) }

  // However the last day went, he never wakes with less than the next garden needs.
  claim if goes_on { @today.energy >= 480 }

  // A night neither uses the second try nor gives it back.
  claim @has_used_second_try() == old @has_used_second_try()
  claim if goes_on { not @today.is_second_try }

  if @today.ending() is none or @is_over() { return }
  garden = garden_for(@number, @day_number() + 1)
  morning = Day(garden, supply: :one_store, energy: @rested_energy())
  @earlier.push(replace(edit @today, morning))
}

// He stays the night, and has the day that he lost again.
pub fn Season.try_again(edit self) {
  spec is_offered = old @offers_second_try()
  claim @number == old @number and identical(@earlier, old @earlier)
  claim if not is_offered { identical(self, old self) }
  claim if is_offered { @today.is_second_try and @today.beat == 0 and not @is_over() }
  claim if is_offered { @today.energy == min(720, old @today.energy + 480) }
  claim if is_offered { identical(@today, (old @today).second_try(@today.energy)) }

  // Taking it costs him no points and gains him none, and leaves him what the garden needs.
  claim @total() == old @total() and @days_won() == old @days_won()
  claim if is_offered { @today.energy >= 480 }

  if @offers_second_try() { @today = @today.second_try(@rested_energy()) }
}

fn Season.rested_energy(self) -> Int { min(full_energy, @today.energy + energy_per_night) }
