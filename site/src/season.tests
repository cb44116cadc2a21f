import ./coach
import ./day { Ending }
import ./players { Player, idler }

test read_number {
  "1"                        => 1
  "99999999"                 => 99999999
  "007"                      => 7
  " 7 "                      => 7
  "000000000000000000000007" => 7
  "0"                        => none
  "100000000"                => none
  "99999999999999999999999"  => none
  "-3"                       => none
  "+3"                       => none
  "2.5"                      => none
  "1e3"                      => none
  "1 2"                      => none
  "abc"                      => none
  ""                         => none
}

fn Season.play(edit self, player: Player) {
  for is_held in player.presses(@today) {
    before = @today.energy
    _ = @tick(is_held)
    expect @today.energy == before - if is_held { 1 } else { 0 }
  }
}

// Three admirers take 216 ticks of flaring.
test "what's left carries over, and each night adds two seconds, up to full" {
  var season = Season(7)
  for (at_dawn, flaring) in [(720, 300), (720, 600), (600, 600)] {
    expect season.today.energy == at_dawn
    season.play(Player { waste: flaring - 216 })
    expect season.today.ending() == :courted and season.today.energy == at_dawn - flaring
    season.pass_night()
  }

  expect season.day_number() == 4 and season.today.energy == 480
}

test "being worn out ends the season, and no night follows" {
  var season = Season(7)
  season.play(Player { waste: 720, wins: 0 })
  season.pass_night()
  expect season.today.ending() == :worn_out and season.today.stars() == 0
  expect season.is_over() and season.days_won() == 0 and season.days().size == 1
}

test "the total has every day so far, including a lost one, even below zero" {
  (last, score, ending) = each(
    (Player { wins: 1, alarms: 1 }, 100, Ending.sunset),
    (Player { wins: 0, alarms: 3 }, -300, Ending.chased_off),
  )

  var season = Season(7)
  for player in [Player { wrong_ticks: 70 }, Player { wrong_ticks: 40, alarms: 1 }, last] {
    expect not season.is_over()
    season.play(player)
    season.pass_night()
  }

  expect season.days().map(day => day.score()) == [565, 480, score]
  expect season.total() == 1045 + score and season.days_won() == 2
  expect season.is_over() and season.today.ending() == ending
}

test "the seventh day ends it, and the gardens are the same however it's played" {
  played = [(7, Player {}), (7, Player { waste: 100, alarms: 1 }), (8, Player {})].map(
    ((number, player)) => {
      var season = Season(number)
      while not season.is_over() {
        season.play(player)
        season.pass_night()
      }

      expect season.days_won() == 7 and season.days().size == 7
      season.days().map(day => day.garden)
    }
  )

  expect played[0] == played[1]
  for day in 0..7 { expect played[0][day].watchers != played[2][day].watchers }
}

test "a night doesn't cut a day short" {
  var season = Season(7)
  _ = season.tick(true)
  season.pass_night()
  expect season.day_number() == 1 and season.today.energy == 719
}

test "a second try is offered however the day was lost, and begins with a night's energy" {
  (player, ending, energy, score) = each(
    (idler, Ending.sunset, 720, 0),
    (Player { wins: 0, waste: 620 }, Ending.sunset, 580, 0),
    (Player { wins: 0, waste: 720 }, Ending.worn_out, 480, 0),
    (Player { wins: 0, alarms: 3 }, Ending.chased_off, 720, -300),
  )

  var season = Season(7)
  season.play(player)
  expect season.today.ending() == ending and season.is_over() and season.offers_second_try()
  season.try_again()
  expect not season.is_over() and not season.offers_second_try()
  expect season.today.garden == Season(7).today.garden and season.day_number() == 1
  expect (season.today.beat, season.today.energy, season.total()) == (0, energy, score)
  season.play(Player {})
  expect season.days_won() == 1 and season.today.stars() == 1 and season.total() == score + 600
}

test "there's no second try before a day is lost, or after it has been used" {
  var season = Season(7)
  season.expect_no_second_try()
  season.play(Player {})
  season.expect_no_second_try()
  season.pass_night()
  season.play(idler)
  season.try_again()
  season.expect_no_second_try()

  // He loses that day again, or else one of the next two.
  for _ in 0..each(0, 1, 2) {
    season.play(Player {})
    season.pass_night()
    expect not season.today.is_second_try
  }

  season.play(idler)
  expect season.is_over() and season.days().count(day => day.is_second_try) == 1
  season.expect_no_second_try()
}

fn Season.expect_no_second_try(self) {
  var tried = copy self
  tried.try_again()
  expect not @offers_second_try() and tried == self
}

// He plays as the coach would on a first try, so whoever is already won takes the same energy.
test "whatever a first try leaves to do can be done with no alarm, on two seconds" (
  number: SeasonNumber,
  day: DayNumber,
  courting: u8,
) {
  set_time_limit(5m)
  var fresh = Day(garden_for(number, day), supply: :one_store), first = copy fresh
  while first.ending() is none {
    first.tick(720 - first.energy < Int(courting) % 216 and coach.should_flare(first))
  }

  var second = first.second_try(480)
  while second.ending() is none {
    expect fresh.ending() is none
    is_held = coach.should_flare(fresh)
    fresh.tick(is_held)
    second.tick(is_held)
  }

  expect second.ending() == :courted and second.alarm_count() == 0
}
