import ./day { Ending }
import ./players { Player }

test read_number {
  "1"                        => 1
  "99999999"                 => 99999999
  "007"                      => 7
  " 7 "                      => 7
  "000000000000000000000007" => 7
  "0"                        => none
  "100000000"                => none
  "99999999999999999999999"  => none
  "-3"                       => none
  "+3"                       => none
  "2.5"                      => none
  "1e3"                      => none
  "1 2"                      => none
  "abc"                      => none
  ""                         => none
}

fn Season.play(edit self, player: Player) {
  for is_held in player.presses(@today) {
    before = @today.energy
    _ = @tick(is_held)
    expect @today.energy == before - if is_held { 1 } else { 0 }
  }
}

// Three admirers take 216 ticks of flaring.
test "what's left carries over, and each night adds two seconds, up to full" {
  var season = Season(7)
  for (at_dawn, flaring) in [(720, 300), (720, 600), (600, 600)] {
    expect season.today.energy == at_dawn
    season.play(Player { waste: flaring - 216 })
    expect season.today.ending() == :courted and season.today.energy == at_dawn - flaring
    season.pass_night()
  }

  expect season.day_number() == 4 and season.today.energy == 480
}

test "being worn out ends the season, and no night follows" {
  var season = Season(7)
  season.play(Player { waste: 720, wins: 0 })
  season.pass_night()
  expect season.today.ending() == :worn_out and season.today.stars() == 0
  expect season.is_over() and season.days_won() == 0 and season.days().size == 1
}

test "the total has every day so far, including a lost one, even below zero" {
  (last, score, ending) = each(
    (Player { wins: 1, alarms: 1 }, 100, Ending.sunset),
    (Player { wins: 0, alarms: 3 }, -300, Ending.chased_off),
  )

  var season = Season(7)
  for player in [Player { wrong_ticks: 70 }, Player { wrong_ticks: 40, alarms: 1 }, last] {
    expect not season.is_over()
    season.play(player)
    season.pass_night()
  }

  expect season.days().map(day => day.score()) == [565, 480, score]
  expect season.total() == 1045 + score and season.days_won() == 2
  expect season.is_over() and season.today.ending() == ending
}

test "the seventh day ends it, and the gardens are the same however it's played" {
  played = [(7, Player {}), (7, Player { waste: 100, alarms: 1 }), (8, Player {})].map(
    ((number, player)) => {
      var season = Season(number)
      while not season.is_over() {
        season.play(player)
        season.pass_night()
      }

      expect season.days_won() == 7 and season.days().size == 7
      season.days().map(day => day.garden)
    }
  )

  expect played[0] == played[1]
  for day in 0..7 { expect played[0][day].watchers != played[2][day].watchers }
}

test "a night doesn't cut a day short" {
  var season = Season(7)
  _ = season.tick(true)
  season.pass_night()
  expect season.day_number() == 1 and season.today.energy == 719
}
