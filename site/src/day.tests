import ./flight { Flight }
import ./garden { Bough, Role, Watcher }
import ./plane { Spot }

// The fan crosses the open perch on every dive, and the other is buried in leaves.
const open_perch = Spot(500, 150)
const buried_perch = Spot(900, 400)

fn day_with(watchers: [(Role, Spot)]) -> Day {
  Day(Garden {
    name: "Test",
    advice: "",
    dives: 4,
    flight: Flight { guides: [Spot(500, 200), Spot(300, 380), Spot(500, 560), Spot(700, 380)] },
    watchers: watchers.map(((role, perch)) => Watcher { name: "", role, perch }),
    boughs: [Bough { center: buried_perch, radius: 30 }],
  })
}

fn hopeless_day() -> Day {
  day_with([(:admirer(:gold), buried_perch), (:rival, open_perch)])
}

fn Day.wait_for(edit self, sight: Sight) {
  while @scene().sight_from(open_perch) != sight {
    expect @ending() is none
    @tick(false)
  }
}

fn Day.run(edit self, ticks: Int, is_held: Bool) {
  for _ in 0..ticks { @tick(is_held) }
}

test "flaring slows the garden and costs energy, and the feathers fold when that runs out" {
  var day = hopeless_day()
  day.run(10, false)
  expect (day.beat, day.energy) == (40, 720)
  day.run(720, true)
  expect (day.beat, day.energy, day.is_flaring) == (760, 0, true)
  day.run(10, true)
  expect (day.beat, day.energy, day.is_flaring) == (800, 0, false)
}

test "each new dive brings back a third of his energy" {
  var day = hopeless_day()
  day.run(720, true)
  while day.dive() == 0 { day.tick(false) }
  expect day.energy == 240
}

test "the day ends at sunset, and stays ended" {
  var day = hopeless_day()
  day.run(4 * 1920 - 1, false)
  expect day.ending() is none
  day.tick(false)
  day.run(10, true)
  expect day.ending() == :sunset and day.dive() == 3 and day.energy == 720
}

test "the third alarm chases him off" {
  var day = hopeless_day()
  while day.scene().sight_from(open_perch) is not :color(_) { day.tick(false) }
  for flashes in 1..=3 {
    expect day.ending() is none
    day.run(5, true)
    day.tick(false)
    expect day.score() == -100 * flashes
  }

  expect day.ending() == :chased_off and day.portraits[0].seen == Sight.leaves
}

test "a color stays on a portrait to the end of its flash, and a new flash wipes it" {
  var day = hopeless_day()
  while day.scene().sight_from(open_perch) is not :color(_) { day.tick(false) }
  while day.scene().sight_from(open_perch) is :color(_) { day.tick(true) }
  day.run(5, true)
  expect day.is_flaring and day.portraits[1].shows_color() and day.score() == -100
  day.tick(false)
  expect day.portraits[1].shows_color()
  day.tick(true)
  expect day.portraits[1].seen == Sight.black and day.score() == -100
}

test "the last win beats a third alarm at the same instant, but not a tick later" {
  (second_flash, ending, score) = each((36, Ending.courted, -100), (35, Ending.chased_off, -300))
  var day = day_with([(:admirer(:orange), open_perch), (:rival, open_perch)])
  day.wait_for(:color(:orange))
  for ticks in [35, second_flash] {
    day.run(ticks, true)
    day.tick(false)
  }

  expect day.ending() is none
  day.tick(true)
  expect day.alarm_count() == 3 and day.ending() == ending and day.score() == score
}

test "a score that just meets the goal earns the third star, and a point less doesn't" {
  (wrong_ticks, score, is_fine) = each((60, 170, true), (62, 169, false))
  var day = day_with([(:admirer(:orange), open_perch)])
  day.wait_for(:color(:red))
  day.run(wrong_ticks, true)
  day.wait_for(:color(:orange))
  day.run(72, true)
  expect (day.score(), day.fine_score()) == (score, 170)
  expect day.goals() == [true, true, is_fine]
}

fn Day.on_one_store(self, energy: Int) -> Day { Day(@garden, supply: :one_store, energy: energy) }

test "on one store, no dive restores any energy, and the day is lost on the tick that it runs out" {
  var day = hopeless_day().on_one_store(720)
  day.run(719, true)
  while day.dive() < 3 { day.tick(false) }
  expect day.energy == 1 and day.ending() is none
  day.tick(true)
  expect day.energy == 0 and day.ending() == :worn_out and day.stars() == 0
}

test "the last win beats being worn out on the same tick" {
  (energy, ending) = each((72, Ending.courted), (71, Ending.worn_out))
  var day = day_with([(:admirer(:orange), open_perch)]).on_one_store(energy)
  day.wait_for(:color(:orange))
  day.run(72, true)
  expect day.energy == 0 and day.ending() == ending
}

test "a third alarm beats being worn out on the same tick" {
  var day = hopeless_day().on_one_store(3)
  day.wait_for(:color(:orange))
  for is_held in [true, false, true, false, true] { day.tick(is_held) }
  expect day.energy == 0 and day.ending() == :chased_off
}

test "being worn out beats sunset on the same tick" {
  (energy, ending) = each((4, Ending.worn_out), (5, Ending.sunset))
  var day = hopeless_day().on_one_store(energy)
  day.run(4 * 1920 - 1, false)
  day.run(4, true)
  expect day.beat == day.garden.sunset() and day.ending() == ending
}
