import ./flight { Flight }
import ./garden { Bough, Role, Watcher }
import ./optics { Hue }
import ./plane { Spot }

// The fan crosses the open perch on every dive, and the other is buried in leaves.
const open_perch = Spot(500, 150)
const buried_perch = Spot(900, 400)

fn day_with(watchers: [(Role, Spot)]) -> Day {
  Day(Garden {
    name: "Test",
    advice: "",
    dives: 4,
    flight: Flight { guides: [Spot(500, 200), Spot(300, 380), Spot(500, 560), Spot(700, 380)] },
    watchers: watchers.map(((role, perch)) => Watcher { name: "", role, perch }),
    boughs: [Bough { center: buried_perch, radius: 30 }],
  })
}

fn hopeless_day() -> Day {
  day_with([(:admirer(:gold), buried_perch), (:rival, open_perch)])
}

fn Day.wait_for(edit self, sight: Sight) {
  while @scene().sight_from(open_perch) != sight {
    expect @ending() is none
    @tick(false)
  }
}

fn Day.run(edit self, ticks: Int, is_held: Bool) {
  for _ in 0..ticks { @tick(is_held) }
}

test "flaring slows the garden and costs energy, and the feathers fold when that runs out" {
  var day = hopeless_day()
  day.run(10, false)
  expect (day.beat, day.energy) == (40, 720)
  day.run(720, true)
  expect (day.beat, day.energy, day.is_flaring) == (760, 0, true)
  day.run(10, true)
  expect (day.beat, day.energy, day.is_flaring) == (800, 0, false)
}

test "each new dive brings back a third of his energy" {
  var day = hopeless_day()
  day.run(720, true)
  while day.dive() == 0 { day.tick(false) }
  expect day.energy == 240
}

test "the day ends at sunset, and stays ended" {
  var day = hopeless_day()
  day.run(4 * 1920 - 1, false)
  expect day.ending() is none
  day.tick(false)
  day.run(10, true)
  expect day.ending() == :sunset and day.dive() == 3 and day.energy == 720
}

test "the third alarm chases him off" {
  var day = hopeless_day()
  while day.scene().sight_from(open_perch) is not :color(_) { day.tick(false) }
  for flashes in 1..=3 {
    expect day.ending() is none
    day.run(5, true)
    day.tick(false)
    expect day.score() == -100 * flashes
  }

  expect day.ending() == :chased_off and day.portraits[0].seen == Sight.leaves
}

test "a color stays on a portrait to the end of its flash, and a new flash wipes it" {
  var day = hopeless_day()
  while day.scene().sight_from(open_perch) is not :color(_) { day.tick(false) }
  while day.scene().sight_from(open_perch) is :color(_) { day.tick(true) }
  day.run(5, true)
  expect day.is_flaring and day.portraits[1].shows_color() and day.score() == -100
  day.tick(false)
  expect day.portraits[1].shows_color()
  day.tick(true)
  expect day.portraits[1].seen == Sight.black and day.score() == -100
}

test "the last win beats a third alarm at the same instant, but not a tick later" {
  (second_flash, ending, score) = each((36, Ending.courted, -100), (35, Ending.chased_off, -300))
  var day = day_with([(:admirer(:orange), open_perch), (:rival, open_perch)])
  day.wait_for(:color(:orange))
  for ticks in [35, second_flash] {
    day.run(ticks, true)
    day.tick(false)
  }

  expect day.ending() is none
  day.tick(true)
  expect day.alarm_count() == 3 and day.ending() == ending and day.score() == score
}

test "a score that just meets the goal earns the third star, and a point less doesn't" {
  (wrong_ticks, score, is_fine) = each((60, 170, true), (62, 169, false))
  var day = day_with([(:admirer(:orange), open_perch)])
  day.wait_for(:color(:red))
  day.run(wrong_ticks, true)
  day.wait_for(:color(:orange))
  day.run(72, true)
  expect (day.score(), day.fine_score()) == (score, 170)
  expect day.goals() == [true, true, is_fine]
}

fn Day.on_one_store(self, energy: Int) -> Day { Day(@garden, supply: :one_store, energy: energy) }

test "on one store, no dive restores any energy, and the day is lost on the tick that it runs out" {
  var day = hopeless_day().on_one_store(720)
  day.run(719, true)
  while day.dive() < 3 { day.tick(false) }
  expect day.energy == 1 and day.ending() is none
  day.tick(true)
  expect day.energy == 0 and day.ending() == :worn_out and day.stars() == 0
}

test "the last win beats being worn out on the same tick" {
  (energy, ending) = each((72, Ending.courted), (71, Ending.worn_out))
  var day = day_with([(:admirer(:orange), open_perch)]).on_one_store(energy)
  day.wait_for(:color(:orange))
  day.run(72, true)
  expect day.energy == 0 and day.ending() == ending
}

test "a third alarm beats being worn out on the same tick" {
  var day = hopeless_day().on_one_store(3)
  day.wait_for(:color(:orange))
  for is_held in [true, false, true, false, true] { day.tick(is_held) }
  expect day.energy == 0 and day.ending() == :chased_off
}

test "being worn out beats sunset on the same tick" {
  (energy, ending) = each((4, Ending.worn_out), (5, Ending.sunset))
  var day = hopeless_day().on_one_store(energy)
  day.run(4 * 1920 - 1, false)
  day.run(4, true)
  expect day.beat == day.garden.sunset() and day.ending() == ending
}

// Each flash is one tick of orange at the open perch.
fn Day.flash(edit self, times: Int) {
  for _ in 0..times {
    expect @ending() is none
    @wait_for(:color(:orange))
    @tick(true)
    @tick(false)
  }
}

test "a second try keeps the cost of the old alarms, and takes three new ones to end" {
  old_alarms = each(0..=3)
  var day = hopeless_day().on_one_store(720)
  day.flash(old_alarms)
  day.run(4 * 1920, false)
  expect day.is_lost()
  day = day.second_try(480)
  expect (day.beat, day.energy, day.score()) == (0, 480, -100 * old_alarms)
  expect day.portraits[1].seen is none and not day.is_flaring
  day.flash(3)
  expect day.ending() == :chased_off and day.score() == -100 * old_alarms - 300
}

test "a flash that ended with four alarms leaves him three new ones too" {
  var day = day_with([(:admirer(:gold), buried_perch), (:rival, open_perch), (:rival, open_perch)])
  day.flash(2)
  expect day.ending() == :chased_off and day.alarm_count() == 4
  day = day.second_try(720)
  day.flash(2)
  expect day.ending() == :chased_off and day.score() == -800
}

// Shows the open perch so many ticks of one hue, in as many flashes as that takes.
fn Day.show_hue(edit self, hue: Hue, ticks: Int) {
  for _ in 0..ticks {
    while @garden.scene_at(@beat + 1).sight_from(open_perch) != :color(hue) {
      expect @ending() is none
      @tick(false)
    }

    @tick(true)
  }
}

test "on a second try, an admirer who's won stays won, and an unfinished courtship starts afresh" {
  var day = day_with([(:admirer(:orange), open_perch), (:admirer(:gold), open_perch)])
  day.show_hue(:red, 20)
  day.show_hue(:orange, 72)
  day.show_hue(:gold, 71)
  day.run(4 * 1920, false)
  expect day.ending() == :sunset and day.score() == 190
  expect day.portraits[1].charm == 71 and day.portraits[1].worth() == 154
  var again = day.second_try(720)
  expect again.portraits == [day.portraits[0], Portrait(:admirer(:gold))]

  // The first admirer's hue wins nothing more, and is a wrong one for the second.
  again.show_hue(:orange, 72)
  again.show_hue(:gold, 71)
  expect again.ending() is none and again.score() == 190
  again.show_hue(:gold, 1)
  expect again.ending() == :courted and again.score() == 190 + 164
  expect again.goals() == [true] and again.stars() == 1
}
