import ./angles { full_turn }

fn hue_in_degrees(sun: Int, feathers: Int, perch: Int) -> Hue? {
  lighting = Lighting { sun: bearing(sun * degree), feathers: bearing(feathers * degree) }
  lighting.hue_toward(bearing(perch * degree))
}

test "with the sun overhead and the feathers at 45 degrees, the fan points sideways" {
  seen = [-18, -13, -12, -2, -1, 10, 17, 18].map(perch => hue_in_degrees(-90, -45, perch))
  expect seen == [none, :orange, :gold, :gold, :green, :blue, :blue, none]
}

test "red needs the sun behind the watcher, and violet needs a glancing light" {
  expect hue_in_degrees(0, 20, 25) == :red
  expect hue_in_degrees(0, 70, 155) == :violet
}

test "the throat is black if the sun or the watcher is behind it" {
  expect hue_in_degrees(0, 89, 178) == :violet
  expect hue_in_degrees(0, 90, 178) is none
  expect hue_in_degrees(0, 89, 179) is none
}

test "the throat is black from nine directions in ten" (lighting: Lighting) {
  colored =
    List.filled_by(full_turn, perch => lighting.hue_toward(perch)).count(hue => hue is not none)
  expect colored * 10 < full_turn
}

test "a garden's mirror image has the same colors" (sun: u8, tilt: i8, offset: i8) {
  feathers = Int(sun) + tilt
  perch = feathers + tilt + offset / 6
  expect hue_in_degrees(sun, feathers, perch) == hue_in_degrees(-Int(sun), -feathers, -perch)
}
