import ./angles { full_turn }

test "the bands have the right hue in every direction" (lighting: Lighting) {
  var painted = List<Hue?>.filled(full_turn, none)
  for band in bands(lighting) {
    for angle in band.from..band.to { painted[bearing(angle)] = band.hue }
  }

  for perch, hue in painted { expect hue == lighting.hue_toward(perch) }
}
