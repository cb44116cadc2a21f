import ./gardens { gardens }

fn bird(x: Int, y: Int, name: Str = "Fern") -> Footprint {
  of_watcher(Watcher { name, role: :rival, perch: Spot(x, y) })
}

fn clump(x: Int, y: Int, sway: Int = 0) -> Footprint {
  of_bough(Bough { center: Spot(x, y), radius: 30, sway })
}

// This loop runs from about 230 to 725 across, and from 130 to 460 down.
fn empty_layout() -> Layout { Layout(gardens[0].flight) }

test "nothing goes on his flight, or off the edge of the picture" {
  layout = empty_layout()
  expect [bird(90, 300), bird(480, 260), bird(900, 550), clump(850, 300)].all(
    it => layout.has_room_for(it)
  )
  for thing in [
    bird(170, 300),
    bird(480, 350),
    bird(900, 560),
    clump(780, 300),
    clump(850, 300, sway: 60),
  ] {
    expect not layout.has_room_for(thing)
  }

  expect layout.has_room_for(bird(60, 300))
    and not layout.has_room_for(bird(60, 300, name: "Indigo"))
}

test "whichever comes first, nothing covers a bird, her name, or leaves" {
  (first, second, has_room) = each(
    (bird(90, 200), bird(90, 360), true),
    // The second's head is on the first's name.
    (bird(90, 200), bird(90, 330), false),
    (bird(900, 200), clump(900, 350), true),
    (bird(900, 200), clump(900, 330), false),
    // The clump's vine comes up through the bird.
    (bird(900, 550), clump(900, 350), false),
    (bird(920, 550), clump(820, 350), true),
    (bird(920, 550), clump(830, 350, sway: 20), false),
  )

  for (placed, next) in [(first, second), (second, first)] {
    var layout = empty_layout()
    expect layout.has_room_for(placed)
    layout.add(placed)
    expect layout.has_room_for(next) == has_room
  }
}
