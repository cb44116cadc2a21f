// The room that each bird and each clump takes up in the picture, so that a made-up garden can keep
// them apart.
import ./flight { Flight, beats_per_dive }
import ./garden { Bough, Watcher }
import ./plane { Spot, height, width }

// How far things keep from each other, and from the path of his throat.
const elbow_room = 8
const wing_room = 45

pub type Support = stake | branch(edge: Int) | swing

// A low perch is on a stake, one near the side is on a branch, and any other is a hanging swing.
pub fn support_of(eye: Spot) -> Support {
  if eye.y >= 480 { return :stake }
  if eye.x <= 200 { return :branch(0) }
  if eye.x >= width - 200 { :branch(width) } else { :swing }
}

// A high clump hangs from the top of the picture, and a low one grows from the bottom.
pub fn root_of(bough: Bough) -> Spot {
  Spot(bough.center.x, if bough.center.y < 300 { 0 } else { height })
}

// Every bird faces the middle. This is 1 for the right, and -1 for the left.
pub fn facing_of(watcher: Watcher) -> Int {
  if watcher.perch.x <= width / 2 { 1 } else { -1 }
}

data Area { left: Int, top: Int, right: Int, bottom: Int }

fn around(center: Spot, across: Int, down: Int) -> Area {
  Area {
    left: center.x - across,
    top: center.y - down,
    right: center.x + across,
    bottom: center.y + down,
  }
}

fn between(a: Spot, b: Spot, margin: Int) -> Area {
  Area {
    left: min(a.x, b.x) - margin,
    top: min(a.y, b.y),
    right: max(a.x, b.x) + margin,
    bottom: max(a.y, b.y),
  }
}

fn Area.is_clear_of(self, other: Area, room: Int) -> Bool {
  across = max(0, max(@left - other.right, other.left - @right))
  down = max(0, max(@top - other.bottom, other.top - @bottom))
  across * across + down * down >= room * room
}

fn Area.is_in_picture(self) -> Bool {
  @left >= 0 and @top >= 0 and @right <= width and @bottom <= height
}

// The stem is what holds it up. That may cross his flight or another stem, but nothing solid.
pub type Footprint { solids: List<Area>, stem: Area }

// This allows for her badge, and for her name in wide letters at the size that a phone shows it.
pub fn of_watcher(watcher: Watcher) -> Footprint {
  Spot { x, y } = watcher.perch
  body = around(Spot(x, y + 13), 54, 51)
  plate = around(Spot(x + 12 * facing_of(watcher), y + 85), 10 + 25 * watcher.name.size / 2, 23)
  stem = match support_of(watcher.perch) {
    :stake => between(Spot(x + 20, y + 46), Spot(x + 20, height), 6)
    :branch(edge) => between(Spot(x, y + 42), Spot(edge, y + 84), 0)
    :swing => between(Spot(x, y), Spot(x, 0), 1)
  }

  Footprint { solids: [body, plate], stem }
}

// This allows for all of its sway.
pub fn of_bough(bough: Bough) -> Footprint {
  Footprint {
    solids: [around(bough.center, bough.radius + bough.sway, bough.radius)],
    stem: between(bough.center, root_of(bough), 8 + bough.sway),
  }
}

fn Footprint.is_clear_of(self, area: Area) -> Bool {
  @solids.all(solid => solid.is_clear_of(area, elbow_room))
}

// The room that's been taken so far in one garden.
pub type Layout { path: List<Area>, taken: List<Footprint> = [] }

pub fn Layout.new(flight: Flight) -> Layout {
  steps = 160
  Layout {
    path: List.filled_by(
      steps,
      step => around(flight.pose_at(step * beats_per_dive / steps).position.spot(), 0, 0),
    ),
  }
}

pub fn Layout.has_room_for(self, thing: Footprint) -> Bool {
  for other in @taken {
    if not other.is_clear_of(thing.stem) or not thing.is_clear_of(other.stem) { return false }
    if not thing.solids.all(solid => other.is_clear_of(solid)) { return false }
  }

  thing.solids.all(
    solid => solid.is_in_picture() and @path.all(point => solid.is_clear_of(point, wing_room))
  )
}

pub fn Layout.add(edit self, take thing: Footprint) { @taken.push(thing) }
