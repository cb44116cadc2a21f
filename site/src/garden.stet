// A garden is one day's puzzle: a loop to fly, birds who watch it, and leaves in between.
import math { pi }
import ./flight { Flight, beats_per_dive }
import ./leaves { Clump }
import ./optics { Hue }
import ./plane { Spot, Vector }
import ./scene { Scene }

const beats_per_sway = 11_000.0

pub type Role = admirer(favorite: Hue) | rival

// The perch is the spot where the watcher's eye is.
pub data Watcher { name: Text, role: Role, perch: Spot }

// The wind carries a bough's leaves as far as `sway` to each side.
pub data Bough { center: Spot, radius: Int, sway: Int = 0 }

pub data Garden {
  name: Text,
  advice: Text,
  dives: Int,
  flight: Flight,
  watchers: List<Watcher>,
  boughs: List<Bough> = [],
  // The color of its hills.
  haze: Int = 0x3f6f80,
} where dives >= 1

pub fn Garden.sunset(self) -> Int { @dives * beats_per_dive }

// How much of the day has passed, from 0 to 1.
pub fn Garden.hour_at(self, beat: Int) -> F64 { F64(beat) / F64(@sunset()) }

pub fn Garden.scene_at(self, beat: Int) -> Scene {
  Scene {
    sun: sun_at(@hour_at(beat)),
    bird: @flight.pose_at(beat),
    clumps: @boughs.map(bough => bough.clump_at(beat)),
  }
}

pub fn sun_at(hour: F64) -> Vector {
  Vector(60.0 + 880.0 * hour, 190.0 - 140.0 * (pi * hour).sin())
}

pub fn Bough.clump_at(self, beat: Int) -> Clump {
  drift = F64(@sway) * (2.0 * pi * F64(beat) / beats_per_sway).sin()
  Clump { center: (@center.vector() + Vector(drift, 0.0)).spot(), radius: @radius }
}
