// Where everything is at one instant, and what a spread throat would look like from each perch.
import ./angles { Bearing }
import ./flight { Pose }
import ./leaves { Clump }
import ./optics { Hue, Lighting }
import ./plane { Spot, Vector }

pub data Scene { sun: Vector, bird: Pose, clumps: List<Clump> }

pub type Sight = black | leaves | color(Hue)

// His throat faces the way that he's flying.
pub fn Scene.lighting(self) -> Lighting {
  Lighting { sun: (@sun - @bird.position).bearing(), feathers: @bird.velocity.bearing() }
}

pub fn Scene.hue_toward(self, perch: Spot) -> Hue? {
  @lighting().hue_toward((perch.vector() - @bird.position).bearing())
}

pub fn Scene.sight_from(self, perch: Spot) -> Sight {
  spec is_hidden = any clump in @clumps { clump.blocks(@bird.position.spot(), perch) }
  claim (result == :leaves) == is_hidden
  claim every hue: Hue {
    (result == :color(hue)) == (not is_hidden and hue_by_the_rule(self, perch) == hue)
  }

  throat = @bird.position.spot()
  if @clumps.any(clump => clump.blocks(throat, perch)) { return :leaves }
  hue = @hue_toward(perch) else return :black
  :color(hue)
}

// All three directions are taken at his throat: toward the sun, along his flight, and toward the
// watcher's eye.
spec fn hue_by_the_rule(scene: Scene, perch: Spot) -> Hue? {
  (throat, heading) = (scene.bird.position, scene.bird.velocity)
  lighting = Lighting {
    sun: direction_of(scene.sun.x - throat.x, scene.sun.y - throat.y),
    feathers: direction_of(heading.x, heading.y),
  }

  lighting.hue_toward(direction_of(F64(perch.x) - throat.x, F64(perch.y) - throat.y))
}

spec fn direction_of(rightward: F64, downward: F64) -> Bearing {
  angles.from_radians(downward.atan2(rightward))
}
