// Where everything is at one instant, and what a spread throat would look like from each perch.
import ./flight { Pose }
import ./leaves { Clump }
import ./optics { Hue, Lighting }
import ./plane { Spot, Vector }

pub data Scene { sun: Vector, bird: Pose, clumps: List<Clump> }

pub type Sight = black | leaves | color(Hue)

// His throat faces the way that he's flying.
pub fn Scene.lighting(self) -> Lighting {
  Lighting { sun: (@sun - @bird.position).bearing(), feathers: @bird.velocity.bearing() }
}

pub fn Scene.hue_toward(self, perch: Spot) -> Hue? {
  @lighting().hue_toward((perch.vector() - @bird.position).bearing())
}

pub fn Scene.sight_from(self, perch: Spot) -> Sight {
  spec is_hidden = any clump in @clumps { clump.blocks(@bird.position.spot(), perch) }
  claim (result == :leaves) == is_hidden
  claim every hue: Hue {
    (result == :color(hue)) == (not is_hidden and @hue_toward(perch) == hue)
  }

  throat = @bird.position.spot()
  if @clumps.any(clump => clump.blocks(throat, perch)) { return :leaves }
  hue = @hue_toward(perch) else return :black
  :color(hue)
}
