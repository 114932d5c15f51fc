// All that stands or moves in the kiln.
import browser

import ../rules/firing { Firing }
import ../rules/kiln { Kiln }
import ./portrait { Portrait }
import ./stage { Pen }

pub type Scene { portraits: List<Portrait> }

pub fn Scene.new(kiln: Kiln) -> Scene {
  Scene { portraits: kiln.pots.map(pot => Portrait(pot, 92.0, stage.tilt)) }
}

pub fn Scene.paint(edit self, pen: Pen, firing: Firing) {
  stage.begin(pen)
  for i, pot in firing.pots {
    foot = stage.on_floor(pot.center)
    radius = F64(pot.radius) * stage.scale
    stage.glow(pen, foot, radius * 1.6, "0 0 0", 1.0)
    @portraits[i].show(firing.coats[i])
    @portraits[i].draw(pen, foot, radius)
  }
}
