// All that stands or moves in the kiln.
import browser

import ../rules/firing { Firing }
import ../rules/kiln { Kiln }
import ./cloud
import ./firebox
import ./portrait { Portrait }
import ./stage { Pen }

pub type Scene { portraits: List<Portrait>, puff: OffscreenCanvas }

pub fn Scene.new(kiln: Kiln) -> Scene {
  Scene {
    portraits: kiln.pots.map(pot => Portrait(pot, 92.0, stage.tilt)),
    puff: cloud.make_puff(),
  }
}

pub fn Scene.paint(edit self, pen: Pen, firing: Firing) {
  stage.begin(pen)
  for pot in firing.pots {
    stage.glow(pen, stage.on_floor(pot.center), F64(pot.radius) * stage.scale * 1.6, "0 0 0", 1.0)
  }

  firebox.paint_flames(pen, firing)
  firebox.paint_damper(pen, firing.tick)
  cloud.paint(pen, @puff, firing.wisps)
  for i, pot in firing.pots {
    @portraits[i].show(firing.coats[i])
    @portraits[i].draw(pen, stage.on_floor(pot.center), F64(pot.radius) * stage.scale)
  }
}
