// All that stands or moves in the kiln.
import browser

import ../rules/firing { Firing }
import ../rules/forecast { Forecast }
import ../rules/grading { Order }
import ../rules/kiln { Kiln }
import ./cloud
import ./firebox
import ./guides
import ./portrait { Portrait }
import ./stage { Pen }

const forecast_wisps = 16

pub type Scene { orders: List<Order>, portraits: List<Portrait>, puff: OffscreenCanvas }

pub fn Scene.new(kiln: Kiln) -> Scene {
  Scene {
    orders: kiln.plan.orders,
    portraits: kiln.pots.map(pot => Portrait(pot, 92.0, stage.tilt)),
    puff: cloud.make_puff(),
  }
}

pub fn Scene.paint(edit self, pen: Pen, firing: Firing) {
  stage.begin(pen)
  for pot in firing.pots {
    stage.glow(pen, stage.on_floor(pot.center), F64(pot.radius) * stage.scale * 1.6, "0 0 0", 1.0)
  }

  firebox.paint_flames(pen, firing)
  if firing.scoops_left() > 0 { paint_forecast(pen, firing) }
  firebox.paint_damper(pen, firing.tick)
  cloud.paint(pen, @puff, firing.wisps)
  @paint_orders(pen, firing)
  for i, pot in firing.pots {
    @portraits[i].show(firing.coats[i])
    @portraits[i].draw(pen, stage.on_floor(pot.center), F64(pot.radius) * stage.scale)
  }

  // An order shows faintly through the pot that stands in front of it.
  pen.global_alpha = 0.3
  @paint_orders(pen, firing)
  pen.global_alpha = 1
}

fn paint_forecast(pen: Pen, firing: Firing) {
  forecast = Forecast(firing.pots, firing.tick, forecast_wisps)
  guides.paint_trails(pen, forecast.trails, firing.tick)
  for i, pot in firing.pots { guides.paint_landing(pen, pot, forecast.coats[i]) }
}

fn Scene.paint_orders(self, pen: Pen, firing: Firing) {
  for i, pot in firing.pots {
    radius = F64(pot.radius) * stage.scale + 20.0
    guides.paint_order(pen, @orders[i], stage.in_air(pot.center), radius, stage.tilt)
  }
}
