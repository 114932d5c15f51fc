// All that stands or moves in the kiln.
import browser

import ../rules/firing { Firing }
import ../rules/forecast { Forecast }
import ../rules/geometry { Disc, Point }
import ../rules/grading { Order }
import ../rules/kiln { Kiln }
import ../rules/setting { Setting }
import ./cloud
import ./firebox
import ./guides
import ./portrait { Portrait }
import ./stage { Pen }

const forecast_wisps = 16

// How far above the floor a carried pot is drawn.
const carrying_height = 14.0

// The pot that the player's hand is on, and whether it would fit where it's being carried.
pub data Grip { index: Int, carried_to: Point?, fits: Bool }

pub type Scene { portraits: List<Portrait>, puff: OffscreenCanvas }

pub fn Scene.new(kiln: Kiln) -> Scene {
  Scene {
    portraits: kiln.pots.map(pot => Portrait(pot, 92.0, stage.tilt)),
    puff: cloud.make_puff(),
  }
}

pub fn Scene.paint(
  edit self,
  pen: Pen,
  firing: Firing,
  setting: Setting,
  orders: [Order],
  grip: Grip?,
) {
  stage.begin(pen)
  var shown = firing.pots, lifted: Int? = none
  if grip is some(held) and held.carried_to is some(at) {
    shown[held.index].center = at
    lifted = held.index
  }

  for pot in shown {
    stage.glow(pen, stage.on_floor(pot.center), F64(pot.radius) * stage.scale * 1.6, "0 0 0", 1.0)
  }

  for i, place in setting.places {
    if shown[i] != place.home { guides.paint_home(pen, place.home) }
  }

  if grip is some(held) and lifted is none { guides.paint_choice(pen, shown[held.index]) }
  firebox.paint_flames(pen, firing)
  if firing.scoops_left() > 0 { paint_forecast(pen, firing) }
  firebox.paint_damper(pen, firing.tick)
  cloud.paint(pen, @puff, firing.wisps)
  paint_orders(pen, shown, orders)

  // Pots are painted from the back to the front, and one that's carried passes over them all.
  indexes = List.filled_by(shown.size, i => i)
  for i in indexes.sorted_by(index => (lifted == index, shown[index].center.y)) {
    @portraits[i].show(firing.coats[i])
    if lifted == i and grip is some(held) {
      // The draft still goes round the place that it was lifted from.
      pen.global_alpha = 0.25
      @draw_pot(pen, i, firing.pots[i], 0.0)
      pen.global_alpha = 1
      guides.paint_fit(pen, shown[i], held.fits)
    }

    @draw_pot(pen, i, shown[i], if lifted == i { carrying_height } else { 0.0 })
  }

  // An order shows faintly through the pot that stands in front of it.
  pen.global_alpha = 0.3
  paint_orders(pen, shown, orders)
  pen.global_alpha = 1
}

fn Scene.draw_pot(self, pen: Pen, index: Int, pot: Disc, rise: F64) {
  foot = stage.raised(stage.on_floor(pot.center), rise)
  @portraits[index].draw(pen, foot, F64(pot.radius) * stage.scale)
}

fn paint_forecast(pen: Pen, firing: Firing) {
  forecast = Forecast(firing.pots, firing.tick, forecast_wisps)
  guides.paint_trails(pen, forecast.trails, firing.tick)
  for i, pot in firing.pots { guides.paint_landing(pen, pot, forecast.coats[i]) }
}

fn paint_orders(pen: Pen, pots: [Disc], orders: [Order]) {
  for i, pot in pots {
    radius = F64(pot.radius) * stage.scale + 20.0
    guides.paint_order(pen, orders[i], stage.in_air(pot.center), radius, stage.tilt)
  }
}
