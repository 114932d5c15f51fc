// A fired pot on its turntable.
import browser
import math { tau }

import ../rules/coat { Coat }
import ../rules/grading { Order }
import ../rules/pottery { Pot }
import ../rules/vector { Vector }
import ./guides
import ./lathe
import ./portrait { Portrait }
import ./stage { Pen }

pub const width = 400
pub const height = 484

const tilt = 0.24
const foot = Vector { x: 200.0, y: 376.0 }
const table_radius = 168.0

pub type Stand { portrait: Portrait, radius: F64, zoom: F64, order: Order, glaze: Coat }

// `zoom` is how many of the canvas's pixels there are to each unit of the drawing.
pub fn Stand.new(pot: Pot, order: Order, take glaze: Coat, zoom: F64) -> Stand {
  radius = 70.0 + F64(pot.disc.radius) / 10.0
  Stand { portrait: Portrait(pot, radius * zoom, tilt), radius, zoom, order, glaze }
}

// `turn` is in radians.
pub fn Stand.paint(edit self, pen: Pen, turn: F64) {
  pen.set_transform(@zoom, 0, 0, @zoom, 0, 0)
  pen.clear_rect(0, 0, width, height)
  paint_drum(pen, foot.y + 70.0, 96.0, 10.0, "#2a211e")
  paint_drum(pen, foot.y + 18.0, 30.0, 52.0, "#2a211e")
  paint_drum(pen, foot.y, table_radius, 16.0, "#4a3529")
  guides.paint_order(pen, @order, foot, table_radius - 16.0, tilt, turn: turn)
  for spread in 0..8 {
    fill_disc(pen, foot.y + 2.0, @radius * (0.6 + 0.06 * F64(spread)), "rgb(0 0 0 / 0.12)")
  }

  columns_turned = (turn / tau * lathe.columns).to_int_clamped()
  @portrait.show(@glaze, turn: u16(columns_turned.floor_mod(lathe.columns)))
  @portrait.draw(pen, foot, @radius)
}

fn paint_drum(pen: Pen, top: F64, radius: F64, depth: F64, top_color: Str) {
  side = pen.create_linear_gradient(foot.x - radius, 0, foot.x + radius, 0)
  side.add_color_stop(0, "#231814")
  side.add_color_stop(0.3, "#5d4638")
  side.add_color_stop(1, "#1a110e")
  pen.begin_path()
  pen.ellipse(foot.x, top + depth, radius, radius * tilt, 0, 0, tau / 2.0)
  pen.line_to(foot.x - radius, top)
  pen.line_to(foot.x + radius, top)
  pen.fill_style = side
  pen.fill()
  fill_disc(pen, top, radius, top_color)
}

fn fill_disc(pen: Pen, y: F64, radius: F64, color: Str) {
  pen.begin_path()
  pen.ellipse(foot.x, y, radius, radius * tilt, 0, 0, tau)
  pen.fill_style = color
  pen.fill()
}
