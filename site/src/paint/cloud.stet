// The vapor. Each wisp is a soft puff that fades as it gives up its load.
import browser

import ../rules/vapor { Wisp }
import ../rules/vector
import ./stage { Pen }

const puff_size = 64

// Half of the wisps look as good as all of them, and take half as long to draw.
const wisps_drawn = vapor.wisps_per_scoop / 2

pub fn make_puff() -> OffscreenCanvas {
  puff = OffscreenCanvas(puff_size, puff_size)
  paint_puff(puff)
  puff.on_contextrestored(_ => paint_puff(puff))
  puff
}

fn paint_puff(puff: OffscreenCanvas) {
  pen = puff.get_context("2d") else panic("the puff has a 2D context")
  middle = puff_size / 2
  fade = pen.create_radial_gradient(middle, middle, 0, middle, middle, middle)
  fade.add_color_stop(0, "rgb(240 248 255)")
  fade.add_color_stop(0.4, "rgb(225 238 255 / 0.45)")
  fade.add_color_stop(1, "rgb(215 230 255 / 0)")
  pen.fill_style = fade
  pen.fill_rect(0, 0, puff_size, puff_size)
}

pub fn paint(pen: Pen, puff: OffscreenCanvas, wisps: [Wisp]) {
  pen.fill_style = "white"
  for wisp in wisps {
    if wisp.number < wisps_drawn and wisp.is_airborne() and wisp.has_risen() {
      paint_wisp(pen, puff, wisp)
    }
  }

  pen.global_alpha = 1
}

fn paint_wisp(pen: Pen, puff: OffscreenCanvas, wisp: Wisp) {
  at = stage.in_draft(wisp.at)
  size = stage.buoyancy(wisp.at) * min(14.0 + F64(wisp.age), 24.0 + 10.0 * F64(wisp.number % 5))
  fullness = F64(wisp.load) / vapor.grains_per_wisp
  pen.global_alpha = 0.28 * fullness.pow(0.65)

  // It's drawn out along the way that it's going.
  heading = vector.between(wisp.last_at, wisp.at)
  pen.save()
  pen.transform(1, 0, 0, stage.tilt, at.x, at.y)
  pen.rotate(heading.y.atan2(heading.x))
  pen.draw_image(puff, -size, -size / 2.0, 2.0 * size, size)
  pen.restore()
  if wisp.number % 3 == 0 {
    pen.global_alpha = fullness * (0.5 + 0.5 * (F64(wisp.age + 7 * wisp.number) / 4.0).sin())
    pen.fill_rect(at.x - 1.0, at.y - 1.0, 2, 2)
  }
}
