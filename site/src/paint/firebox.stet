// The flames, which lean with the damper and flare when they're salted, and the damper itself.
import browser

import ../rules/draft
import ../rules/firing { Firing }
import ../rules/geometry { Point, kiln_radius }
import ../rules/vector { Vector }
import ./stage { Pen }

const hinge = Point { x: 0, y: kiln_radius }
const widest_swing = 1.1
const flame_count = 22
const flame_ticks = 44
const flare_ticks = 40

pub fn paint_flames(pen: Pen, firing: Firing) {
  since_throw = firing.throws.last().map(tick => firing.tick - tick) else flare_ticks
  flare = max(0.0, 1.0 - F64(since_throw) / flare_ticks)
  base = stage.on_floor(hinge)
  pen.save()
  pen.global_composite_operation = :lighter
  for flame in 0..flame_count {
    age = F64((firing.tick + flame * flame_ticks / flame_count) % flame_ticks) / flame_ticks
    across = F64(flame * 9 % flame_count) / flame_count - 0.48
    at = Vector {
      x: base.x + across * 210.0 * (1.0 - 0.6 * age) + draft.swing(firing.tick) * 90.0 * age * age,
      y: base.y + 20.0 - age * (95.0 + 50.0 * flare),
    }

    stage.glow(pen, at, 62.0 - 26.0 * age, "255 {150.0 - 70.0 * age} 25", 1.5 * age * (1.0 - age))
  }

  if flare > 0.0 {
    stage.glow(pen, stage.raised(base, 70.0), 200.0, "255 214 80", flare * flare)
  }

  pen.restore()
}

pub fn paint_damper(pen: Pen, tick: Int) {
  at = stage.on_floor(hinge)

  // Layers, from the floor up, give the blade its height.
  for layer in 0..=8 {
    pen.save()
    pen.transform(1, 0, 0, stage.tilt, at.x, at.y + 6.0 - 2.0 * F64(layer))
    pen.rotate(draft.swing(tick) * widest_swing)
    pen.begin_path()
    pen.move_to(0, -98)
    pen.arc(0, 0, 15, -0.15, 3.29)
    pen.fill_style = if layer == 8 { "#57504f" } else { "#1c1313" }
    pen.fill()
    pen.restore()
  }

  stage.trace_ring(pen, stage.raised(at, 10.0), 6.0)
  pen.fill_style = "#e9b465"
  pen.fill()
}
