// The marks that help the player to aim: each pot's order, and where the next scoop would go.
import browser

import ../rules/coat { Coat, strip_angle, strip_count }
import ../rules/geometry { Disc, Point }
import ../rules/grading { Order }
import ../rules/vector { Vector }
import ./stage { Pen }

const gloss_color = "#52e5d0"
const bare_color = "#ff8d8d"

pub fn paint_trails(pen: Pen, trails: [List<Point>], tick: Int) {
  pen.save()
  pen.global_composite_operation = :lighter
  pen.line_join = :bevel
  for number, trail in trails {
    pen.begin_path()
    for point in trail {
      at = stage.in_draft(point)
      pen.line_to(at.x, at.y)
    }

    // Faint, wide strokes add up to a river of heat, and bright dashes run along it.
    if number < trails.size / 2 {
      pen.stroke_style = "rgb(255 120 30 / 0.065)"
      pen.line_width = 18 + number % 4 * 7
      pen.set_line_dash(List<Int>())
      pen.stroke()
    }

    pen.stroke_style = "rgb(255 {160 + number % 4 * 20} 80 / 0.24)"
    pen.line_width = 1.6
    pen.set_line_dash([30 + number % 5 * 10, 60])
    pen.line_dash_offset = number * 37 - tick * 3
    pen.stroke()
  }

  pen.restore()
}

// Lights up the strips that a scoop would reach, more brightly the more that it would leave there.
pub fn paint_landing(pen: Pen, pot: Disc, glaze: Coat) {
  radius = F64(pot.radius) * stage.scale + 31.0
  for strip in 0..strip_count {
    // A forecast has few wisps, so it's evened out between neighbors.
    grains = [strip - 1, strip, strip + 1].sum(near => glaze[near.floor_mod(strip_count)]) / 3
    if grains < coat.thin_from / 2 { continue }
    strength = min(1.0, F64(grains) / (2 * coat.gloss_from))
    pen.stroke_style = "rgb(255 246 214 / {0.15 + 0.85 * strength})"
    pen.line_width = 2.0 + 7.0 * strength
    stage.trace_ring(
      pen,
      stage.in_air(pot.center),
      radius,
      strip_angle(strip),
      strip_angle(strip + 1),
    )
    pen.stroke()
  }
}

// Draws a solid band where gloss is wanted, and dots where the clay should stay bare.
pub fn paint_order(pen: Pen, order: Order, at: Vector, radius: F64, tilt: F64, turn: F64 = 0.0) {
  pen.save()
  pen.line_cap = :round
  pen.line_width = 5.5
  for wish in [grading.Wish.gloss, grading.Wish.bare] {
    pen.begin_path()
    for strip in 0..strip_count {
      if order.wish_for(strip) != wish { continue }
      inset = if wish == :gloss { 0.0 } else { 0.48 * strip_angle(1) }
      (from, to) = (strip_angle(strip) + inset - turn, strip_angle(strip + 1) - inset - turn)
      pen.move_to(at.x + radius * from.cos(), at.y + radius * tilt * from.sin())
      pen.ellipse(at.x, at.y, radius, radius * tilt, 0, from, to)
    }

    pen.stroke_style = if wish == :gloss { gloss_color } else { bare_color }
    pen.stroke()
  }

  pen.restore()
}
