// The marks that help the player to aim: each pot's order, and where the next scoop would go.
import browser

import ../rules/coat { Coat, strip_angle, strip_count }
import ../rules/geometry { Disc, Point }
import ../rules/grading { Order }
import ../rules/vector { Vector }
import ./stage { Pen }

const gloss_color = "#52e5d0"
const bare_color = "#ff8d8d"

pub fn paint_trails(pen: Pen, trails: [List<Point>], tick: Int) {
  pen.save()
  pen.global_composite_operation = :lighter
  pen.line_join = :bevel
  for number, trail in trails {
    pen.begin_path()
    for point in trail {
      at = stage.in_draft(point)
      pen.line_to(at.x, at.y)
    }

    // Faint, wide strokes add up to a river of heat, and bright dashes run along it.
    if number < trails.size / 2 {
      pen.stroke_style = "rgb(255 120 30 / 0.065)"
      pen.line_width = 18 + number % 4 * 7
      pen.set_line_dash(List<Int>())
      pen.stroke()
    }

    pen.stroke_style = "rgb(255 {160 + number % 4 * 20} 80 / 0.24)"
    pen.line_width = 1.6
    pen.set_line_dash([30 + number % 5 * 10, 60])
    pen.line_dash_offset = number * 37 - tick * 3
    pen.stroke()
  }

  pen.restore()
}

// Lights up the strips that a scoop would reach, more brightly the more that it would leave there.
pub fn paint_landing(pen: Pen, pot: Disc, glaze: Coat) {
  radius = F64(pot.radius) * stage.scale + 31.0
  for strip in 0..strip_count {
    // A forecast has few wisps, so it's evened out between neighbors.
    grains = [strip - 1, strip, strip + 1].sum(near => glaze[near.floor_mod(strip_count)]) / 3
    if grains < coat.thin_from / 2 { continue }
    strength = min(1.0, F64(grains) / (2 * coat.gloss_from))
    pen.stroke_style = "rgb(255 246 214 / {0.15 + 0.85 * strength})"
    pen.line_width = 2.0 + 7.0 * strength
    stage.trace_ring(
      pen,
      stage.in_air(pot.center),
      radius,
      strip_angle(strip),
      strip_angle(strip + 1),
    )
    pen.stroke()
  }
}

// Draws a solid band where gloss is wanted, and dots where the clay should stay bare.
pub fn paint_order(pen: Pen, order: Order, at: Vector, radius: F64, tilt: F64, turn: F64 = 0.0) {
  pen.save()
  pen.line_cap = :round
  pen.line_width = 5.5
  for wish in [grading.Wish.gloss, grading.Wish.bare] {
    pen.begin_path()
    for strip in 0..strip_count {
      if order.wish_for(strip) != wish { continue }
      inset = if wish == :gloss { 0.0 } else { 0.48 * strip_angle(1) }
      (from, to) = (strip_angle(strip) + inset - turn, strip_angle(strip + 1) - inset - turn)
      pen.move_to(at.x + radius * from.cos(), at.y + radius * tilt * from.sin())
      pen.ellipse(at.x, at.y, radius, radius * tilt, 0, from, to)
    }

    pen.stroke_style = if wish == :gloss { gloss_color } else { bare_color }
    pen.stroke()
  }

  pen.restore()
}

// Marks a pot's own place, while it's away.
pub fn paint_home(pen: Pen, home: Disc) {
  pen.save()
  pen.set_line_dash([10, 8])
  pen.line_width = 3.5
  pen.stroke_style = "#e9d5bd"
  stage.trace_ring(pen, stage.on_floor(home.center), F64(home.radius) * stage.scale)
  pen.stroke()
  pen.restore()
}

// Lights the floor around the pot that the controls would turn.
pub fn paint_choice(pen: Pen, pot: Disc) {
  stage.trace_ring(pen, stage.in_air(pot.center), F64(pot.radius) * stage.scale + 42.0)
  pen.fill_style = "rgb(255 207 92 / 0.16)"
  pen.fill()
  pen.line_width = 2.5
  pen.stroke_style = "#ffcf5c"
  pen.stroke()
}

// The floor under a carried pot is green if it would fit there, and otherwise red and crossed out.
pub fn paint_fit(pen: Pen, pot: Disc, fits: Bool) {
  (at, radius) = (stage.on_floor(pot.center), F64(pot.radius) * stage.scale + 42.0)
  color = if fits { "110 230 130" } else { "255 70 60" }
  stage.trace_ring(pen, at, radius)
  pen.fill_style = "rgb({color} / 0.4)"
  pen.fill()
  if not fits {
    for across in [-0.7 * radius, 0.7 * radius] {
      pen.move_to(at.x - across, at.y - 0.7 * radius * stage.tilt)
      pen.line_to(at.x + across, at.y + 0.7 * radius * stage.tilt)
    }
  }

  pen.line_width = 5
  pen.stroke_style = "rgb({color})"
  pen.stroke()
}
