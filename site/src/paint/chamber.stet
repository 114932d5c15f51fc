// The kiln's brickwork, which is painted once and lies behind all that moves.
import browser
import math { pi, tau }
import random { Rng }

import ../rules/draft
import ../rules/geometry { kiln_radius }
import ../rules/vector { Vector }
import ./stage { Pen, tilt }

const radius = F64(kiln_radius) * stage.scale
const wall_thickness = 50.0
const course_height = 13.0
const courses = 3
const bricks_per_course = 44

// The wall is open over the firebox, for this many bricks on each side of the middle.
const mouth_bricks = 2

pub fn paint(pen: Pen) {
  var rng = random.new(1)
  stage.begin(pen)
  paint_wall_face(pen, edit rng, radius, pi - 0.3, tau + 0.3, lightness: 21.0)
  paint_hearth(pen, edit rng)
  paint_floor(pen, edit rng)
  paint_flue(pen)
  paint_wall_top(pen, edit rng)
}

fn paint_floor(pen: Pen, edit rng: Rng) {
  pen.save()
  stage.trace_ring(pen, stage.center, radius)
  pen.clip()
  pen.fill_style = "#220b07"
  pen.fill()
  for row in 0..28 {
    for column in 0..15 {
      pen.fill_style = brick_color(edit rng, 12.5)
      pen.fill_rect(column * 74 - row % 2 * 37, row * 32, 72, 30)
    }
  }

  stage.glow(pen, stage.on_floor(draft.firebox.center), 820.0, "235 80 15", 0.42)
  pen.shadow_color = "black"
  pen.shadow_blur = 70
  pen.line_width = 40
  stage.trace_ring(pen, stage.center, radius + 20.0)
  pen.stroke()
  pen.restore()
}

fn paint_flue(pen: Pen) {
  at = stage.on_floor(draft.flue.center)
  pen.save()
  stage.trace_ring(pen, at, F64(draft.flue.radius) * stage.scale + 4.0)
  pen.fill_style = "#080303"
  pen.fill()
  pen.stroke_style = "#68321f"
  pen.line_width = 7
  pen.stroke()
  pen.clip()
  pen.fill_style = "#3d1b11"
  for bar in -2..=2 {
    pen.fill_rect(at.x + F64(bar) * 14.0 - 2.0, at.y - 40.0, 4, 80)
  }

  pen.restore()
}

fn paint_hearth(pen: Pen, edit rng: Rng) {
  hearth = Vector { x: stage.center.x, y: stage.center.y + radius * tilt + 8.0 }
  for _ in 0..260 {
    offset = vector.toward(rng.float() * tau).times(rng.float().sqrt())
    heat = (1.0 - offset.length()) * 0.7 + rng.float() * 0.3
    coal = hearth.plus(Vector { x: offset.x * 135.0, y: offset.y * 42.0 })
    stage.trace_ring(pen, coal, 6.0 + rng.float() * 7.0)
    fill_with_mortar(pen, "hsl({8.0 + heat * 38.0} 95% {12.0 + heat * 55.0}%)")
  }
}

// Paints the upright face of the wall, between two angles.
fn paint_wall_face(pen: Pen, edit rng: Rng, distance: F64, from: F64, to: F64, lightness: F64) {
  for course in 0..courses {
    low = stage.center.y - F64(course) * course_height
    for brick in -2..bricks_per_course + 2 {
      place = F64(brick) + F64(course % 2) / 2.0
      (start, end) = (max(from, brick_angle(place)), min(to, brick_angle(place + 1.0)))
      if start >= end { continue }
      pen.begin_path()
      pen.ellipse(stage.center.x, low, distance, distance * tilt, 0, start, end)
      pen.ellipse(
        stage.center.x,
        low - course_height,
        distance,
        distance * tilt,
        0,
        end,
        start,
        true,
      )
      fill_with_mortar(pen, brick_color(edit rng, lightness - F64(course) * 0.8))
    }
  }
}

fn paint_wall_top(pen: Pen, edit rng: Rng) {
  outer = radius + wall_thickness
  mouth = brick_angle(mouth_bricks)
  paint_wall_face(pen, edit rng, outer, 0.0, pi / 2.0 - mouth, lightness: 9.0)
  paint_wall_face(pen, edit rng, outer, pi / 2.0 + mouth, pi, lightness: 9.0)

  top = stage.raised(stage.center, courses * course_height)
  for brick in mouth_bricks..bricks_per_course - mouth_bricks {
    start = pi / 2.0 + brick_angle(F64(brick))
    end = start + brick_angle(1.0)
    pen.begin_path()
    pen.ellipse(top.x, top.y, outer, outer * tilt, 0, start, end)
    pen.ellipse(top.x, top.y, radius, radius * tilt, 0, end, start, true)
    fill_with_mortar(pen, "hsl({18.0 + rng.float() * 8.0} 28% {19.0 + rng.float() * 6.0}%)")
  }
}

fn brick_angle(bricks: F64) -> F64 { bricks * tau / bricks_per_course }

fn brick_color(edit rng: Rng, lightness: F64) -> Text {
  "hsl({9.0 + rng.float() * 7.0} 55% {lightness + rng.float() * 3.0}%)"
}

fn fill_with_mortar(pen: Pen, color: Str) {
  pen.fill_style = color
  pen.fill()
  pen.stroke_style = "rgb(22 9 6 / 0.8)"
  pen.line_width = 2
  pen.stroke()
}
