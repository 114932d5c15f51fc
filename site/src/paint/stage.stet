// How the kiln appears on its canvas. The player looks down at it from a little to the front.
import browser
import math { tau }

import ../rules/draft
import ../rules/geometry { Point }
import ../rules/vector { Vector }

pub type Pen = CanvasRenderingContext2D

pub const width = 1000.0
pub const height = 900.0

// The length on the canvas of one of the kiln's units.
pub const scale = 0.089

// The sine of the angle at which the player looks down. It flattens each circle into an ellipse.
pub const tilt = 0.8

pub const center = Vector { x: 500.0, y: 456.0 }

// Vapor is drawn this far above the floor, about level with the pots' bellies.
pub const lift = 26.0

pub fn on_floor(point: Point) -> Vector {
  Vector { x: center.x + F64(point.x) * scale, y: center.y + F64(point.y) * scale * tilt }
}

pub fn in_air(point: Point) -> Vector { raised(on_floor(point), lift) }

// This is 1 for most of the kiln, and falls toward 0 as the flue draws the air down.
pub fn buoyancy(point: Point) -> F64 {
  min(1.0, vector.between(point, draft.flue.center).length() / 1100.0)
}

pub fn in_draft(point: Point) -> Vector { raised(on_floor(point), lift * buoyancy(point).powi(2)) }

pub fn raised(at: Vector, rise: F64) -> Vector { Vector { x: at.x, y: at.y - rise } }

// Begins a path around a level circle, or part of one.
pub fn trace_ring(pen: Pen, at: Vector, radius: F64, from: F64 = 0.0, to: F64 = tau) {
  pen.begin_path()
  pen.ellipse(at.x, at.y, radius, radius * tilt, 0, from, to)
}

// Fills a level circle with a color, such as "255 128 0", that fades toward its edge.
pub fn glow(pen: Pen, at: Vector, radius: F64, color: Str, opacity: F64) {
  fade = pen.create_radial_gradient(0, 0, 0, 0, 0, radius)
  fade.add_color_stop(0, "rgb({color} / {opacity})")
  fade.add_color_stop(0.5, "rgb({color} / {opacity * 0.4})")
  fade.add_color_stop(1, "rgb({color} / 0)")
  pen.save()
  pen.transform(1, 0, 0, tilt, at.x, at.y)
  pen.fill_style = fade
  pen.fill_rect(-radius, -radius, 2.0 * radius, 2.0 * radius)
  pen.restore()
}

// Wipes the canvas, and fits the stage to it.
pub fn begin(pen: Pen) {
  zoom = F64(pen.canvas.width) / width
  pen.set_transform(zoom, 0, 0, zoom, 0, 0)
  pen.clear_rect(0, 0, width, height)
}
