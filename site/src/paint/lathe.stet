// Works out which part of a pot each pixel shows, and how it's lit. A pot is round, so none of that
// changes as it turns, and it only has to be done once.
import math { tau }

import ../rules/pottery { Form }

// The pot's surface is divided into upright columns, and into rows from the foot up.
pub const columns = 720
pub const rows = 240

const slices = 400
const lip_width = 0.11

// Lengths are in the pot's greatest radius. The radii are evenly spaced from the foot to the lip.
data Profile { height: F64, radii: List<F64> }

fn profile_of(form: Form) -> Profile {
  match form {
    :bottle => Profile { height: 2.5, radii: [0.55, 0.85, 1.0, 0.97, 0.75, 0.36, 0.22, 0.3] }
    :jar => Profile { height: 1.9, radii: [0.5, 0.8, 0.96, 1.0, 0.94, 0.76, 0.5, 0.52] }
    :vase => Profile { height: 2.4, radii: [0.48, 0.6, 0.78, 0.93, 1.0, 0.87, 0.4, 0.42] }
    :gourd => Profile { height: 2.5, radii: [0.58, 0.93, 1.0, 0.84, 0.52, 0.62, 0.57, 0.3, 0.27] }
    :crock => Profile { height: 1.75, radii: [0.76, 0.9, 0.98, 1.0, 0.97, 0.88, 0.7, 0.73] }
    :urn => Profile { height: 2.3, radii: [0.58, 0.52, 0.83, 0.99, 0.98, 0.78, 0.48, 0.46, 0.6] }
    :flask => Profile { height: 2.2, radii: [0.82, 1.0, 0.96, 0.82, 0.62, 0.42, 0.32, 0.44] }
  }
}

// Follows a smooth curve through the radii. `level` runs from 0 at the foot to 1 at the lip.
fn Profile.radius_at(self, level: F64) -> F64 {
  last = @radii.size - 1
  index = (level * F64(last)).to_int_clamped(0, last - 1)
  t = level * F64(last) - F64(index)
  (from, to) = (@radii[index], @radii[index + 1])
  slope_from = (to - @radii[max(index - 1, 0)]) / 2.0
  slope_to = (@radii[min(index + 2, last)] - from) / 2.0
  bend = t * (1.0 - t) * (slope_from * (1.0 - t) - slope_to * t)
  from + (to - from) * t * t * (3.0 - 2.0 * t) + bend
}

// One pixel of a pot. `light` is 128 where a color shows as it is, and `glare` is 255 where a
// glossy surface would mirror a lamp.
data Dot { column: u16, row: u8, light: u8, glare: u8 }

// These stand in for a row, where a pixel shows the dark inside of the pot or misses it altogether.
pub const inside = 254
pub const outside = 255

// `foot` is how far down the picture the middle of the pot's base is. Each part of the dots has a
// list of its own, which a browser reads several times as fast as a list of records.
pub data Shape {
  width: Int,
  height: Int,
  foot: F64,
  columns: List<u16>,
  rows: List<u8>,
  lights: List<u8>,
  glares: List<u8>,
}

fn Shape.new(width: Int, height: Int, foot: F64) -> Shape {
  size = width * height
  Shape {
    width,
    height,
    foot,
    columns: List.filled(size, u16(0)),
    rows: List.filled(size, u8(outside)),
    lights: List.filled(size, u8(0)),
    glares: List.filled(size, u8(0)),
  }
}

fn Shape.set(edit self, pixel: Int, dot: Dot) {
  @columns[pixel] = dot.column
  @rows[pixel] = dot.row
  @lights[pixel] = dot.light
  @glares[pixel] = dot.glare
}

data Slice { level: F64, radius: F64, slope: F64 }

fn Profile.slices_from_lip(self) -> List<Slice> {
  List.filled_by(slices + 1, i => {
    level = 1.0 - F64(i) / slices
    slope = (@radius_at(level + 0.02) - @radius_at(level - 0.02)) / (0.04 * @height)

    // The potter's fingers leave shallow rings.
    Slice { level, radius: @radius_at(level), slope: slope + 0.035 * (level * 120.0).sin() }
  })
}

// `radius` is in pixels, and `tilt` is the sine of the angle at which the pot is looked down on.
pub fn shape_of(form: Form, radius: F64, tilt: F64) -> Shape {
  profile = profile_of(form)
  rise = profile.height * radius * (1.0 - tilt * tilt).sqrt()
  foot = rise + radius * tilt
  var shape = Shape(whole(2.1 * radius), whole(foot + radius * tilt) + 1, foot)
  stack = profile.slices_from_lip()
  for x in 0..shape.width {
    across = (F64(x) + 0.5 - F64(shape.width) / 2.0) / radius

    // Each slice shows only where those above it haven't hidden it.
    var last_top = 0, last_bottom = 0
    for slice in stack {
      if across.abs() >= slice.radius { continue }
      middle = foot - slice.level * rise
      half = (slice.radius * slice.radius - across * across).sqrt() * radius * tilt
      (top, bottom) = (whole(middle - half), whole(middle + half))
      for (from, to) in [(top, min(bottom, last_top)), (max(top, last_bottom), bottom)] {
        for y in from..to {
          pixel = y * shape.width + x
          forward = (F64(y) + 0.5 - middle) / (radius * tilt)
          if shape.rows[pixel] == outside { shape.set(pixel, dot_at(slice, across, forward, tilt)) }
        }
      }

      last_top = top
      last_bottom = bottom
    }
  }

  shape
}

pub fn byte(value: F64) -> u8 { u8(value.to_int_clamped(0, 255)) }

fn whole(pixels: F64) -> Int { pixels.round().to_int_clamped() }

fn dot_at(slice: Slice, across: F64, forward: F64, tilt: F64) -> Dot {
  distance = max(0.001, (across * across + forward * forward).sqrt())
  inset = (slice.radius - distance) / lip_width
  column = u16(whole(forward.atan2(across) / tau * columns).floor_mod(columns))
  row = byte(slice.level * (rows - 1))
  is_top = slice.level == 1.0
  if is_top and inset > 1.0 {
    light = 18.0 + (13.0 * across - 20.0 * forward) / slice.radius
    return Dot { column, row: inside, light: byte(max(4.0, light)), glare: 0 }
  }

  (outward, up) = if is_top { (1.2 - 2.4 * inset, 1.0) } else { (1.0, -slice.slope) }
  (light, glare) = lighting(outward * across / distance, up, outward * forward / distance, tilt)
  foot_shadow = min(1.0, 0.62 + 1.6 * slice.level)
  Dot { column, row, light: byte(128.0 * light * foot_shadow), glare: byte(255.0 * glare) }
}

// The light and glare on a surface that faces this way. There's a lamp high on the left, and a
// weaker one on the right.
fn lighting(right: F64, up: F64, forward: F64, tilt: F64) -> (F64, F64) {
  length = (right * right + up * up + forward * forward).sqrt()
  level_gaze = (1.0 - tilt * tilt).sqrt()
  x = right / length
  y = (up * level_gaze - forward * tilt) / length
  z = (up * tilt + forward * level_gaze) / length
  lamp_height = 0.62 - tilt
  light = 0.3 + 0.74 * max(0.0, -0.48 * x + lamp_height * y + 0.78 * z) + 0.24 * max(0.0, x)
  main_glare = max(0.0, -0.33 * x + 0.5 * lamp_height * y + 0.93 * z).powi(36)
  side_glare = max(0.0, 0.8 * x + 0.15 * y + 0.58 * z).powi(26)
  (light, main_glare + 0.5 * side_glare)
}
