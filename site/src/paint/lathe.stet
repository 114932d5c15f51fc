// Works out which part of a pot each pixel shows, and how it's lit. A pot is round, so none of that
// changes as it turns, and it only has to be done once.
import math { tau }

import ../rules/setting { Form }

// The pot's surface is divided into this many upright columns.
pub const columns = 720

const slices = 400
const lip_width = 0.11

// Lengths are in the pot's greatest radius. The radii are evenly spaced from the foot to the lip.
data Profile { height: F64, radii: List<F64> }

fn profile_of(form: Form) -> Profile {
  match form {
    :bottle => Profile { height: 2.5, radii: [0.55, 0.85, 1.0, 0.97, 0.75, 0.36, 0.22, 0.3] }
    :jar => Profile { height: 1.9, radii: [0.5, 0.8, 0.96, 1.0, 0.94, 0.76, 0.5, 0.52] }
    :vase => Profile { height: 2.4, radii: [0.48, 0.6, 0.78, 0.93, 1.0, 0.87, 0.4, 0.42] }
    :gourd => Profile { height: 2.5, radii: [0.58, 0.93, 1.0, 0.84, 0.52, 0.62, 0.57, 0.3, 0.27] }
    :crock => Profile { height: 1.75, radii: [0.76, 0.9, 0.98, 1.0, 0.97, 0.88, 0.7, 0.73] }
    :urn => Profile { height: 2.3, radii: [0.58, 0.52, 0.83, 0.99, 0.98, 0.78, 0.48, 0.46, 0.6] }
    :flask => Profile { height: 2.2, radii: [0.82, 1.0, 0.96, 0.82, 0.62, 0.42, 0.32, 0.44] }
  }
}

// Follows a smooth curve through the radii. `level` runs from 0 at the foot to 1 at the lip.
fn Profile.radius_at(self, level: F64) -> F64 {
  last = @radii.size - 1
  index = (level * F64(last)).to_int_clamped(0, last - 1)
  t = level * F64(last) - F64(index)
  (from, to) = (@radii[index], @radii[index + 1])
  slope_from = (to - @radii[max(index - 1, 0)]) / 2.0
  slope_to = (@radii[min(index + 2, last)] - from) / 2.0
  bend = t * (1.0 - t) * (slope_from * (1.0 - t) - slope_to * t)
  from + (to - from) * t * t * (3.0 - 2.0 * t) + bend
}

// One pixel of a pot. `glare` is near 1 where a glossy surface would mirror a lamp.
pub data Dot { pixel: Int, column: Int, level: F64, light: F64, glare: F64 }

// `foot` is how far down the picture the middle of the pot's base is.
pub data Shape { width: Int, height: Int, foot: F64, dots: List<Dot> }

data Slice { level: F64, radius: F64, slope: F64 }

fn Profile.slices_from_lip(self) -> List<Slice> {
  List.filled_by(slices + 1, i => {
    level = 1.0 - F64(i) / slices
    slope = (@radius_at(level + 0.02) - @radius_at(level - 0.02)) / (0.04 * @height)

    // The potter's fingers leave shallow rings.
    Slice { level, radius: @radius_at(level), slope: slope + 0.035 * (level * 120.0).sin() }
  })
}

// `radius` is in pixels, and `tilt` is the sine of the angle at which the pot is looked down on.
pub fn shape_of(form: Form, radius: F64, tilt: F64) -> Shape {
  profile = profile_of(form)
  rise = profile.height * radius * (1.0 - tilt * tilt).sqrt()
  foot = rise + radius * tilt
  width = whole(2.1 * radius)
  height = whole(foot + radius * tilt) + 1
  stack = profile.slices_from_lip()
  var dots = List<Dot>()
  for x in 0..width {
    across = (F64(x) + 0.5 - F64(width) / 2.0) / radius

    // Each slice shows only where those above it haven't hidden it.
    var is_hidden = List.filled(height, false), last_top = 0, last_bottom = 0
    for slice in stack {
      if across.abs() >= slice.radius { continue }
      middle = foot - slice.level * rise
      half = (slice.radius * slice.radius - across * across).sqrt() * radius * tilt
      (top, bottom) = (whole(middle - half), whole(middle + half))
      var y = top
      while y < bottom {
        if last_top <= y < last_bottom {
          y = last_bottom
          continue
        }

        forward = (F64(y) + 0.5 - middle) / (radius * tilt)
        if not is_hidden[y] {
          dots.push(dot_at(y * width + x, slice, across, forward, tilt))
        }

        is_hidden[y] = true
        y += 1
      }

      last_top = top
      last_bottom = bottom
    }
  }

  Shape { width, height, foot, dots }
}

fn whole(pixels: F64) -> Int { pixels.round().to_int_clamped() }

fn dot_at(pixel: Int, slice: Slice, across: F64, forward: F64, tilt: F64) -> Dot {
  distance = max(0.001, (across * across + forward * forward).sqrt())
  inset = (slice.radius - distance) / lip_width
  column = whole(forward.atan2(across) / tau * columns).floor_mod(columns)
  is_top = slice.level == 1.0
  if is_top and inset > 1.0 {
    light = 0.14 + (0.1 * across - 0.16 * forward) / slice.radius
    return Dot { pixel, column, level: inside, light: max(0.03, light), glare: 0.0 }
  }

  (outward, up) = if is_top { (1.2 - 2.4 * inset, 1.0) } else { (1.0, -slice.slope) }
  (light, glare) = lighting(outward * across / distance, up, outward * forward / distance, tilt)
  Dot {
    pixel,
    column,
    level: slice.level,
    light: light * min(1.0, 0.62 + 1.6 * slice.level),
    glare,
  }
}

// The level that's given to the dark inside of a pot, which takes no glaze.
pub const inside = -1.0

// The light and glare on a surface that faces this way. There's a lamp high on the left, and a
// weaker one on the right.
fn lighting(right: F64, up: F64, forward: F64, tilt: F64) -> (F64, F64) {
  length = (right * right + up * up + forward * forward).sqrt()
  level_gaze = (1.0 - tilt * tilt).sqrt()
  x = right / length
  y = (up * level_gaze - forward * tilt) / length
  z = (up * tilt + forward * level_gaze) / length
  lamp_height = 0.62 - tilt
  light = 0.3 + 0.74 * max(0.0, -0.48 * x + lamp_height * y + 0.78 * z) + 0.24 * max(0.0, x)
  main_glare = max(0.0, -0.33 * x + 0.5 * lamp_height * y + 0.93 * z).powi(36)
  side_glare = max(0.0, 0.8 * x + 0.15 * y + 0.58 * z).powi(26)
  (light, main_glare + 0.5 * side_glare)
}
