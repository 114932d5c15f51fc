// Colors a pot from its coat. Salt toasts bare clay, then freckles it, then closes into a gloss
// that's pitted like orange peel, and at last runs.
import random { Rng }

import ../rules/coat { Coat, Grains, strip_count }
import ../rules/pottery { Slip }
import ./lathe { Shape, byte, columns, rows }

const columns_per_strip = columns / strip_count

// Noise comes in square tiles, three of which wrap around a pot without a seam.
const tile = rows

// The wetness at which a glaze closes into a gloss. It's twice this where the glaze drips.
const glossy = 32
const roughnesses = 32

data Color { red: F64, green: F64, blue: F64 }

const clay = Color { red: 226.0, green: 203.0, blue: 172.0 }
const toasted_clay = Color { red: 214.0, green: 148.0, blue: 92.0 }
const running_glass = Color { red: 176.0, green: 218.0, blue: 170.0 }

table color_of(slip: Slip) -> Color {
  :cobalt => Color { red: 40.0, green: 78.0, blue: 170.0 }
  :amber  => Color { red: 158.0, green: 92.0, blue: 16.0 }
  :moss   => Color { red: 44.0, green: 108.0, blue: 80.0 }
  :rust   => Color { red: 146.0, green: 46.0, blue: 30.0 }
  :plum   => Color { red: 104.0, green: 50.0, blue: 112.0 }
}

// A color, and how much it shines.
data Shade { red: u8, green: u8, blue: u8, sheen: u8 }

// All that can be worked out about a pot's surface before its coat is known.
pub type Surface {
  // These three are tiles. Rough spots are the last to take a glaze, and the edge of a glaze wavers
  // as if a flame had licked it.
  pits: List<u8>,
  roughness: List<u8>,
  waver: List<u8>,
  // There's a shade for each wetness and roughness, and one for each row above the tip of a run.
  shades: List<Shade>,
  run_shades: List<Shade>,
}

pub fn Surface.new(slip: Slip, seed: Int) -> Surface {
  var rng = random.new(seed)
  pits = noise(edit rng, 80)
  blotches = noise(edit rng, 12)
  tint = color_of(slip)
  Surface {
    pits: pits.map(pit => byte(255.0 * pit)),
    roughness: List.filled_by(
      tile * tile,
      i => byte((0.6 * pits[i] + 0.4 * blotches[i]) * (roughnesses - 1)),
    ),
    waver: blotches.map(blotch => byte(blotch * 2.0 * columns_per_strip)),
    shades: List.filled_by((2 * glossy + 1) * roughnesses, i => {
      glaze_shade(tint, F64(i / roughnesses) / glossy, F64(i % roughnesses) / roughnesses)
    }),
    run_shades: List.filled_by(rows, row => {
      tint.mixed(running_glass, max(0.4, 0.95 - F64(row) / rows)).shade(1.0, 0.8)
    }),
  }
}

fn glaze_shade(tint: Color, wetness: F64, roughness: F64) -> Shade {
  cover = ((wetness * 1.2 - roughness) * 4.0).clamp(0.0, 1.0)
  mottle = mix(0.94 + 0.1 * roughness, 1.12 + 0.5 * roughness - 0.25 * wetness, cover)
  clay.mixed(toasted_clay, min(1.0, wetness * 2.5)).mixed(tint, cover).shade(mottle, cover)
}

fn Color.shade(self, brightness: F64, sheen: F64) -> Shade {
  Shade {
    red: byte(@red * brightness),
    green: byte(@green * brightness),
    blue: byte(@blue * brightness),
    sheen: byte(255.0 * sheen),
  }
}

fn noise(edit rng: Rng, cells: Int) -> List<F64> {
  corners = List.filled_by(cells * cells, _ => rng.float())
  size = tile / cells
  List.filled_by(tile * tile, i => {
    (x, y) = (i % tile, i / tile)
    (left, right) = (x / size, (x / size + 1) % cells)
    (top, bottom) = (y / size * cells, (y / size + 1) % cells * cells)
    across = F64(x % size) / F64(size)
    upper = mix(corners[top + left], corners[top + right], across)
    lower = mix(corners[bottom + left], corners[bottom + right], across)
    mix(upper, lower, F64(y % size) / F64(size))
  })
}

fn mix(from: F64, to: F64, share: F64) -> F64 { from + (to - from) * share }

fn Color.mixed(self, other: Color, share: F64) -> Color {
  Color {
    red: mix(@red, other.red, share),
    green: mix(@green, other.green, share),
    blue: mix(@blue, other.blue, share),
  }
}

// Glass has run down the column as far as the row `run_to`.
data Column { wetness: u8, run_to: u8 }

// It jumps at each change of finish, so that a pot looks as it's graded.
fn wetness_of(grains: Grains) -> F64 {
  match coat.finish_of(grains) {
    :bare => 0.15 * F64(grains) / coat.thin_from
    :thin => 0.35 + 0.2 * F64(grains) / coat.gloss_from
    :gloss | :drips => 1.0 + min(1.0, F64(grains) / coat.drips_from)
  }
}

fn column_of(glaze: Coat, column: Int) -> Column {
  past_middle = column + columns - columns_per_strip / 2
  before = past_middle / columns_per_strip
  wetness = mix(
    wetness_of(glaze[before % strip_count]),
    wetness_of(glaze[(before + 1) % strip_count]),
    F64(past_middle % columns_per_strip) / columns_per_strip,
  )
  Column { wetness: byte(wetness * glossy), run_to: byte(run_level(glaze, column) * rows) }
}

// Each strip that drips has one run down its middle, which hangs from a scalloped curtain.
fn run_level(glaze: Coat, column: Int) -> F64 {
  strip = column / columns_per_strip
  if coat.finish_of(glaze[strip]) != :drips { return 2.0 }
  aside = ((F64(column % columns_per_strip) + 0.5) / columns_per_strip * 2.0 - 1.0).abs()
  tip = 0.07 + 0.05 * F64(strip * 4 % 7)
  if aside < 0.45 {
    tip + 0.05 * (aside / 0.45).powi(3)
  } else {
    0.74 - 0.9 * (1.0 - aside).powi(3)
  }
}

// Fills in four bytes for each pixel of the pot. `turn` is how many columns it has been turned by.
pub fn Surface.paint(self, edit pixels: [u8], shape: Shape, glaze: Coat, turn: u16) {
  around = List.filled_by(columns, column => column_of(glaze, column))
  unglazed = clay.shade(1.0, 0.0)
  for pixel, row in shape.rows {
    if row == lathe.outside { continue }
    if row == lathe.inside {
      put(edit pixels, shape, pixel, unglazed, 0)
      continue
    }

    column = (Int(shape.columns[pixel]) + turn) % columns
    spot = Int(row) * tile + column % tile
    if row > around[column].run_to {
      put(edit pixels, shape, pixel, @run_shades[row - around[column].run_to], 128)
    } else {
      wetness = around[(column + columns - columns_per_strip + @waver[spot]) % columns].wetness
      shade = @shades[Int(wetness) * roughnesses + @roughness[spot]]
      put(edit pixels, shape, pixel, shade, @pits[spot])
    }
  }
}

// The pits break a highlight up into glints.
inline fn put(edit pixels: [u8], shape: Shape, pixel: Size, shade: Shade, pit: u8) {
  (light, glare) = (Int(shape.lights[pixel]), Int(shape.glares[pixel]))
  glint = (glare * (96 + Int(pit)) / 194 - 115).clamp(0, 170)
  shine = (glint + glare / 5) * shade.sheen / 256
  pixels[4 * pixel] = u8(min(255, light * shade.red / 128 + shine))
  pixels[4 * pixel + 1] = u8(min(255, light * shade.green / 128 + shine))
  pixels[4 * pixel + 2] = u8(min(255, light * shade.blue / 128 + shine))
  pixels[4 * pixel + 3] = 255
}
