// Colors a pot from its coat. Salt toasts bare clay, then freckles it, then closes into a gloss
// that's pitted like orange peel, and at last runs.
import random { Rng }

import ../rules/coat { Coat, Grains, strip_count }
import ../rules/setting { Slip }
import ./lathe { Dot, columns }

const columns_per_strip = columns / strip_count
const tile = 240

data Color { red: F64, green: F64, blue: F64 }

const clay = Color { red: 226.0, green: 203.0, blue: 172.0 }
const toasted_clay = Color { red: 214.0, green: 148.0, blue: 92.0 }
const running_glass = Color { red: 176.0, green: 218.0, blue: 170.0 }

table color_of(slip: Slip) -> Color {
  :cobalt => Color { red: 40.0, green: 78.0, blue: 170.0 }
  :amber  => Color { red: 158.0, green: 92.0, blue: 16.0 }
  :moss   => Color { red: 44.0, green: 108.0, blue: 80.0 }
  :rust   => Color { red: 146.0, green: 46.0, blue: 30.0 }
  :plum   => Color { red: 104.0, green: 50.0, blue: 112.0 }
}

// Two tiles of smooth noise, from 0 to 1, which wrap around a pot without a seam.
pub type Texture { pits: List<F64>, blotches: List<F64> }

pub fn Texture.new(seed: Int) -> Texture {
  var rng = random.new(seed)
  Texture { pits: noise(edit rng, 80), blotches: noise(edit rng, 12) }
}

fn noise(edit rng: Rng, cells: Int) -> List<F64> {
  corners = List.filled_by(cells * cells, _ => rng.float())
  size = tile / cells
  List.filled_by(tile * tile, i => {
    (x, y) = (i % tile, i / tile)
    (left, right) = (x / size, (x / size + 1) % cells)
    (top, bottom) = (y / size * cells, (y / size + 1) % cells * cells)
    across = F64(x % size) / F64(size)
    upper = mix(corners[top + left], corners[top + right], across)
    lower = mix(corners[bottom + left], corners[bottom + right], across)
    mix(upper, lower, F64(y % size) / F64(size))
  })
}

fn mix(from: F64, to: F64, share: F64) -> F64 { from + (to - from) * share }

inline fn Color.mixed(self, other: Color, share: F64) -> Color {
  Color {
    red: mix(@red, other.red, share),
    green: mix(@green, other.green, share),
    blue: mix(@blue, other.blue, share),
  }
}

// `wetness` is 1 or more for a gloss. Glass has run down the column as far as the level `run_to`.
data Column { wetness: F64, run_to: F64 }

// It jumps at each change of finish, so that a pot looks as it's graded.
fn wetness_of(grains: Grains) -> F64 {
  match coat.finish_of(grains) {
    :bare => 0.15 * F64(grains) / coat.thin_from
    :thin => 0.35 + 0.2 * F64(grains) / coat.gloss_from
    :gloss | :drips => 1.0 + min(1.0, F64(grains) / coat.drips_from)
  }
}

fn column_of(glaze: Coat, column: Int) -> Column {
  past_middle = column + columns - columns_per_strip / 2
  before = past_middle / columns_per_strip
  wetness = mix(
    wetness_of(glaze[before % strip_count]),
    wetness_of(glaze[(before + 1) % strip_count]),
    F64(past_middle % columns_per_strip) / columns_per_strip,
  )
  Column { wetness, run_to: run_level(glaze, column) }
}

// Each strip that drips has one run down its middle, which hangs from a scalloped curtain.
fn run_level(glaze: Coat, column: Int) -> F64 {
  strip = column / columns_per_strip
  if coat.finish_of(glaze[strip]) != :drips { return 2.0 }
  aside = ((F64(column % columns_per_strip) + 0.5) / columns_per_strip * 2.0 - 1.0).abs()
  tip = 0.07 + 0.05 * F64(strip * 4 % 7)
  if aside < 0.45 {
    tip + 0.05 * (aside / 0.45).powi(3)
  } else {
    0.74 - 0.9 * (1.0 - aside).powi(3)
  }
}

// Fills in four bytes for each dot. `turn` is how many columns the pot has been turned by.
pub fn paint(edit pixels: [u8], dots: [Dot], texture: Texture, slip: Slip, glaze: Coat, turn: Int) {
  around = List.filled_by(columns, column => column_of(glaze, column))
  tint = color_of(slip)
  for dot in dots {
    if dot.level == lathe.inside {
      put(edit pixels, dot.pixel, clay, dot.light, 0.0)
      continue
    }

    index = (dot.column + turn) % columns
    spot = (dot.level * (tile - 1)).to_int_clamped(0, tile - 1) * tile + index % tile
    blotch = texture.blotches[spot]

    // The edge of a glaze wavers by up to a strip, as if a flame had licked it.
    waver = ((blotch - 0.5) * 2.0 * columns_per_strip).to_int_clamped(-columns, columns)
    column = Column {
      ..around[index],
      wetness: around[(index + waver + columns) % columns].wetness,
    }

    paint_dot(edit pixels, dot, column, tint, texture.pits[spot], blotch)
  }
}

fn paint_dot(edit pixels: [u8], dot: Dot, column: Column, tint: Color, pit: F64, blotch: F64) {
  if dot.level > column.run_to {
    bead = 1.0 - min(1.0, (dot.level - column.run_to) * 1.6)
    glass = tint.mixed(running_glass, 0.45 + 0.5 * bead)
    put(edit pixels, dot.pixel, glass, dot.light, 190.0 * dot.glare)
    return
  }

  cover = ((column.wetness * 1.2 - 0.6 * pit - 0.4 * blotch) * 4.0).clamp(0.0, 1.0)
  color = clay.mixed(toasted_clay, min(1.0, column.wetness * 2.5)).mixed(tint, cover)
  mottle =
    mix(0.94 + 0.06 * pit + 0.04 * blotch, 1.12 + 0.25 * (pit + blotch - column.wetness), cover)
  glint = (dot.glare * (0.6 + 1.6 * pit) - 0.55).clamp(0.0, 0.8)
  put(edit pixels, dot.pixel, color, dot.light * mottle, cover * (210.0 * glint + 55.0 * dot.glare))
}

inline fn put(edit pixels: [u8], pixel: Int, color: Color, light: F64, shine: F64) {
  pixels[4 * pixel] = u8((color.red * light + shine).to_int_clamped(0, 255))
  pixels[4 * pixel + 1] = u8((color.green * light + shine).to_int_clamped(0, 255))
  pixels[4 * pixel + 2] = u8((color.blue * light + shine).to_int_clamped(0, 255))
  pixels[4 * pixel + 3] = 255
}
