// README.md's scoring rules, for claims to judge the grading by. This file imports nothing and
// spells out every number, so that a slip in the code can't change it too.

// An order's band covers ten strips, starting at `first`, and may run past strip 29.
pub spec fn is_under_band(first: Int, strip: Int) -> Bool {
  first <= strip < first + 10 or strip + 30 < first + 10
}

// The dots are straight across the pot from the band.
pub spec fn is_under_dots(first: Int, strip: Int) -> Bool {
  is_under_band(first, if strip < 15 { strip + 15 } else { strip - 15 })
}

// The table's columns are Bare, Thin, Gloss and Drips.
pub spec fn column(grains: Int) -> Int {
  if grains < 4_000 { 0 } else if grains < 12_000 { 1 } else if grains < 72_000 { 2 } else { 3 }
}

pub spec fn points(first: Int, strip: Int, grains: Int) -> Int {
  if is_under_band(first, strip) { return [0, 5, 10, 2][column(grains)] }
  if is_under_dots(first, strip) { return [0, -2, -6, -10][column(grains)] }
  [0, 0, 0, -5][column(grains)]
}

// The points of a coat's first `count` strips.
pub spec fn total(first: Int, glaze: [Int], count: Int) -> Int {
  if count <= 0 or count > glaze.size { return 0 }
  total(first, glaze, count - 1) + points(first, count - 1, glaze[count - 1])
}

pub spec fn is_strip_as_ordered(first: Int, strip: Int, grains: Int) -> Bool {
  if is_under_band(first, strip) { return 12_000 <= grains < 72_000 }
  if is_under_dots(first, strip) { grains < 4_000 } else { grains < 72_000 }
}

pub spec fn is_as_ordered(first: Int, glaze: [Int]) -> Bool {
  every strip, grains in glaze { is_strip_as_ordered(first, strip, grains) }
}
