import ../rules/pottery { Form }

// The colors of a cobalt jar, seen from the side, that has glaze on strips `from..to`.
fn colors(from: Int, to: Int, grains: Grains, turn: u16 = 0) -> List<(Int, Color)> {
  var glaze = coat.bare_coat()
  for strip in from..to { glaze[strip] = grains }

  shape = lathe.shape_of(:jar, 40.0, 0.2)
  var pixels = List.filled(4 * shape.width * shape.height, u8(0))
  Surface(:cobalt, 1).paint(edit pixels, shape, glaze, turn)
  List.filled_by(shape.rows.size, i => i).filter(i => 24 < shape.rows[i] < 192).map(pixel => {
    at = 4 * pixel
    color = Color { red: F64(pixels[at]), green: F64(pixels[at + 1]), blue: F64(pixels[at + 2]) }
    (pixel % shape.width - shape.width / 2, color)
  })
}

fn percent_blue(seen: [(Int, Color)]) -> Int {
  100 * seen.count(((_, color)) => color.blue >= color.red) / seen.size
}

test "bare clay shows no blue, thin glaze is freckled, and gloss is solid" {
  expect percent_blue(colors(0, 30, 1_000)) == 0
  expect 20 < percent_blue(colors(0, 30, 8_000)) < 80
  expect percent_blue(colors(0, 30, 12_000)) == 100
}

test "glaze on the far side shows only once the pot is turned" {
  expect percent_blue(colors(17, 28, 30_000)) == 0
  expect percent_blue(colors(17, 28, 30_000, turn: columns / 2)) > 85
}

test "glaze at three o'clock shows on the right" {
  blue = colors(0, 5, 30_000).filter(((_, color)) => color.blue > color.red)
  expect blue.size > 100 and blue.all(((x, _)) => x > 0)
}

test "only glaze that drips has green runs" {
  grains = each(71_999, 72_000)
  has_runs = colors(0, 30, grains).any(((_, color)) => color.green > max(color.red, color.blue))
  expect has_runs == (grains == 72_000)
}

test "every form fits its picture and shows its lip and mouth, from above or from the side" (
  form: Form,
) {
  shape = lathe.shape_of(form, 30.0, each(0.2, 0.8))
  expect shape.rows.has(rows - 1) and shape.rows.has(lathe.inside)
}
