test "each finish begins at its own thickness" {
  expect [0, 3_999, 4_000, 11_999].map(finish_of) == [:bare, :bare, :thin, :thin]
  expect [12_000, 71_999, 72_000].map(finish_of) == [:gloss, :gloss, :drips]
}

test "strips run clockwise from three o'clock" {
  expect strip_facing(100, 1) == 0
  expect strip_facing(0, 100) == 7
  expect strip_facing(-100, 1) == 14
  expect strip_facing(-100, -1) == 15
  expect strip_facing(0, -100) == 22
  expect strip_facing(100, -1) == 29
}

test "the strip is the one that an arctangent gives, wherever a wisp can touch a pot" {
  for x in -1050..=1050 {
    for y in -1050..=1050 {
      turns = F64(y).atan2(F64(x)) / tau
      expect strip_facing(x, y) == (turns * 30.0).floor().to_int_clamped().floor_mod(30)
    }
  }
}
