import ./first_kiln { own }

// How far right and forward each pot is, and its turn.
fn offsets(text: Str) -> List<(Int, Int, Int)>? {
  setting = try parse(text, own())
  setting.places.map(place => {
    (at, home) = (place.disc.center, place.home.center)
    (Int(at.x - home.x), Int(at.y - home.y), Int(place.turn))
  })
}

test "a link has an entry for each pot that's moved or turned, in the list's order" {
  var setting = own()
  expect write(setting) is none
  setting.put_down(2, Point { x: 441 + 2500, y: 999 })
  expect write(setting) == "3_2500_0_0"
  setting.put_down(1, Point { x: -1539 - 37, y: -2225 - 412 })
  setting.turn(2, 2)
  setting.turn(0, -1)
  expect write(setting) == "1_0_0_29.2_-37_-412_0.3_2500_0_2"
}

test "entries are read in any order" {
  text = each("1_0_0_29.2_0_-400_0.3_500_0_2", "3_500_0_2.2_0_-400_0.1_0_0_29")
  expect offsets(text) == [(0, 0, 29), (0, -400, 0), (500, 0, 2), (0, 0, 0)]
}

test "two pots can change places, though neither could be put down first" {
  text = each("2_1980_3224_0.3_-1980_-3224_0", "3_-1980_-3224_0.2_1980_3224_0")
  expect offsets(text) == [(0, 0, 0), (1980, 3224, 0), (-1980, -3224, 0), (0, 0, 0)]
}

test "a pot goes exactly where a link says, however near its own place that is" {
  expect offsets("4_0_0_0.2_0_-1_0") == [(0, 0, 0), (0, -1, 0), (0, 0, 0), (0, 0, 0)]
}

test "a text that isn't in the form, or names a pot twice or one that's missing, isn't used" {
  text = each(
    "",
    ".",
    "2_0_-400",
    "2_0_-400_0_0",
    "2_0__0",
    "2_0_0_1.",
    ".2_0_0_1",
    "2_0_0_4.x",
    "2_0_-400.5_0",
    "2_0_4e2_0",
    "2_1,000_0_0",
    "2_ 400_0_0",
    "２_0_0_1",
    "2_0_0_30",
    "2_0_0_-1",
    "0_0_0_1",
    "-1_0_0_1",
    "5_0_0_1",
    "2_0_0_1.2_0_0_2",
    "2_0_0_0.3_0_0_1.02_0_0_0",
  )
  expect offsets(text) is none
}

test "a number is never too large to refuse" {
  number = each("10001", "{Int.max_value()}", "{Int.min_value()}", "9".repeat(400))
  for text in ["{number}_0_0_1", "2_{number}_0_0", "3_0_{number}_0", "2_0_0_{number}"] {
    expect offsets(text) is none
  }
}

test "a link can't move three pots, or leave one too near anything" {
  for (fair, unfair) in [
    ("1_0_0_1.2_0_-400_0.3_500_0_0", "1_500_0_1.2_0_-400_0.3_500_0_0"),
    ("3_-441_-4880_0.2_0_2000_0", "3_-441_-4881_0.2_0_2000_0"),  // The wall
    ("3_-441_-1250_0", "3_-441_-1251_0"),                        // The flue
    ("3_-441_1382_0", "3_-441_1383_0"),                          // The firebox
    ("3_1066_-1431_0", "3_1066_-1432_0"),                        // A pot in its own place
    ("3_2500_0_0.1_1434_1431_0", "3_2500_0_0.1_1434_1432_0"),    // A pot that's moved too
  ] {
    expect offsets(fair) is not none and offsets(unfair) is none
  }
}

test "however the pots are set, their link gives that setting" (tries: List<(u8, i16, i16, i8)>) {
  var setting = own()
  for (pick, x, y, strips) in tries {
    before = copy setting
    setting.put_down(pick % 4, Point { x: x % 5001, y: y % 5001 })
    setting.turn(pick / 4 % 4, strips)
    match write(setting) {
      some(text) => expect parse(text, own()) == setting and parse(text, before) == setting
      none => expect setting == own()
    }
  }
}
