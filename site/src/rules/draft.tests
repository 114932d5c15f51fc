// The points that a wisp visits in an empty kiln, until the flue takes it or ten seconds are up.
fn journey(number: Int, thrown_at: Int) -> List<Point> {
  var points: List<Point> = [], at = source(number)
  while not flue.covers(at) and points.size < 600 {
    at = carry(at, number, thrown_at + points.size, [])
    points.push(at)
  }

  points
}

test "the damper swings left, and then right" {
  expect swing(0) == 0.0
  expect swing(210).is_near(-1.0, 0.001) and swing(630).is_near(1.0, 0.001)
}

test "the damper picks the route" {
  expect journey(0, 150).any(point => point.x < -3000)
  expect journey(0, 570).any(point => point.x > 3000)
  expect journey(0, 385).all(point => point.x.abs() < 1200)
}

test "a wisp rises from the firebox, stays inside the wall and reaches the flue" (
  number: u8,
  tick: u16,
) {
  points = journey(number, tick)
  expect firebox.covers(source(number))
  expect points.all(point => vector.of(point).length() < kiln_radius)
  expect points.size < 600
}

test "the draft repeats with each swing" (number: u8, tick: u16) {
  expect journey(number, tick) == journey(number, Int(tick) + swing_ticks)
}
