import ./geometry { Coordinate, Point }

// A scoop that's thrown at this tick goes straight up the middle.
const straight = 400

fn pot_at(x: Coordinate, y: Coordinate) -> Disc { Disc { center: Point { x, y }, radius: 600 } }

fn after_one_scoop(take pots: List<Disc>, thrown_at: Int) -> Firing {
  var firing = Firing(pots, 1)
  for _ in 0..thrown_at { firing.advance() }
  expect firing.throw_scoop()
  for _ in 0..vapor.lifetime { firing.advance() }

  firing
}

test "each throw takes one scoop, until there are none" {
  var firing = Firing([], 2)
  expect firing.throw_scoop() and firing.scoops_left() == 1
  expect firing.throw_scoop() and firing.scoops_left() == 0
  expect not firing.throw_scoop()
  expect firing.airborne() == 1_440_000
}

test "in an empty kiln, all the salt goes up the flue" {
  firing = after_one_scoop([], 0)
  expect (firing.airborne(), firing.glaze(), firing.vented) == (0, 0, 720_000)
}

test "a pot is glazed on the side that faces the draft, and stays bare in its own lee" {
  glaze = after_one_scoop([pot_at(0, 2200)], straight).coats[0]
  expect coat.finish_of(glaze[7]) == :gloss
  expect coat.finish_of(glaze[22]) == :bare
}

test "a pot shelters the one behind it" {
  alone = after_one_scoop([pot_at(0, 400)], straight)
  sheltered = after_one_scoop([pot_at(0, 400), pot_at(0, 2300)], straight)
  expect sheltered.coats[0].sum() * 2 < alone.coats[0].sum()
}

test "a scoop that goes left leaves a pot on the right untouched" {
  firing = after_one_scoop([pot_at(-3200, 1200), pot_at(3200, 1200)], 150)
  expect firing.coats[0].sum() > 100_000 and firing.coats[1].sum() == 0
}

test "there's no room for a pot by the firebox, or for two that one wisp could reach" {
  expect not vapor.has_room([pot_at(0, 4400)])
  expect not vapor.has_room([pot_at(0, 3031)]) and vapor.has_room([pot_at(0, 3030)])
  expect not vapor.has_room([pot_at(0, 0), pot_at(0, 0)])
  expect not vapor.has_room([pot_at(0, 0), pot_at(-3000, 0), pot_at(1899, 0)])
  expect vapor.has_room([pot_at(0, 0), pot_at(-3000, 0), pot_at(1900, 0)])
}

test "the air clears after 400 ticks, even if a pot stops up the flue" {
  var firing = Firing([Disc { center: Point { x: 0, y: -1700 }, radius: 2000 }], 1)
  expect firing.throw_scoop()
  for _ in 0..399 { firing.advance() }

  expect firing.airborne() > 0 and firing.vented == 0
  firing.advance()
  expect firing.airborne() == 0
}
