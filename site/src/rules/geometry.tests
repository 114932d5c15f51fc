const pot = Disc { center: Point { x: 100, y: 200 }, radius: 50 }

fn at(x: Coordinate, y: Coordinate) -> Point { Point { x, y } }

test "a path that jumps clean over a pot is blocked" { expect pot.blocks(at(0, 200), at(200, 200)) }

test "a path that grazes a pot is blocked, and one just beside it is open" {
  expect pot.blocks(at(0, 250), at(200, 250))
  expect not pot.blocks(at(0, 251), at(200, 251))
}

test "a path that stops short of a pot, or leads away from it, is open" {
  expect not pot.blocks(at(0, 200), at(49, 200))
  expect not pot.blocks(at(151, 200), at(400, 200))
}

test "standing still is blocked only inside the pot" {
  expect pot.blocks(at(100, 200), at(100, 200))
  expect not pot.blocks(at(0, 0), at(0, 0))
}
