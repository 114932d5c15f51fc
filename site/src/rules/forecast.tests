import ./firing { Firing }

const pots: List<Disc> = [
  Disc { center: Point { x: -300, y: 0 }, radius: 650 },
  Disc { center: Point { x: 2900, y: 400 }, radius: 690 },
]

test "a forecast with every wisp is just what happens" {
  tick = each(0, 400, 600)
  var fired = Firing(pots, 1)
  for _ in 0..tick { fired.advance() }
  expect fired.throw_scoop()
  for _ in 0..vapor.lifetime { fired.advance() }

  expect fired.glaze() > 0 and Forecast(pots, tick, 240).coats == fired.coats
}

test "a forecast with 16 wisps is within a tenth of a scoop, on each pot" {
  tick = 20 * each(0..42)
  (rough, exact) = (Forecast(pots, tick, 16), Forecast(pots, tick, 240))
  for i in 0..pots.size {
    expect (rough.coats[i].sum() - exact.coats[i].sum()).abs() < 72_000
  }
}
