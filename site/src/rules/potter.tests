import ./geometry { Point }

test "the order for a pot in front of the firebox faces the fire" {
  pot = Disc { center: Point { x: 0, y: 2200 }, radius: 600 }
  order = order_for(Forecast([pot], 410, 240).coats[0])
  expect order.wish_for(7) == :gloss and order.wish_for(22) == :bare
}

test "an order is centered on the glaze, even across strip 0" {
  var glaze = coat.bare_coat()
  for strip in 26..36 { glaze[strip % strip_count] = 20_000 }

  expect order_for(glaze).first_strip == 26
}
