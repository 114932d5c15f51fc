import ./forecast { Forecast }

// A short wait leaves a new cloud in the air, and a long one clears any.
type Step = throw | short_wait | long_wait | open
type Steps = List<Step> where it.size <= 12

test "whatever is pressed, the coats are just those of the throws that counted" (steps: Steps) {
  set_time_limit(5m)
  var game = Game(Kiln(1)), tick = 0, throws = List<Int>(), is_clear = true, is_open = false
  var finishes = 0
  for step in steps + [:long_wait] {
    match step {
      :throw => {
        counts = not is_open and throws.size < 3
        expect game.throw_salt() == counts
        if counts {
          throws.push(tick)
          is_clear = false
        }
      }
      :short_wait | :long_wait => {
        ticks = if step == :long_wait { 400 } else { 3 }
        for _ in 0..ticks {
          if game.advance() { finishes += 1 }
        }

        if not is_open { tick += ticks }
        if step == :long_wait { is_clear = true }
      }
      :open => {
        opens = not is_open and is_clear and throws.size > 0
        expect game.open() == opens
        if opens { is_open = true }
      }
    }

    expect game.is_open == is_open and game.firing.tick == tick and game.firing.throws == throws
    expect finishes == if is_clear and throws.size == 3 { 1 } else { 0 }
  }

  scoops = throws.map(thrown_at => Forecast(game.firing.pots, thrown_at, 240).coats)
  for pot, glaze in game.firing.coats {
    for strip, grains in glaze { expect grains == scoops.sum(coats => coats[pot][strip]) }
  }
}
