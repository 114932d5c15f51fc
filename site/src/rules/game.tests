import ./forecast { Forecast }

// A short wait leaves a new cloud in the air, and a long one clears any.
type Step = throw | short_wait | long_wait | open
type Steps = List<Step> where it.size <= 12

test "whatever is pressed, the coats are just those of the throws that counted" (steps: Steps) {
  set_time_limit(5m)
  var game = Game(Kiln(1)), tick = 0, throws = List<Int>(), is_clear = true, is_open = false
  var finishes = 0
  for step in steps + [:long_wait] {
    match step {
      :throw => {
        counts = not is_open and throws.size < 3
        expect game.throw_salt() == counts
        if counts {
          throws.push(tick)
          is_clear = false
        }
      }
      :short_wait | :long_wait => {
        ticks = if step == :long_wait { 400 } else { 3 }
        for _ in 0..ticks {
          if game.advance() { finishes += 1 }
        }

        if not is_open { tick += ticks }
        if step == :long_wait { is_clear = true }
      }
      :open => {
        opens = not is_open and is_clear and throws.size > 0
        expect game.open() == opens
        if opens { is_open = true }
      }
    }

    expect game.is_open == is_open and game.firing.tick == tick and game.firing.throws == throws
    expect finishes == if is_clear and throws.size == 3 { 1 } else { 0 }
  }

  scoops = throws.map(thrown_at => Forecast(game.firing.pots, thrown_at, 240).coats)
  for pot, glaze in game.firing.coats {
    for strip, grains in glaze { expect grains == scoops.sum(coats => coats[pot][strip]) }
  }
}

const jar = 1

// The amber jar's own place in kiln 1 is 400 in front of this.
const behind_jar = Point { x: -1539, y: -2625 }

fn commission() -> Game { Game(Kiln(1), is_commission: true) }

fn fire(edit game: Game, throws: [Int]) {
  game.light()
  for tick in 0..throws[throws.size - 1] + 400 {
    if throws.has(tick) { expect game.throw_salt() }
    _ = game.advance()
  }

  expect game.open()
}

test "a commission is filled only when every pot is Good, and a pot's order turns with it" {
  var game = commission()
  for (strips, jars_score, is_filled) in [(0, 44, false), (3, 65, false), (1, 70, true)] {
    game.set_pots(:turn(jar, strips))
    fire(edit game, [150, 420])
    expect game.scores() == [100, jars_score, 85, 98] and (game.fill() is not none) == is_filled
    game = game.again()
    expect not game.is_lit and game.last_throws == [150, 420]
  }
}

test "the damper swings on as a pot is moved, and lighting starts it again and fixes the pots" {
  var game = commission()
  for _ in 0..100 { expect not game.advance() and not game.throw_salt() }

  game.set_pots(:put_down(jar, behind_jar))
  expect game.firing.tick == 100 and game.firing.pots[jar].center == behind_jar
  game.light()
  lit = copy game
  game.set_pots(:put_down(jar, Point { x: -1539, y: -2725 }))
  game.set_pots(:turn(jar, 1))
  game.set_pots(:put_all_back)
  game.set_pots(:as_potter)
  expect game == lit
  fire(edit game, [150, 420])
  expect game.scores() == [100, 70, 85, 98] and game.fill() == Fill { kiln: 1, scoops: 2, par: 2 }
}

test "the potter's throws are given only while the setting is the potter's" {
  var game = commission()
  expect game.potters_throws() is none
  game.set_pots(:put_down(jar, behind_jar))
  game.set_pots(:as_potter)
  expect game.potters_throws() == [30, 420]
  game.set_pots(:turn(jar, 1))
  expect game.potters_throws() is none
  game.set_pots(:turn(jar, 29))
  expect game.potters_throws() == [30, 420]
  game.set_pots(:put_down(jar, behind_jar))
  expect game.potters_throws() is none
  game.set_pots(:put_all_back)
  expect game == commission()
}

test "a plain firing fills no commission, however good it is" {
  var game = Game(Kiln(1))
  fire(edit game, [150, 420, 810])
  expect game.total() == 96 and game.fill() is none
  expect game.again() == Game(Kiln(1))
}
