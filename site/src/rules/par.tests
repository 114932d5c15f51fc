import ./game { Game }

// Follows the rings in the second swing, so that a throw can be early even at the start of one.
fn fills(take game: Game, ticks_late: Int = 0) -> Bool {
  game.set_pots(:as_potter)
  game.light()
  rings = game.potters_throws() else panic("the setting is the potter's")
  for tick in 0..2 * draft.swing_ticks + vapor.lifetime {
    if rings.has(tick - draft.swing_ticks - ticks_late) { expect game.throw_salt() }
    _ = game.advance()
  }

  expect game.open() and game.firing.throws.size == game.par?.throws.size
  game.scores().all(points => points >= 70)
}

// A saved record keeps the par that it was made under, so these mustn't drift.
test "the potter's way fills the commission, even if it's followed two ticks early or late" {
  set_time_limit(5m)
  (number, scoops) = each((1, 2), (2, 2), (3, 4), (7, 4), (12, 3), (20, 5), (999_999, 5))
  game = Game(Kiln(number), is_commission: true)
  expect game.par?.throws.size == scoops
  for ticks_late in [-2, 0, 2] { expect fills(game, ticks_late: ticks_late) }
}

test "par can be met in any kiln" {
  set_time_limit(5m)
  expect fills(Game(Kiln(each(4, 5, 6, 21, 45, 1234, 500_000)), is_commission: true))
}

test "every set of picks is tried once" {
  var picks: List<Int> = [0, 1], seen: List<List<Int>> = [[0, 1]]
  while step_on(edit picks, 4) { seen.push(picks) }

  expect seen == [[0, 1], [0, 2], [0, 3], [1, 2], [1, 3], [2, 3]]
}
