fn worst_pot(kiln: Kiln, par: Par, ticks_late: Int = 0) -> Int {
  var fired = kiln.light()
  for tick in 0..2 * draft.swing_ticks + vapor.lifetime {
    if par.throws.has(tick - draft.swing_ticks - ticks_late) { expect fired.throw_scoop() }
    fired.advance()
  }

  expect fired.throws.size == par.throws.size
  scores = List.filled_by(kiln.pots.size, i => {
    Int(grading.score(kiln.plan.orders[i].turned(par.turns[i]), fired.coats[i]))
  })

  scores.min() else panic("a kiln has pots")
}

// A saved record keeps the par that it was made under, so these mustn't drift.
test "the potter's way fills the commission, even if it's followed two ticks early or late" {
  set_time_limit(5m)
  (number, scoops) = each((1, 2), (2, 2), (3, 4), (7, 4), (12, 3), (20, 5), (999_999, 5))
  kiln = Kiln(number)
  par = find(kiln)
  expect par.throws.size == scoops
  for ticks_late in [-2, 0, 2] { expect worst_pot(kiln, par, ticks_late: ticks_late) >= 70 }
}

test "par can be met in any kiln" {
  set_time_limit(5m)
  kiln = Kiln(each(4, 5, 6, 21, 1234, 500_000))
  expect worst_pot(kiln, find(kiln)) >= 70
}

test "every set of picks is tried once" {
  var picks: List<Int> = [0, 1], seen: List<List<Int>> = [[0, 1]]
  while step_on(edit picks, 4) { seen.push(picks) }

  expect seen == [[0, 1], [0, 2], [0, 3], [1, 2], [1, 3], [2, 3]]
}
