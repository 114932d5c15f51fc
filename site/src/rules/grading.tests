const glossy = 30_000
const runny = 90_000

// Gloss is wanted on strips 2 to 11, which face the player, and bare clay on 17 to 26.
const front = Order { first_strip: 2 }

fn glazed(from: Int, count: Int, grains: Grains) -> Coat {
  var glaze = coat.bare_coat()
  for strip in from..from + count { glaze[strip % strip_count] = grains }

  glaze
}

test "a pot that's glazed as ordered gets 100, whichever way it faces" (first_strip: Strip) {
  expect score(Order { first_strip }, glazed(first_strip, 10, glossy)) == 100
}

test "thin glaze earns half, and drips a fifth" {
  expect score(front, glazed(2, 10, 5_000)) == 50
  expect score(front, glazed(2, 10, runny)) == 20
}

test "glaze on the far side costs points, though the near side is perfect" {
  var glaze = glazed(2, 10, glossy)
  glaze[17] = 5_000
  expect score(front, glaze) == 98
  glaze[22] = glossy
  expect score(front, glaze) == 92
  glaze[26] = runny
  expect score(front, glaze) == 82
}

test "the flanks may be glossy, but mustn't drip" {
  var glaze = glazed(27, 20, glossy)
  expect score(front, glaze) == 100
  glaze[16] = runny
  expect score(front, glaze) == 95
}

test "a pot that's glazed on the wrong side gets 0, and no less" {
  expect score(front, glazed(17, 10, glossy)) == 0
}

test "each kind of flaw is named once" {
  expect flaws(front, glazed(2, 10, glossy)).is_empty()
  expect flaws(front, glazed(2, 5, 5_000)) == [:bare_patch, :thin_patch]
  expect flaws(front, glazed(0, 30, runny)) == [:stray_glaze, :drips]
}

test "the best score is the highest that any order gives" (
  first: Strip,
  changes: List<(Strip, Finish)>,
) {
  var glaze = glazed(first, 10, glossy)
  for (strip, finish) in changes { glaze[strip] = [0, 5_000, glossy, runny][Int(finish)] }

  scores = List.filled_by(strip_count, turn => Int(score(front.turned(turn), glaze)))
  expect best_score(glaze) == scores.max()
}

test "grades change at 40, 70 and 90" {
  scores: List<Score> = [39, 40, 69, 70, 89, 90]
  expect scores.map(grade_of) == [:spoiled, :flawed, :flawed, :good, :good, :prize]
}

expect mean([100, 100, 99]) == 99
