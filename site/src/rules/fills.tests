test "each commission has its own record and is counted once, in whatever order it was filled" {
  fills = [(1, 3, 2), (7, 3, 4), (1, 2, 2), (2, 3, 2), (1, 3, 2), (7, 4, 4)].map(
    ((kiln, scoops, par)) => Fill { kiln, scoops, par }
  )
  for listed in [copy fills, fills.reversed()] {
    expect [1, 2, 3, 7].map(number => record_in(number, listed))
      == [some(2), some(3), none, some(3)]
    expect count_filled(listed) == 3 and count_at_par(listed) == 2
  }

  expect record_in(1, []) is none and count_filled([]) == 0 and count_at_par([]) == 0
}
