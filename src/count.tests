import ./helpers/fixtures { april, in_april, spring }

fn costs(count: Count) -> List<Int> { count.charges.map(charge => charge.cost) }

test "a day in two recovery periods is charged to both, and the cheapest date wins" {
  count = of(spring(), [in_april([(6, 40), (13, 25), (27, 35)]), in_april([(20, 10), (28, 15)])])
  expect costs(count) == [65, 35, 50]
  expect count.winner == Charge { start: april(12), cost: 35 } and count.papers == 2
}

test "a recovery period has its first and last days, and not the days beside them" {
  edges = in_april([(4, 1), (5, 2), (14, 4), (15, 8), (21, 16), (22, 32)])
  expect costs(of(spring(), [edges])) == [2 + 4, 4 + 8 + 16, 0]
}

test "the tie rule chooses only among the cheapest, in whatever order they were entered" {
  terms = Terms {
    ..spring(),
    starts: [april(19), april(26), april(5), april(12)],
    recovery_days: 2,
  }

  papers = [in_april([(5, 9), (12, 3), (19, 3), (26, 9)])]
  expect of(terms, papers).winner.start == april(12)
  expect of(Terms { ..terms, tie_rule: :latest }, papers).winner.start == april(19)
}

test "if nobody votes, every date is free and the tie rule decides" {
  count = of(spring(), [])
  expect costs(count) == [0, 0, 0] and count.winner.start == april(5)
}
