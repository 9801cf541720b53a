import ./samples { ann, ann_married, bob, figures }

test "a new payee is an original, and an unchanged one is left out" {
  held: Returns = Map.of_pairs([(ann(), figures(100))])
  wanted: Returns = Map.of_pairs([(ann(), figures(100)), (bob(), figures(5))])
  expect plan(held, wanted) == Map.of_pairs([(bob(), Change.original(figures(5)))])
}

test "one cent in either figure is an amendment" {
  changed = each(figures(101, 10), figures(100, 9), figures(0))
  changes = plan(Map.of_pairs([(ann(), figures(100, 10))]), Map.of_pairs([(ann(), changed)]))
  expect changes == Map.of_pairs([(ann(), Change.amended(changed))])
}

test "a changed identity is canceled and refiled" {
  held: Returns = Map.of_pairs([(ann(), figures(100))])
  wanted: Returns = Map.of_pairs([(ann_married(), figures(100))])
  changes = plan(held, wanted)
  expect changes
    == Map.of_pairs([(ann(), Change.canceled), (ann_married(), Change.original(figures(100)))])
  expect apply(held, changes) == wanted
}

test "the agency can't accept a second original, or a correction of nothing" {
  held: Returns = Map.of_pairs([(ann(), figures(100))])
  expect apply(held, Map.of_pairs([(ann(), Change.original(figures(1)))])) fails Conflict { .. }
  correction = each(Change.amended(figures(1)), Change.canceled)
  expect apply(held, Map.of_pairs([(bob(), correction)])) fails Conflict { .. }
}
