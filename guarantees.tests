fn funding_for(works: [(Amount, Amount)]) -> Funding {
  fund(works.map(((earned, minimum)) => Royalty { earned, minimum }))
}

test "works contribute in proportion to what they earned above their own minimum" {
  expect funding_for([(10, 50), (300, 0), (200, 100)])
    == Funding { contributions: [0, 30, 10], from_publisher: 0 }
}

test "a work that's only just above its minimum stays there" {
  expect funding_for([(0, 100), (1000.01, 1000), (100, 0)])
    == Funding { contributions: [0, 0.01, 99.99], from_publisher: 0 }
}

test "the publisher pays what the other works can't" {
  expect funding_for([(0, 100), (70, 40)]) == Funding { contributions: [0, 30], from_publisher: 70 }
  expect funding_for([(0, 100)]) == Funding { contributions: [0], from_publisher: 100 }
}

test "nothing moves if every minimum is met" {
  expect funding_for([(5, 5), (9, 0)]) == Funding { contributions: [0, 0], from_publisher: 0 }
  expect funding_for([]) == Funding { contributions: [], from_publisher: 0 }
}
