import ./values { sample_on, usual_limits }

fn verdict_for(shares: [Percent]) -> Verdict { sample_on(1, shares).verdict(usual_limits) }

test "a sample that's exactly on every limit passes" { expect verdict_for([21, 23, 25]) == :passed }

test "a tenth under either limit fails" {
  expect verdict_for([21, 23, 24.9]) == :low_average
  expect verdict_for([20.9, 23, 30]) == :weak_fruit
}

test "mature fruit doesn't pass if there's too little of it" {
  expect verdict_for([30, 30]) == :too_few_fruit
}

test "a small sample of immature fruit is called immature" {
  expect verdict_for([20, 20]) == :low_average
  expect verdict_for([20, 30]) == :weak_fruit
}
