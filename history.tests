test "a score is ranked against the latest ones, once there are enough" {
  var history = History(3)
  for score in [0.9, 0.1, 0.5] {
    expect history.rank(1.0) is none
    history.add(score)
  }

  expect [1.0, 0.6, 0.5, 0.0].map(score => history.rank(score)) == [1, 2, 3, 4]
  history.add(0.2)
  expect history.rank(0.6) == 1
}
