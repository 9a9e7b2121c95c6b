test "a row covers its last week to the last day, and the last row covers older fish" {
  feed = typical()
  expect [0, 13, 14, 27, 28, 195, 196, 400].map(age => feed.stage_at(age).id)
    == [1, 1, 2, 2, 3, 9, 9, 9]
  expect feed.weeks() == 28
}
