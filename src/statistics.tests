// These are from tables of the normal distribution.
test "the bar rises with the number of checks, from an ordinary score" {
  expect [0, 1, 100].map(count => alarming_score(count).to_fixed(3)) == ["2.576", "2.576", "3.891"]
}
