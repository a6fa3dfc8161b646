expect [8, 9, 12, 13].map(pushes => stars(pushes, 8)) == [3, 2, 2, 1]
expect [2, 4, 5].map(pushes => stars(pushes, 2)) == [3, 2, 1]

test "the total counts each floor's best, and ignores floors that don't exist" {
  var ledger = Ledger {}
  for (floor, pushes) in [(1, 6), (1, 2), (1, 4), (3, 5), (99, 1)] { ledger.record(floor, pushes) }
  expect ledger.total_stars() == 5
}
