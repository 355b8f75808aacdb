type Weight = Int where 1 <= it <= 30

expect divide(9, [4, 2]) == [6, 3]
expect divide(0, [4, 2]) == [0, 0]

test "a spare minute goes to the part that rounding cost most" {
  expect divide(5, [1, 2]) == [2, 3]
  expect divide(1, [4, 2, 5]) == [0, 0, 1]
}

test "a tie goes to the earlier part" {
  expect divide(5, [3, 3]) == [3, 2]
  expect divide(2, [1, 1, 1]) == [1, 1, 0]
}

test "a larger weight never gets fewer minutes" (minutes: u8, first: Weight, rest: List<Weight>) {
  weights: List<Int> = [Int(first)] + rest.map(weight => Int(weight))
  parts = divide(minutes, weights)
  for i, weight in weights {
    for j, other in weights {
      if weight > other { expect parts[i] >= parts[j] }
    }
  }
}
