expect spread(10, [1, 1, 1]) == [3, 4, 3]
expect spread(-60, [100, 200, 300]) == [-10, -20, -30]
expect spread(0, [5]) == [0]

test "a remainder is scattered along equal legs" {
  expect spread(3, [1; 9]) == [0, 1, 0, 0, 1, 0, 0, 1, 0]
}

test "the largest miss can be spread over the longest traverse" {
  expect spread(-500_000_000_001, [999_999_999; 300]).sum() == -500_000_000_001
}

type Weight = Int where 1 <= it <= 999_999_999

test "no share goes against its total, or is over one step from its due" (
  total: i32,
  first: Weight,
  rest: List<Weight>,
) {
  weights = [Int(first)] + rest.map(weight => Int(weight))
  for at, share in spread(total, weights) {
    expect share * total >= 0
    expect (i128(share) * weights.sum() - i128(total) * weights[at]).abs() <= weights.sum()
  }
}
