import decimal
import ./sizing { Length }

test share_out {
  101, [1, 1, 1]   => [34, 34, 33]
  100, [1, 2]      => [33, 67]
  0, [3, 1]        => [0, 0]
  5, [0, 1, 0, 1]  => [0, 3, 0, 2]
  10, [2, 1, 1, 0] => [5, 3, 2, 0]
}

test "in a long row of equal shares, the first ones get the leftovers" {
  expect share_out(1037, List.filled(100, 1)) == List.filled(37, 11) + List.filled(63, 10)
}

test "it agrees with std's largest remainder method" (
  rest: Length,
  first: Length,
  others: List<u8>,
) {
  weights = [Int(first)] + others.map(weight => Int(weight))
  expect share_out(rest, weights) == decimal.split_by_weights(rest, weights)
}
