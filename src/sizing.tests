test divide {
  900, [:fixed(400), :fixed(500)]          => [400, 500]
  900, [:fixed(300), :share(2), :share(1)] => [300, 400, 200]
  3, [:share(1), :fixed(1), :share(1)]     => [1, 1, 1]
}

test "leftover millimeters go to the shares that lost the most" {
  expect divide(100, [:share(1), :share(2)]) == [33, 67]
  expect divide(100, [:share(4), :share(2), :share(1)]) == [57, 29, 14]
}

test "on a tie they go to the earlier share, and never to a fixed size" {
  expect divide(101, [:share(1), :share(1), :share(1)]) == [34, 34, 33]
  expect divide(111, [:fixed(10), :share(5), :share(5)]) == [10, 51, 50]
}

test "the largest numbers don't overflow" {
  huge = Sizing.share(max_number)
  expect divide(max_number, [huge, huge]) == [500_000_000, 499_999_999]
}

test "sizes that can't fill the room exactly are refused" {
  expect divide(899, [:fixed(400), :fixed(500)]) fails :overfull
  expect divide(901, [:fixed(400), :fixed(500)]) fails :unfilled
  expect divide(-1, [:share(1), :share(1)]) fails :overfull
  expect divide(400, [:fixed(400), :share(1)]) fails :starved(1)
  expect divide(100, [:share(1), :share(1000)]) fails :starved(0)
}

// The rule as README.md words it, a millimeter at a time.
fn shares_by_hand(rest: Int, weights: [Int]) -> List<Int> {
  total = weights.sum()
  var sizes = weights.map(weight => rest * weight / total)
  while sizes.sum() < rest {
    var neediest = 0
    for i in 1..sizes.size {
      lost = rest * weights[i] - sizes[i] * total
      if lost > rest * weights[neediest] - sizes[neediest] * total { neediest = i }
    }

    sizes[neediest] += 1
  }

  sizes
}

fn expect_the_rule(rest: Int, weights: [Int]) {
  asked = weights.map(weight => Sizing.share(weight))
  expected = shares_by_hand(rest, weights)
  if expected.has(0) {
    expect divide(rest, asked) fails :starved(_)
  } else {
    expect divide(rest, asked) == expected
  }
}

test "every small division follows the rule" {
  for rest in 0..40 {
    for a in 1..=4 {
      for b in 1..=4 {
        for c in 1..=4 { expect_the_rule(rest, [a, b, c]) }
      }
    }
  }
}

test "any division follows the rule" (rest: Length, first: Weight, others: List<Weight>) {
  expect_the_rule(rest, [Int(first)] + others.map(weight => Int(weight)))
}
