// Divides whole millimeters by weight, and decides who gets the ones that are left over.
//
// std's `split_by_weights` follows the same rule, but doesn't claim it, so no proof could use it.

// What each share loses in rounding down, in parts of which `weights.sum()` make a millimeter.
spec fn losses_of(rest: Int, weights: [Int]) -> [Int] {
  require weights.sum() > 0

  weights.map(weight => rest * weight % weights.sum())
}

// A share is ahead of another if it lost more, or if it lost the same and is written first.
spec fn is_ahead(losses: [Int], one: Int, other: Int) -> Bool {
  0 <= one < losses.size
    and 0 <= other < losses.size
    and (losses[one] > losses[other] or (losses[one] == losses[other] and one < other))
}

spec fn count_ahead(losses: [Int], at: Int) -> Int {
  range_list(0, losses.size).count(other => is_ahead(losses, other, at))
}

// Each share is rounded down, and gets one more if a millimeter is left once all those ahead of it
// have had theirs.
pub spec fn due_share(rest: Int, weights: [Int], at: Int) -> Int {
  require weights.sum() > 0, 0 <= at < weights.size

  total = weights.sum()
  leftover = rest - weights.sum(weight => rest * weight / total)
  rest * weights[at] / total
    + if count_ahead(losses_of(rest, weights), at) < leftover { 1 } else { 0 }
}

pub fn share_out(rest: Size, weights: [Int]) -> List<Int> {
  proved require weights.sum() > 0 and weights.all(weight => weight >= 0)
  claim result.size == weights.size and result.sum() == rest
  claim every i in 0..weights.size { result[i] == due_share(rest, weights, i) }
  claim every i in 0..weights.size {
    (result[i] - 1) * weights.sum() < rest * weights[i] < (result[i] + 1) * weights.sum()
  }

  // Nobody gets more than a share with a larger weight, or than an equal one that's written first.
  claim every i in 0..weights.size {
    every j in 0..weights.size {
      if weights[i] > weights[j] or (weights[i] == weights[j] and i < j) { result[i] >= result[j] }
    }
  }

  total = weights.sum()
  var shares = weights.map(weight => rest * weight / total)
  losses = weights.map(weight => rest * weight % total)
  leftover = rest - shares.sum()
  proof losses_add_up(rest, weights, total)
  prove losses.sum() == leftover * total
  proof enough_have_lost(losses, total, leftover)
  prove losses == losses_of(rest, weights)
  queue = neediest_first(losses)
  spec rounded = shares
  for served in 0..leftover {
    invariant shares.size == weights.size and shares.sum() == rounded.sum() + served
    invariant every i in 0..weights.size {
      shares[i] == rounded[i] + if count_ahead(losses, i) < served { 1 } else { 0 }
    }

    shares[queue[served]] += 1
  }

  prove every i in 0..weights.size {
    every j in 0..weights.size {
      if weights[i] > weights[j] or (weights[i] == weights[j] and i < j) { shares[i] >= shares[j] }
    }
  } by {
    if rest > 0 { heavier_is_due_no_less(rest, weights, i, j) }
  }

  shares
}

// Returns the shares' positions, in the order that they get a leftover millimeter.
fn neediest_first(losses: [Int]) -> List<Int> {
  claim result.size == losses.size
  claim every place, at in result { 0 <= at < losses.size and count_ahead(losses, at) == place }
  claim every at in 0..losses.size {
    0 <= count_ahead(losses, at) < losses.size and result[count_ahead(losses, at)] == at
  }

  var queue = List.filled_by(losses.size, at => at)
  queue.sort_by(at => (-losses[at], at))

  prove every place in 0..queue.size { count_ahead(losses, queue[place]) == place } by {
    place_in_queue(losses, queue, place)
  }

  queue
}

proof fn place_in_queue(losses: [Int], queue: [Int], place: Int) {
  require is_permutation(queue, range_list(0, losses.size)), 0 <= place < queue.size
  require every j in 0..queue.size {
    every i in 0..j { is_ahead(losses, queue[i], queue[j]) }
  }

  claim count_ahead(losses, queue[place]) == place

  prove queue[..place].count(other => is_ahead(losses, other, queue[place])) == place
  prove queue.count(other => is_ahead(losses, other, queue[place])) == place
}

proof fn losses_add_up(rest: Int, weights: [Int], total: Int) {
  require total > 0
  claim weights.sum(weight => rest * weight % total)
    == rest * weights.sum() - weights.sum(weight => rest * weight / total) * total
}

// So a share that came out even never gets a leftover millimeter.
proof fn enough_have_lost(losses: [Int], total: Int, leftover: Int) {
  require total > 0, losses.sum() == leftover * total, losses.all(loss => 0 <= loss < total)
  claim 0 <= leftover <= losses.size
  claim every at in 0..losses.size { losses[at] > 0 or count_ahead(losses, at) >= leftover }

  sum_is_bounded(losses, total)
}

proof fn sum_is_bounded(losses: [Int], most: Int) {
  require losses.all(loss => loss <= most)
  claim losses.sum() <= losses.count(loss => loss > 0) * most

  if losses.size > 0 { sum_is_bounded(losses[..losses.size - 1], most) }
}

proof fn heavier_is_due_no_less(rest: Int, weights: [Int], i: Int, j: Int) {
  require rest > 0, weights.sum() > 0, 0 <= i < weights.size, 0 <= j < weights.size
  require weights[j] >= 0, weights[i] > weights[j] or (weights[i] == weights[j] and i < j)
  claim due_share(rest, weights, i) >= due_share(rest, weights, j)

  spec losses = losses_of(rest, weights)
  spec total = weights.sum()
  prove rest * weights[i] >= rest * weights[j]
  if rest * weights[i] / total == rest * weights[j] / total {
    prove is_ahead(losses, i, j)
    prove count_ahead(losses, i) <= count_ahead(losses, j)
  }
}
