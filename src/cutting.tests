import ./geometry { Cell, Profile }
import ./problem { Span }

const span = Span { start: 3, end: 5 }
const frame = Profile { width: 60, rebate: 12, clearance: 3 }

// Between two sides of the frame, the exact cut is 18 mm more than `visible`.
fn width_to_cut(visible: Length, step: Length, before: Profile = frame) -> Int {
  across = Extent { start: 60, size: visible, before, after: frame }
  down = Extent { start: 60, size: 100, before: frame, after: frame }
  size_to_cut(Pane { number: "2.1", cell: Cell { across, down } }, :across, Step {
    size: step,
    span,
  })
}

test "a size goes to the nearest multiple, and down from halfway" {
  expect [522, 526, 527, 528, 532].map(visible => width_to_cut(visible, 10))
    == [540, 540, 540, 550, 550]
  expect [534, 535].map(visible => width_to_cut(visible, 5)) == [550, 555]
  expect width_to_cut(527, 2) == 544
  expect width_to_cut(527, 1) == 545
}

test "rounding up leaves 1 mm of the clearance at each edge" {
  expect width_to_cut(538, 20) == 560
  expect width_to_cut(537, 20) fails Problem {
    span,
    message: "in steps of 20, pane 2.1's cut width of 555 mm rounds to 560 mm, and its rebates only have room for 559 mm",
  }
}

test "rounding down takes off less than a lap" {
  expect width_to_cut(490, 50) == 500
  expect width_to_cut(491, 50) fails Problem {
    span,
    message: "in steps of 50, pane 2.1's cut width of 509 mm rounds to 500 mm, and it needs at least 501 mm to be held at both edges",
  }
}

test "glass isn't rounded away to nothing" {
  expect width_to_cut(1, each(38, 999_999_999)) fails Problem { message, .. }
    and message.contains("rounds to 0 mm")
}

test "one edge's clearance makes up for the other's" {
  tight = Profile { ..frame, clearance: 0 }
  expect width_to_cut(527, 10, before: tight) == 550
  expect width_to_cut(526, 10, before: tight) fails Problem { .. }
}
