import ./helpers { problem_from }
import ./problem { Span }

const span = Span { start: 7, end: 9 }

fn timber(width: Length, rebate: Length) -> Profile { Profile { width, rebate, clearance: 1 } }

// `rebates` are those at the left, the right, the top and the bottom.
fn opening(width: Length, height: Length, rebates: [Length; 4] = [12, 12, 12, 12]) -> Cell {
  edges = rebates.map(rebate => timber(60, rebate))
  Cell {
    across: Extent { start: 620, size: width, before: edges[0], after: edges[1] },
    down: Extent { start: 60, size: height, before: edges[2], after: edges[3] },
  }
}

fn sash_of(member: Length, bottom_rail: Length, gap: Size) -> Sash {
  Sash { member: timber(member, 10), bottom_rail: timber(bottom_rail, 8), gap, span }
}

fn refusal(cell: Cell, sash: Sash) -> Text {
  problem = problem_from(() => fit_sash(cell, sash))
  expect problem.span == span
  problem.message
}

test "a sash reaches into each edge's own rebate, less the gap" {
  expect fit_sash(opening(520, 1080, [12, 15, 9, 20]), sash_of(48, 70, 2)) == Cell {
    across: Extent { start: 658, size: 447, before: timber(48, 10), after: timber(48, 10) },
    down: Extent { start: 101, size: 987, before: timber(48, 10), after: timber(70, 8) },
  }

  across = fit_sash(opening(520, 1080), sash_of(48, 48, 0)).across
  expect (across.outside_start(), across.outside_end()) == (608, 1152)
}

test "the gap has to be less than the rebate at every edge" {
  (at, edge) = each((0, "left"), (1, "right"), (2, "top"), (3, "bottom"))
  var rebates: [Length; 4] = [12, 12, 12, 12]
  rebates[at] = 8
  expect fit_sash(opening(500, 500, rebates), sash_of(48, 48, 7)) succeeds
  expect refusal(opening(500, 500, rebates), sash_of(48, 48, 8))
    == "the gap of 8 mm must be less than the rebate of 8 mm at this sash's {edge} edge, or nothing holds the sash"
}

test "every member has to be wider than its part in the rebate" {
  (at, edge) = each((0, "left"), (1, "right"), (2, "top"), (3, "bottom"))
  var rebates: [Length; 4] = [12, 12, 12, 12]
  rebates[at] = 22
  (member, bottom_rail) = if edge == "bottom" { (48, 20) } else { (20, 48) }
  expect fit_sash(opening(500, 500, rebates), sash_of(member, bottom_rail, 3)) succeeds
  expect refusal(opening(500, 500, rebates), sash_of(member, bottom_rail, 2))
    == "this sash's {edge} member is 20 mm wide, and needs at least 21 mm, since 20 mm of it lies in the rebate"
}

test "the members have to leave 1 mm each way" {
  sash = sash_of(48, 70, 2)
  inside = fit_sash(opening(77, 99), sash)
  expect (inside.across.size, inside.down.size) == (1, 1)
  expect refusal(opening(76, 99), sash)
    == "this sash's width is 96 mm, and its members take 96 mm: no opening is left"
  expect refusal(opening(77, 98), sash)
    == "this sash's height is 118 mm, and its members take 118 mm: no opening is left"
}
