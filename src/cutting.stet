// Works out the size that a pane's glass is cut to, in the window's steps if it has any.
import ./geometry { Axis, Extent, Profile }
import ./panes { Pane }
import ./problem { Problem }
import ./window { Step }

// The visible opening plus the rebate, minus the clearance, at each edge.
pub spec fn exact_cut(extent: Extent) -> Int {
  extent.size
    + extent.before.rebate
    - extent.before.clearance
    + extent.after.rebate
    - extent.after.clearance
}

// With a step, that goes to the nearer of the multiples on either side, or on a tie to the lower.
pub spec fn due_cut(extent: Extent, step: Step?) -> Int {
  exact = exact_cut(extent)
  size = step?.size else return exact
  below = exact / size * size
  if exact - below <= below + size - exact { below } else { below + size }
}

// Whether glass that reaches `lap` past this edge is in its rebate, with room to spare if the edge
// has a clearance.
spec fn sits_in(edge: Profile, lap: Int) -> Bool {
  room = edge.rebate - lap
  lap >= 1 and room >= 0 and (edge.clearance == 0 or room >= 1)
}

// Whether glass that's `cut` long can be set so that it sits in the rebates at both ends.
spec fn can_set(extent: Extent, cut: Int) -> Bool {
  any lap in 1..=extent.before.rebate {
    sits_in(extent.before, lap) and sits_in(extent.after, cut - extent.size - lap)
  }
}

// Whether glass that's set with its full clearance at either end laps into the opposite rebate.
spec fn reaches_across(extent: Extent, cut: Int) -> Bool {
  extent.recess_start() + extent.before.clearance + cut > extent.end()
    and extent.recess_end() - extent.after.clearance - cut < extent.start
}

// Whether glass that's `cut` long goes in, and is then held. Every listed size has to meet this.
pub spec fn can_hold(extent: Extent, cut: Int) -> Bool {
  can_set(extent, cut) and reaches_across(extent, cut)
}

pub fn size_to_cut(pane: Pane, axis: Axis, step: Step?) -> Int {
  spec opening = pane.cell.along(axis)
  claim if succeeds { result == due_cut(opening, step) }
  claim if succeeds and step is some(given) {
    result % given.size == 0 and -given.size <= 2 * (result - exact_cut(opening)) < given.size
  }

  // No glass is ordered that would fall out or wouldn't go in, and no other glass is refused.
  claim succeeds == can_hold(opening, due_cut(opening, step))
  claim if fails problem {
    step is some(given) and given.size > 1 and problem.span == given.span
  }

  proof has_position(opening, due_cut(opening, step))
  extent = pane.cell.along(axis)
  exact = extent.cut_size()
  Step { size, span } = step else return exact
  rounded = (exact + (size - 1) / 2) / size * size

  // Rounding down has to take off less than the smaller lap.
  least = exact - min(exact_lap(extent.before), exact_lap(extent.after)) + 1
  most = deepest_lap(extent.before) + extent.size + deepest_lap(extent.after)
  if least <= rounded <= most { return rounded }

  reason = if rounded < least {
    "it needs at least {least} mm to be held at both edges"
  } else {
    "its rebates only have room for {most} mm"
  }

  fail Problem {
    span,
    message: "in steps of {size}, pane {pane.number}'s cut {axis.dimension} of {exact} mm rounds to {rounded} mm, and {reason}",
  }
}

fn exact_lap(edge: Profile) -> Int { edge.rebate - edge.clearance }

// Rounding up has to leave 1 mm of an edge's clearance, if it has any.
fn deepest_lap(edge: Profile) -> Int { edge.rebate - min(edge.clearance, 1) }

// The glass goes as deep into the first rebate as it can, while it still laps into the second.
proof fn has_position(extent: Extent, cut: Int) {
  spec hidden = cut - extent.size
  claim if 2 <= hidden <= deepest_lap(extent.before) + deepest_lap(extent.after) {
    can_set(extent, cut)
  } by {
    spec lap = min(deepest_lap(extent.before), hidden - 1)
    prove sits_in(extent.before, lap) and sits_in(extent.after, cut - extent.size - lap)
  }
}
