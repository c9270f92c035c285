// Works out the size that a pane's glass is cut to, in the window's steps if it has any.
import ./geometry { Axis, Extent, Profile }
import ./panes { Pane }
import ./problem { Problem }
import ./sizing { Length }
import ./window { Step }

// The visible opening plus the rebate, minus the clearance, at each edge.
pub spec fn exact_cut(extent: Extent) -> Int {
  extent.size
    + extent.before.rebate
    - extent.before.clearance
    + extent.after.rebate
    - extent.after.clearance
}

// With a step, that goes to the nearer of the multiples on either side, or on a tie to the lower.
pub spec fn due_cut(extent: Extent, step: Step?) -> Int {
  exact = exact_cut(extent)
  size = step?.size else return exact
  below = exact / size * size
  if exact - below <= below + size - exact { below } else { below + size }
}

// Whether glass that reaches `lap` past this edge is in its rebate, with room to spare if the edge
// has a clearance.
spec fn sits_in(edge: Profile, lap: Int) -> Bool {
  room = edge.rebate - lap
  lap >= 1 and room >= 0 and (edge.clearance == 0 or room >= 1)
}

// Whether glass that's `cut` long can be set so that it sits in the rebates at both ends.
spec fn can_set(extent: Extent, cut: Int) -> Bool {
  any lap in 1..=extent.before.rebate {
    sits_in(extent.before, lap) and sits_in(extent.after, cut - extent.size - lap)
  }
}

// Whether glass that's set with its full clearance at either end laps into the opposite rebate.
spec fn reaches_across(extent: Extent, cut: Int) -> Bool {
  extent.recess_start() + extent.before.clearance + cut > extent.end()
    and extent.recess_end() - extent.after.clearance - cut < extent.start
}

// Whether glass that's `cut` long goes in, and is then held. Every listed size has to meet this.
pub spec fn can_hold(extent: Extent, cut: Int) -> Bool {
  can_set(extent, cut) and reaches_across(extent, cut)
}

pub fn size_to_cut(pane: Pane, axis: Axis, step: Step?) -> Int {
  claim if succeeds { result == due_cut(pane.cell.along(axis), step) }
  claim if succeeds and step is some(given) {
    result % given.size == 0
      and -given.size <= 2 * (result - exact_cut(pane.cell.along(axis))) < given.size
  }

  // No glass is ordered that would fall out or wouldn't go in, and no other glass is refused.
  claim succeeds == can_hold(pane.cell.along(axis), due_cut(pane.cell.along(axis), step))
  claim if fails problem {
    step is some(given) and given.size > 1 and problem.span == given.span
  }

  extent = pane.cell.along(axis)
  proof has_position(extent, due_cut(extent, step))
  exact = extent.unrounded_cut()
  given = step else return exact
  rounded = nearest_multiple(exact, given.size)
  if least_cut(extent) <= rounded <= most_cut(extent) { return rounded }
  fail explain(pane, axis, given, rounded)
}

// The division rounds down, so adding just under half a step first carries a size up only if it's
// past halfway. In steps of 10 that adds 4, which takes 546 to 550, and leaves 545 short of it.
fn nearest_multiple(size: Int, step: Length) -> Int { (size + (step - 1) / 2) / step * step }

// Rounding down has to take off less than the smaller lap.
fn least_cut(extent: Extent) -> Int {
  extent.unrounded_cut() - min(exact_lap(extent.before), exact_lap(extent.after)) + 1
}

fn most_cut(extent: Extent) -> Int {
  deepest_lap(extent.before) + extent.size + deepest_lap(extent.after)
}

fn exact_lap(edge: Profile) -> Int { edge.rebate - edge.clearance }

// Rounding up has to leave 1 mm of an edge's clearance, if it has any.
fn deepest_lap(edge: Profile) -> Int { edge.rebate - min(edge.clearance, 1) }

// Says which of the two limits `rounded` is beyond.
fn explain(pane: Pane, axis: Axis, step: Step, rounded: Int) -> Problem {
  extent = pane.cell.along(axis)
  reason = if rounded < least_cut(extent) {
    "it needs at least {least_cut(extent)} mm to be held at both edges"
  } else {
    "its rebates only have room for {most_cut(extent)} mm"
  }

  Problem {
    span: step.span,
    message: "in steps of {step.size}, pane {pane.number}'s cut {axis.dimension} of {extent.unrounded_cut()} mm rounds to {rounded} mm, and {reason}",
  }
}

// The glass goes as deep into the first rebate as it can, while it still laps into the second.
proof fn has_position(extent: Extent, cut: Int) {
  spec hidden = cut - extent.size
  claim if 2 <= hidden <= deepest_lap(extent.before) + deepest_lap(extent.after) {
    can_set(extent, cut)
  } by {
    spec lap = min(deepest_lap(extent.before), hidden - 1)
    prove sits_in(extent.before, lap) and sits_in(extent.after, cut - extent.size - lap)
  }
}
