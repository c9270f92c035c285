// Fits a sash into the rebates of its opening.
import ./geometry { Axis, Cell, Extent, Profile }
import ./problem { Problem }
import ./sizing { Length }
import ./spec/space { space_of }
import ./window { Sash }

// Whether `inside` has the members of `sash`, and they end a gap short of the back of each rebate.
pub spec fn is_inside_of(inside: Cell, sash: Sash, opening: Cell) -> Bool {
  [inside.across.before, inside.across.after, inside.down.before].all(edge => edge == sash.member)
    and inside.down.after == sash.bottom_rail
    and leaves_gap(inside.across, opening.across, sash.gap)
    and leaves_gap(inside.down, opening.down, sash.gap)
}

spec fn leaves_gap(inside: Extent, opening: Extent, gap: Int) -> Bool {
  inside.start - inside.before.width == opening.start - opening.before.rebate + gap
    and inside.start + inside.size + inside.after.width
      == opening.start + opening.size + opening.after.rebate - gap
}

// Whether the sash around `inside` reaches into the rebate on all four edges and not past its back,
// and the frame and bars hide none of its inside.
pub spec fn laps_into(inside: Cell, opening: Cell) -> Bool {
  laps_along(inside.across, opening.across) and laps_along(inside.down, opening.down)
}

spec fn laps_along(inside: Extent, opening: Extent) -> Bool {
  opening.recess_start() <= inside.outside_start() < opening.start < inside.start
    and inside.end() < opening.end() < inside.outside_end() <= opening.recess_end()
}

// Returns the sash's inside, which has its members at the edges.
pub fn fit_sash(opening: Cell, sash: Sash) -> Cell {
  claim succeeds == space_of(opening).holds(sash)
  claim if fails problem { problem.span == sash.span }
  claim if succeeds {
    is_inside_of(result, sash, opening) and laps_into(result, opening)
  }

  claim if succeeds { space_of(result) == space_of(opening).inside(sash) }

  Cell {
    across: fit_along(:across, opening.across, sash, sash.member),
    down: fit_along(:down, opening.down, sash, sash.bottom_rail),
  }
}

fn fit_along(axis: Axis, opening: Extent, sash: Sash, after: Profile) -> Extent {
  before = sash.member
  lap_before = lap(sash, before, opening.before.rebate, axis.first_edge)
  lap_after = lap(sash, after, opening.after.rebate, axis.last_edge)
  outside = lap_before + opening.size + lap_after
  members = before.width + after.width
  size = Length.of(outside - members) else fail Problem {
    span: sash.span,
    message: "this sash's {axis.dimension} is {outside} mm, and its members take {members} mm: no opening is left",
  }

  Extent { start: opening.start - lap_before + before.width, size, before, after }
}

// Returns how much of `member` lies in the opening's rebate.
fn lap(sash: Sash, member: Profile, rebate: Length, edge: Str) -> Int {
  if sash.gap >= rebate {
    fail Problem {
      span: sash.span,
      message: "the gap of {sash.gap} mm must be less than the rebate of {rebate} mm at this sash's {edge} edge, or nothing holds the sash",
    }
  }

  hidden = rebate - sash.gap
  if member.width <= hidden {
    fail Problem {
      span: sash.span,
      message: "this sash's {edge} member is {member.width} mm wide, and needs at least {hidden + 1} mm, since {hidden} mm of it lies in the rebate",
    }
  }

  hidden
}
