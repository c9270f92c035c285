// The room that the rules give each opening. Only claims use this.
import ../geometry { Axis, Cell, Extent, Profile }
import ../sizing { due_size }
import ../window { Contents, Division, Outline, Sash, Window }

// An opening along one axis: its visible size, and the rebate at each end.
pub spec data Stretch { size: Int, before: Int, after: Int }

pub spec data Space { across: Stretch, down: Stretch }

pub spec fn space_of(cell: Cell) -> Space {
  Space { across: stretch_of(cell.across), down: stretch_of(cell.down) }
}

spec fn stretch_of(extent: Extent) -> Stretch {
  Stretch { size: extent.size, before: extent.before.rebate, after: extent.after.rebate }
}

// What's left between a sash's members, when it's in this space.
pub spec fn Space.inside(self, sash: Sash) -> Space {
  Space {
    across: @across.inside(sash.member, sash.member, sash.gap),
    down: @down.inside(sash.member, sash.bottom_rail, sash.gap),
  }
}

spec fn Stretch.inside(self, first: Profile, last: Profile, gap: Int) -> Stretch {
  outside = @size + (@before - gap) + (@after - gap)
  Stretch { size: outside - first.width - last.width, before: first.rebate, after: last.rebate }
}

// Whether each member lies partly in its rebate and partly out of it, and they leave an opening.
pub spec fn Space.holds(self, sash: Sash) -> Bool {
  0 < @across.before - sash.gap < sash.member.width
    and 0 < @across.after - sash.gap < sash.member.width
    and 0 < @down.before - sash.gap < sash.member.width
    and 0 < @down.after - sash.gap < sash.bottom_rail.width
    and @inside(sash).across.size >= 1
    and @inside(sash).down.size >= 1
}

pub spec fn Space.along(self, axis: Axis) -> Stretch {
  if axis is :across { @across } else { @down }
}

pub spec fn Space.part(self, division: Division, at: Int) -> Space {
  require 0 <= at < division.openings.size

  (whole, bars) = (@along(division.axis), division.bars)
  part = Stretch {
    size: due_size(division.room_in(whole.size), division.sizings(), at),
    before: if at == 0 { whole.before } else { bars[at - 1].rebate },
    after: if at == bars.size { whole.after } else { bars[at].rebate },
  }

  match division.axis {
    :across => Space { across: part, down: @down }
    :down => Space { across: @across, down: part }
  }
}

pub spec fn Space.glazed(self, contents: Contents) -> Space {
  if contents.sash is some(sash) { @inside(sash) } else { self }
}

pub spec fn space_inside(window: Window) -> Space {
  Space { across: stretch_inside(window.across), down: stretch_inside(window.down) }
}

spec fn stretch_inside(outline: Outline) -> Stretch {
  Stretch {
    size: outline.inside_size(),
    before: outline.before.rebate,
    after: outline.after.rebate,
  }
}
