// The rectangles that glass, sashes and recesses take up. Only claims use this.
import ../geometry { Cell }

pub spec data Area { left: Int, right: Int, top: Int, bottom: Int }

pub spec fn glass_of(cell: Cell) -> Area {
  Area {
    left: cell.across.glass_start(),
    right: cell.across.glass_end(),
    top: cell.down.glass_start(),
    bottom: cell.down.glass_end(),
  }
}

// The opening and its rebates.
pub spec fn recess_of(cell: Cell) -> Area {
  Area {
    left: cell.across.recess_start(),
    right: cell.across.recess_end(),
    top: cell.down.recess_start(),
    bottom: cell.down.recess_end(),
  }
}

// All of the frame or the sash that has this inside.
pub spec fn outside_of(inside: Cell) -> Area {
  Area {
    left: inside.across.outside_start(),
    right: inside.across.outside_end(),
    top: inside.down.outside_start(),
    bottom: inside.down.outside_end(),
  }
}

pub spec fn Area.is_in(self, outer: Area) -> Bool {
  outer.left <= @left and @right <= outer.right and outer.top <= @top and @bottom <= outer.bottom
}

// Whether it's in `outer`, and reaches none of its edges.
pub spec fn Area.is_well_in(self, outer: Area) -> Bool {
  outer.left < @left and @right < outer.right and outer.top < @top and @bottom < outer.bottom
}

// Whether it ends short of `other`, to its left or above it.
pub spec fn Area.is_before(self, other: Area) -> Bool { @right < other.left or @bottom < other.top }

pub spec fn Area.is_apart_from(self, other: Area) -> Bool {
  @is_before(other) or other.is_before(self)
}
