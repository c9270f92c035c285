// Where an opening is, and the glass that it takes. Positions are in millimeters from the frame's
// outside top left corner.
import ./sizing { Length, max_number }

pub type Clearance = Int where 0 <= it <= max_number

// The cross-section of a bar, or of one side of the frame or of a sash.
pub data Profile { width: Length, rebate: Length, clearance: Clearance }
  where clearance < rebate < width

// A bar has a rebate on both sides.
pub type Bar = Profile where 2 * it.rebate < it.width

// Mullions divide an opening across, and transoms divide it down.
pub table Axis | dimension: Str | first_edge: Str | last_edge: Str {
  across       | "width"        | "left"          | "right"
  down         | "height"       | "top"           | "bottom"
}

// What a division's bars are part of.
pub type Holder = frame | sash

pub table Axis.bar(self, holder: Holder) -> Str {
  :across | :frame => "mullion"
  :down   | :frame => "transom"
  :across | :sash  => "vertical bar"
  :down   | :sash  => "horizontal bar"
}

// A visible opening along one axis, with the profile at each end of it.
pub data Extent { start: Length, size: Length, before: Profile, after: Profile }

pub fn Extent.end(self) -> Int { @start + @size }

// Where the backs of the rebates are.
pub spec fn Extent.recess_start(self) -> Int { @start - @before.rebate }

pub spec fn Extent.recess_end(self) -> Int { @start + @size + @after.rebate }

// For the inside of the frame or of a sash, these give its outside.
pub fn Extent.outside_start(self) -> Int { @start - @before.width }

pub fn Extent.outside_end(self) -> Int { @end() + @after.width }

pub fn Extent.outside_size(self) -> Int { @outside_end() - @outside_start() }

// At each end the glass is held, and doesn't go past the back of the recess.
pub fn Extent.glass_start(self) -> Int {
  claim @start - @before.rebate <= result < @start

  @start - @before.rebate + @before.clearance
}

pub fn Extent.glass_end(self) -> Int {
  claim @start + @size < result <= @start + @size + @after.rebate

  @end() + @after.rebate - @after.clearance
}

// The glass is cut to this size unless the window has a step. See `cutting.size_to_cut`.
pub fn Extent.unrounded_cut(self) -> Int {
  claim result == @size + (@before.rebate - @before.clearance) + (@after.rebate - @after.clearance)
  claim @glass_start() + result == @glass_end()

  @glass_end() - @glass_start()
}

// A visible opening, which may be divided further.
pub data Cell { across: Extent, down: Extent }

pub fn Cell.along(self, axis: Axis) -> Extent {
  match axis {
    :across => @across
    :down => @down
  }
}

// Returns the part of this cell that has `extent` along `axis`, and all of the other axis.
pub fn Cell.narrowed(self, axis: Axis, extent: Extent) -> Cell {
  match axis {
    :across => Cell { across: extent, down: @down }
    :down => Cell { across: @across, down: extent }
  }
}

test "each end of a pane has its own rebate and clearance" {
  extent = Extent {
    start: 60,
    size: 500,
    before: Profile { width: 60, rebate: 15, clearance: 4 },
    after: Profile { width: 30, rebate: 10, clearance: 2 },
  }

  expect extent.unrounded_cut() == 519
  expect (extent.glass_start(), extent.glass_end()) == (49, 568)
}
