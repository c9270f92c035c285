// Shows that putting a sash in an opening changes no size or position outside that opening.
import ../geometry { Extent }
import ../layout { Layout, fills, matches }
import ../split { tiles }
import ../window { Contents, Outline, Window }

// Whether the two ask for the same, apart from what's in an opening where either has a sash.
spec fn ask_the_same(one: Contents, other: Contents) -> Bool {
  if one.sash is not none or other.sash is not none { return true }
  first = one.division else return other.division is none
  second = other.division else return false
  first.axis == second.axis
    and first.bars == second.bars
    and first.sizings() == second.sizings()
    and first.openings.size == second.openings.size
    and every i in 0..first.openings.size {
      ask_the_same(first.openings[i].contents, second.openings[i].contents)
    }
}

// Whether every opening has the same size, position and edges in both, apart from those inside an
// opening where either has a sash.
spec fn are_the_same(one: Layout, other: Layout) -> Bool {
  if one.cell != other.cell { return false }
  if one.sash is not none or other.sash is not none { return true }
  first = one.divided else return other.divided is none
  second = other.divided else return false
  first.parts.size == second.parts.size
    and every i in 0..first.parts.size { are_the_same(first.parts[i], second.parts[i]) }
}

// This is what `lay_out` claims of its result.
spec fn is_layout_of(layout: Layout, window: Window) -> Bool {
  fills(layout.cell.across, window.across)
    and fills(layout.cell.down, window.down)
    and matches(layout, window.contents)
}

spec fn is_same_frame(one: Outline, other: Outline) -> Bool {
  one.size == other.size and one.before == other.before and one.after == other.after
}

pub proof fn sashes_move_nothing(one: Window, other: Window, first: Layout, second: Layout) {
  require is_layout_of(first, one), is_layout_of(second, other)
  require is_same_frame(one.across, other.across), is_same_frame(one.down, other.down)
  require ask_the_same(one.contents, other.contents)
  claim are_the_same(first, second)

  nothing_moves_in(one.contents, other.contents, first, second)
}

proof fn nothing_moves_in(one: Contents, other: Contents, first: Layout, second: Layout) {
  require matches(first, one), matches(second, other), first.cell == second.cell
  require ask_the_same(one, other)
  claim are_the_same(first, second)

  if one.sash is none
      and other.sash is none
      and one.division is some(asked)
      and other.division is some(other_asked)
      and first.divided is some(divided)
      and second.divided is some(other_divided) {
    prove every i in 0..divided.parts.size {
      are_the_same(divided.parts[i], other_divided.parts[i])
    } by {
      same_tiles(divided.extents(), other_divided.extents(), first.cell.along(divided.axis), i)
      nothing_moves_in(
        asked.openings[i].contents,
        other_asked.openings[i].contents,
        divided.parts[i],
        other_divided.parts[i],
      )
    }
  }
}

// The sizes and the bars settle where each opening is.
proof fn same_tiles(one: [Extent], other: [Extent], whole: Extent, at: Int) {
  require tiles(one, whole), tiles(other, whole), 0 <= at < one.size, one.size == other.size
  require every i in 0..one.size { one[i].size == other[i].size }
  require every i in 0..one.size - 1 { one[i].after == other[i].after }
  claim one[at] == other[at]
  decreases at

  if at > 0 { same_tiles(one, other, whole, at - 1) }
}
