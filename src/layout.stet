// Works out where every opening of a window is.
import ./geometry { Axis, Cell, Extent, Holder }
import ./problem { Problem, Span }
import ./sash { fit_sash, is_inside_of, laps_into }
import ./sizing { Length, adds_up, fits }
import ./spec/space { Space, space_inside, space_of }
import ./split { is_as_asked, marks_misfit, split, tiles }
import ./window { Contents, Division, Outline, Window }

// An opening and all that's inside it. It's one pane unless it's divided.
pub type Layout {
  pub readonly cell: Cell,
  pub readonly sash: Cell?,  // the inside of the opening's sash, if it has one
  pub readonly divided: Divided?,
}
  claim if @sash is some(inside) { laps_into(inside, @cell) }
  // At every depth, the openings and bars cover exactly the space that they divide.
  claim if @divided is some(divided) { covers(divided, @glazed()) }

// What the one pane fills, or the division divides.
pub fn Layout.glazed(self) -> Cell { @sash else @cell }

pub data Divided { axis: Axis, parts: List<Layout> }

pub fn Divided.extents(self) -> List<Extent> { @parts.map(part => part.cell.along(@axis)) }

// Whether the parts tile `whole` along their axis, and each spans all of it along the other.
pub spec fn covers(divided: Divided, whole: Cell) -> Bool {
  parts = divided.parts
  match divided.axis {
    :across =>
      tiles(divided.extents(), whole.across) and parts.all(part => part.cell.down == whole.down)
    :down =>
      tiles(divided.extents(), whole.down) and parts.all(part => part.cell.across == whole.across)
  }
}

// Whether `layout` has the sashes and divisions that `asked` says, at every depth.
pub spec fn matches(layout: Layout, asked: Contents) -> Bool {
  if asked.sash is some(sash) {
    if not (layout.sash is some(inside) and is_inside_of(inside, sash, layout.cell)) {
      return false
    }
  } else if layout.sash is not none {
    return false
  }

  division = asked.division else return layout.divided is none
  divided = layout.divided else return false
  divided.axis == division.axis
    and divided.parts.size == division.openings.size
    and is_as_asked(divided.extents(), division, layout.glazed().along(division.axis).size)
    and every i in 0..divided.parts.size {
      matches(divided.parts[i], division.openings[i].contents)
    }
}

// Whether `extent` is all that's between the two sides of the frame.
pub spec fn fills(extent: Extent, outline: Outline) -> Bool {
  extent.before == outline.before
    and extent.after == outline.after
    and extent.start == outline.before.width
    and outline.before.width + extent.size + outline.after.width == outline.size
}

// Whether, at every depth, the sashes fit, the sizes add up and each opening is at least 1 mm each
// way.
pub spec fn is_possible(space: Space, asked: Contents) -> Bool {
  if space.across.size < 1 or space.down.size < 1 { return false }
  if asked.sash is some(sash) and not space.holds(sash) { return false }
  division = asked.division else return true
  glazed = space.glazed(asked)
  adds_up(division.room_in(glazed.along(division.axis).size), division.sizings())
    and every i in 0..division.openings.size {
      is_possible(glazed.part(division, i), division.openings[i].contents)
    }
}

// Whether `spot` is on a sash or a division that doesn't fit, here or further in. Each is only
// blamed for the space that it really has, so all those around it have to fit.
pub spec fn marks_fault(spot: Span, space: Space, asked: Contents) -> Bool {
  if asked.sash is some(sash) and not space.holds(sash) { return spot == sash.span }
  division = asked.division else return false
  glazed = space.glazed(asked)
  size = glazed.along(division.axis).size
  if not fits(division.room_in(size), division.sizings()) {
    return marks_misfit(spot, division, size)
  }

  any i in 0..division.openings.size {
    marks_fault(spot, glazed.part(division, i), division.openings[i].contents)
  }
}

// Whether `spot` is on a size that the frame uses up, or else on a sash, division or share that's
// at fault.
pub spec fn marks_impossible(spot: Span, window: Window) -> Bool {
  space = space_inside(window)
  if space.across.size < 1 { return spot == window.across.span }
  if space.down.size < 1 { return spot == window.down.span }
  marks_fault(spot, space, window.contents)
}

pub fn lay_out(window: Window) -> Layout {
  claim succeeds == is_possible(space_inside(window), window.contents)
  claim if fails problem { marks_impossible(problem.span, window) }
  claim if succeeds {
    fills(result.cell.across, window.across) and fills(result.cell.down, window.down)
  }

  claim if succeeds { matches(result, window.contents) }

  inside = Cell { across: inside_of(window.across, :across), down: inside_of(window.down, :down) }
  lay_out_cell(inside, window.contents, :frame)
}

fn inside_of(outline: Outline, axis: Axis) -> Extent {
  Outline { before, after, .. } = outline
  sides = before.width + after.width
  size = Length.of(outline.size - sides) else fail Problem {
    span: outline.span,
    message: "the {axis.dimension} is {outline.size} mm, and the frame takes {sides} mm: no opening is left",
  }

  Extent { start: before.width, size, before, after }
}

fn lay_out_cell(cell: Cell, asked: Contents, around: Holder) -> Layout {
  spec space = space_of(cell)
  claim succeeds == is_possible(space, asked)
  claim if fails problem { marks_fault(problem.span, space, asked) }
  claim if succeeds { result.cell == cell and matches(result, asked) }

  sash: Cell? = if asked.sash is some(wanted) { fit_sash(cell, wanted) } else { none }
  division = asked.division else return Layout { cell, sash, divided: none }
  (glazed, axis, holder) = (sash else cell, division.axis, asked.holder(around))
  extents = split(glazed.along(axis), division, holder)
  var parts = List<Layout>()
  for i, extent in extents {
    invariant parts.size == i
    invariant every k in 0..i {
      parts[k].cell == glazed.narrowed(axis, extents[k])
        and matches(parts[k], division.openings[k].contents)
    }

    invariant every k in 0..i {
      is_possible(space.glazed(asked).part(division, k), division.openings[k].contents)
    }

    parts.push(lay_out_cell(glazed.narrowed(axis, extent), division.openings[i].contents, holder))
  }

  divided = Divided { axis, parts }
  prove divided.extents() == extents
  Layout { cell, sash, divided }
}
