// Works out where every opening of a window is.
import ./geometry { Axis, Cell, Extent }
import ./problem { Problem, Span }
import ./sizing { Length, adds_up, due_size, fits }
import ./split { is_as_asked, marks_misfit, split, tiles }
import ./window { Division, Outline, Window }

// An opening and all that's inside it. It's one pane unless it's divided.
pub type Layout { pub readonly cell: Cell, pub readonly divided: Divided? }
  // At every depth, the openings and bars cover exactly the space that they divide.
  claim if @divided is some(divided) { covers(divided, @cell) }

pub data Divided { axis: Axis, parts: List<Layout> }

pub fn Divided.extents(self) -> List<Extent> { @parts.map(part => part.cell.along(@axis)) }

// Whether the parts tile `whole` along their axis, and each spans all of it along the other.
pub spec fn covers(divided: Divided, whole: Cell) -> Bool {
  parts = divided.parts
  match divided.axis {
    :across =>
      tiles(divided.extents(), whole.across) and parts.all(part => part.cell.down == whole.down)
    :down =>
      tiles(divided.extents(), whole.down) and parts.all(part => part.cell.across == whole.across)
  }
}

// Whether `layout` is divided as `asked` says, at every depth.
pub spec fn matches(layout: Layout, asked: Division?) -> Bool {
  division = asked else return layout.divided is none
  divided = layout.divided else return false
  divided.axis == division.axis
    and divided.parts.size == division.openings.size
    and is_as_asked(divided.extents(), division, layout.cell.along(division.axis).size)
    and every i in 0..divided.parts.size {
      matches(divided.parts[i], division.openings[i].division)
    }
}

// Whether `extent` is all that's between the two sides of the frame.
pub spec fn fills(extent: Extent, outline: Outline) -> Bool {
  extent.before == outline.before
    and extent.after == outline.after
    and extent.start == outline.before.width
    and outline.before.width + extent.size + outline.after.width == outline.size
}

// The visible size of an opening, as the rules give it.
pub spec data Space { width: Int, height: Int }

pub spec fn Space.along(self, axis: Axis) -> Int {
  if axis is :across { @width } else { @height }
}

pub spec fn Space.part(self, division: Division, at: Int) -> Space {
  require 0 <= at < division.openings.size

  size = due_size(division.room_in(@along(division.axis)), division.sizings(), at)
  match division.axis {
    :across => Space { width: size, height: @height }
    :down => Space { width: @width, height: size }
  }
}

pub spec fn space_inside(window: Window) -> Space {
  Space { width: window.across.inside_size(), height: window.down.inside_size() }
}

// Whether, at every depth, the sizes add up and each opening is at least 1 mm each way.
pub spec fn is_possible(space: Space, asked: Division?) -> Bool {
  if space.width < 1 or space.height < 1 { return false }
  division = asked else return true
  adds_up(division.room_in(space.along(division.axis)), division.sizings())
    and every i in 0..division.openings.size {
      is_possible(space.part(division, i), division.openings[i].division)
    }
}

// Whether `spot` is on a misfit in this division or in one inside it. A division is only blamed for
// the space that it really has, so all those around it have to fit.
pub spec fn marks_fault(spot: Span, space: Space, asked: Division?) -> Bool {
  division = asked else return false
  size = space.along(division.axis)
  if not fits(division.room_in(size), division.sizings()) {
    return marks_misfit(spot, division, size)
  }

  any i in 0..division.openings.size {
    marks_fault(spot, space.part(division, i), division.openings[i].division)
  }
}

// Whether `spot` is on a size that the frame uses up, or else on a division or share that's at
// fault.
pub spec fn marks_impossible(spot: Span, window: Window) -> Bool {
  space = space_inside(window)
  if space.width < 1 { return spot == window.across.span }
  if space.height < 1 { return spot == window.down.span }
  marks_fault(spot, space, window.division)
}

pub fn lay_out(window: Window) -> Layout {
  claim succeeds == is_possible(space_inside(window), window.division)
  claim if fails problem { marks_impossible(problem.span, window) }
  claim if succeeds {
    fills(result.cell.across, window.across) and fills(result.cell.down, window.down)
  }

  claim if succeeds { matches(result, window.division) }

  inside = Cell { across: inside_of(window.across, :across), down: inside_of(window.down, :down) }
  lay_out_cell(inside, window.division)
}

fn inside_of(outline: Outline, axis: Axis) -> Extent {
  Outline { before, after, .. } = outline
  sides = before.width + after.width
  size = Length.of(outline.size - sides) else fail Problem {
    span: outline.span,
    message: "the {axis.dimension} is {outline.size} mm, and the frame takes {sides} mm: no opening is left",
  }

  Extent { start: before.width, size, before, after }
}

fn lay_out_cell(cell: Cell, asked: Division?) -> Layout {
  spec space = Space { width: cell.across.size, height: cell.down.size }
  claim succeeds == is_possible(space, asked)
  claim if fails problem { marks_fault(problem.span, space, asked) }
  claim if succeeds { result.cell == cell and matches(result, asked) }

  division = asked else return Layout { cell, divided: none }
  axis = division.axis
  extents = split(cell.along(axis), division)
  var parts = List<Layout>()
  for i, extent in extents {
    invariant parts.size == i
    invariant every k in 0..i {
      parts[k].cell == cell.narrowed(axis, extents[k])
        and matches(parts[k], division.openings[k].division)
    }

    invariant every k in 0..i {
      is_possible(space.part(division, k), division.openings[k].division)
    }

    parts.push(lay_out_cell(cell.narrowed(axis, extent), division.openings[i].division))
  }

  divided = Divided { axis, parts }
  prove divided.extents() == extents
  Layout { cell, divided }
}
