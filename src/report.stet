// Writes the cutting list, the sashes, and the sums that account for every millimeter.
import unicode
import ./cutting { can_hold, due_cut, size_to_cut }
import ./geometry { Axis, Cell, Extent }
import ./layout { Layout }
import ./panes { Pane, PlacedSash, list_panes, list_sashes, number_in, prefix_of, shown_number }
import ./window { Step }

const list_columns: [unicode.Align; 7] = [:left, :right, :right, :right, :right, :right, :right]
const sashes_title = "Sashes (mm)\n"
const sums_title = "Sums (mm, with the frame and bars in parentheses)\n"
const sums_columns: [unicode.Align; 4] = [:left, :left, :right, :left]

pub fn report(layout: Layout, step: Step?) -> Text {
  claim succeeds == all_fit(list_panes(layout), step)
  claim if fails problem {
    step is some(given) and given.size > 1 and problem.span == given.span
  }

  claim fails or any panes: List<List<Text>> {
    any sums: List<List<Text>> {
      lists(panes, list_panes(layout), step)
        and sums == sums_for(layout)
        and result
          == list_title(step)
            + unicode.format_table(panes, list_columns)
            + "\n"
            + sash_table(list_sashes(layout))
            + sums_title
            + unicode.format_table(sums, sums_columns)
    }
  }

  cutting_list = unicode.format_table(pane_rows(list_panes(layout), step), list_columns)
  sashes = sash_table(list_sashes(layout))
  sums = unicode.format_table(sum_rows(layout), sums_columns)
  "{list_title(step)}{cutting_list}\n{sashes}{sums_title}{sums}"
}

fn list_title(step: Step?) -> Text {
  claim if step is some(given) {
    result == "Cutting list (mm, in steps of {given.size})\n"
  } else {
    result == "Cutting list (mm)\n"
  }

  size = step?.size else return "Cutting list (mm)\n"
  "Cutting list (mm, in steps of {size})\n"
}

// Whether each pane's opening can hold its glass, both ways, at the size that's listed.
spec fn all_fit(panes: [Pane], step: Step?) -> Bool {
  every pane in panes {
    can_hold(pane.cell.across, due_cut(pane.cell.across, step))
      and can_hold(pane.cell.down, due_cut(pane.cell.down, step))
  }
}

// Whether `rows` are the headings, and then one for each pane, in order.
spec fn lists(rows: [List<Text>], panes: [Pane], step: Step?) -> Bool {
  rows.size == 1 + panes.size
    and every i, pane in panes { is_row_for(rows[1 + i], rows[0], pane, step) }
}

// Whether `row` has the right figure for `pane` under each of the `headings`.
spec fn is_row_for(row: [Text], headings: [Text], pane: Pane, step: Step?) -> Bool {
  (across, down) = (pane.cell.across, pane.cell.down)
  row.size == headings.size
    and row.size == 7
    and (headings[0] == "Pane" and row[0] == pane.number)
    and (headings[1] == "Cut width" and row[1] == "{due_cut(across, step)}")
    and (headings[2] == "Cut height" and row[2] == "{due_cut(down, step)}")
    and (headings[3] == "Visible width" and row[3] == "{across.size}")
    and (headings[4] == "Visible height" and row[4] == "{down.size}")
    and (headings[5] == "Left" and row[5] == "{across.start}")
    and (headings[6] == "Top" and row[6] == "{down.start}")
}

fn pane_rows(panes: [Pane], step: Step?) -> List<List<Text>> {
  claim succeeds == all_fit(panes, step)
  claim if fails problem {
    step is some(given) and given.size > 1 and problem.span == given.span
  }

  claim if succeeds { lists(result, panes, step) }

  var rows: List<List<Text>> = [
    ["Pane", "Cut width", "Cut height", "Visible width", "Visible height", "Left", "Top"],
  ]
  for pane in panes {
    (across, down) = (pane.cell.across, pane.cell.down)
    sizes: [Int; 6] = [
      size_to_cut(pane, :across, step),
      size_to_cut(pane, :down, step),
      across.size,
      down.size,
      across.start,
      down.start,
    ]
    rows.push([pane.number] + sizes.map(size => "{size}"))
  }

  rows
}

// Returns the table and a blank line, or nothing if there are no sashes.
fn sash_table(sashes: [PlacedSash]) -> Text {
  claim if sashes.size == 0 {
    result == ""
  } else {
    any rows: List<List<Text>> {
      lists_sashes(rows, sashes)
        and result == sashes_title + unicode.format_table(rows, list_columns) + "\n"
    }
  }

  if sashes.is_empty() { return "" }
  "{sashes_title}{unicode.format_table(sash_rows(sashes), list_columns)}\n"
}

spec fn lists_sashes(rows: [List<Text>], sashes: [PlacedSash]) -> Bool {
  rows.size == 1 + sashes.size
    and every i, sash in sashes { is_sash_row(rows[1 + i], rows[0], sash) }
}

spec fn with_members(inside: Extent) -> Int {
  inside.before.width + inside.size + inside.after.width
}

spec fn is_sash_row(row: [Text], headings: [Text], sash: PlacedSash) -> Bool {
  (across, down) = (sash.opening.across, sash.opening.down)
  row.size == headings.size
    and row.size == 7
    and (headings[0] == "Sash" and row[0] == sash.number)
    and (headings[1] == "Outside width" and row[1] == "{with_members(sash.inside.across)}")
    and (headings[2] == "Outside height" and row[2] == "{with_members(sash.inside.down)}")
    and (headings[3] == "Opening width" and row[3] == "{across.size}")
    and (headings[4] == "Opening height" and row[4] == "{down.size}")
    and (headings[5] == "Left" and row[5] == "{across.start}")
    and (headings[6] == "Top" and row[6] == "{down.start}")
}

fn sash_rows(sashes: [PlacedSash]) -> List<List<Text>> {
  claim lists_sashes(result, sashes)

  var rows: List<List<Text>> = [
    ["Sash", "Outside width", "Outside height", "Opening width", "Opening height", "Left", "Top"],
  ]
  for sash in sashes {
    (across, down) = (sash.opening.across, sash.opening.down)
    sizes: [Int; 6] = [
      sash.inside.across.outside_size(),
      sash.inside.down.outside_size(),
      across.size,
      down.size,
      across.start,
      down.start,
    ]
    rows.push([sash.number] + sizes.map(size => "{size}"))
  }

  rows
}

fn sum_rows(layout: Layout) -> List<List<Text>> {
  claim result == sums_for(layout)

  var rows = List<List<Text>>()
  add_surround(edit rows, "Outside", layout.cell)
  add_sums(edit rows, layout, "")
  rows
}

// Adds the two sums for the frame or the sash that's around `cell`.
fn add_surround(edit rows: List<List<Text>>, name: Str, cell: Cell) {
  claim rows == old rows + surround_sums(name, cell)

  for axis in Axis.all {
    inside = cell.along(axis)
    terms = "({inside.before.width}) + {inside.size} + ({inside.after.width})"
    rows.push([name, axis.dimension, "{inside.outside_size()} =", terms])
  }
}

fn add_sums(edit rows: List<List<Text>>, layout: Layout, number: Str) {
  claim rows == old rows + opening_sums(layout, number)

  if layout.sash is some(inside) {
    add_surround(edit rows, "Sash {shown_number(number)}", inside)
  }

  divided = layout.divided else return
  extents = divided.extents()
  var terms = ""
  for at, extent in extents {
    invariant terms == terms_for(extents[..at])

    if at > 0 { terms.add(" + ({extent.before.width}) + ") }
    terms.add("{extent.size}")
  }

  name = if layout.sash is not none {
    "Inside sash {shown_number(number)}"
  } else if number.is_empty() {
    "Inside"
  } else {
    "Opening {number}"
  }

  rows.push([name, divided.axis.dimension, "{layout.glazed().along(divided.axis).size} =", terms])
  spec so_far = rows
  for at, part in divided.parts {
    invariant rows == so_far + sums_inside(divided.parts, number, at)

    add_sums(edit rows, part, number_in(number, at))
  }
}

// The frame's two sums, and then two for each sash and one for each division.
spec fn sums_for(layout: Layout) -> [[[u8]]] {
  surround_sums("Outside", layout.cell) + opening_sums(layout, [])
}

spec fn surround_sums(name: [u8], inside: Cell) -> [[[u8]]] {
  [surround_sum(name, inside.across, "width"), surround_sum(name, inside.down, "height")]
}

spec fn surround_sum(name: [u8], inside: Extent, dimension: [u8]) -> [[u8]] {
  [
    name,
    dimension,
    "{with_members(inside)} =",
    "({inside.before.width}) + {inside.size} + ({inside.after.width})",
  ]
}

spec fn opening_sums(layout: Layout, number: [u8]) -> [[[u8]]] {
  sash_number: [u8] = if number.size == 0 { "1" } else { number }
  sash_sums: [[[u8]]] = if layout.sash is some(inside) {
    surround_sums("Sash ".bytes + sash_number, inside)
  } else {
    []
  }

  divided = layout.divided else return sash_sums
  name: [u8] = if layout.sash is not none {
    "Inside sash ".bytes + sash_number
  } else if number.size == 0 {
    "Inside"
  } else {
    "Opening ".bytes + number
  }

  row: [[u8]] = match divided.axis {
    :across => [name, "width", "{layout.glazed().across.size} =", terms_for(divided.extents())]
    :down => [name, "height", "{layout.glazed().down.size} =", terms_for(divided.extents())]
  }

  sash_sums + [row] + sums_inside(divided.parts, number, divided.parts.size)
}

// The sums for the first `count` of `parts`.
spec fn sums_inside(parts: [Layout], number: [u8], count: Int) -> [[[u8]]] {
  if count <= 0 or count > parts.size { return [] }
  sums_inside(parts, number, count - 1)
    + opening_sums(parts[count - 1], prefix_of(number) + decimal(count))
}

// Each opening's size, with the width of the bar between each two.
spec fn terms_for(parts: [Extent]) -> [u8] {
  last = parts.last() else return []
  if parts.size == 1 { return "{last.size}" }
  terms_for(parts[..parts.size - 1]) + " + ({last.before.width}) + " + "{last.size}"
}
