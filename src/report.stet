// Writes the cutting list, and the sums that account for every millimeter.
import unicode
import ./geometry { Axis, Extent }
import ./layout { Layout }
import ./panes { Pane, list_panes, number_in, prefix_of }

const list_title = "Cutting list (mm)\n"
const list_columns: [unicode.Align; 7] = [:left, :right, :right, :right, :right, :right, :right]
const sums_title = "Sums (mm, with the frame and bars in parentheses)\n"
const sums_columns: [unicode.Align; 4] = [:left, :left, :right, :left]

pub fn report(layout: Layout) -> Text {
  claim any panes: List<List<Text>> {
    any sums: List<List<Text>> {
      lists(panes, list_panes(layout))
        and sums == sums_for(layout)
        and result
          == list_title
            + unicode.format_table(panes, list_columns)
            + "\n"
            + sums_title
            + unicode.format_table(sums, sums_columns)
    }
  }

  cutting_list = unicode.format_table(pane_rows(list_panes(layout)), list_columns)
  sums = unicode.format_table(sum_rows(layout), sums_columns)
  "{list_title}{cutting_list}\n{sums_title}{sums}"
}

// Whether `rows` are the headings, and then one for each pane, in order.
spec fn lists(rows: [List<Text>], panes: [Pane]) -> Bool {
  rows.size == 1 + panes.size and every i, pane in panes { is_row_for(rows[1 + i], rows[0], pane) }
}

spec fn cut_along(extent: Extent) -> Int {
  extent.size
    + extent.before.rebate
    - extent.before.clearance
    + extent.after.rebate
    - extent.after.clearance
}

// Whether `row` has the right figure for `pane` under each of the `headings`.
spec fn is_row_for(row: [Text], headings: [Text], pane: Pane) -> Bool {
  (across, down) = (pane.cell.across, pane.cell.down)
  row.size == headings.size
    and row.size == 7
    and (headings[0] == "Pane" and row[0] == pane.number)
    and (headings[1] == "Cut width" and row[1] == "{cut_along(across)}")
    and (headings[2] == "Cut height" and row[2] == "{cut_along(down)}")
    and (headings[3] == "Visible width" and row[3] == "{across.size}")
    and (headings[4] == "Visible height" and row[4] == "{down.size}")
    and (headings[5] == "Left" and row[5] == "{across.start}")
    and (headings[6] == "Top" and row[6] == "{down.start}")
}

fn pane_rows(panes: [Pane]) -> List<List<Text>> {
  claim lists(result, panes)

  var rows: List<List<Text>> = [
    ["Pane", "Cut width", "Cut height", "Visible width", "Visible height", "Left", "Top"],
  ]
  for pane in panes {
    (across, down) = (pane.cell.across, pane.cell.down)
    sizes: [Int; 6] = [
      across.cut_size(),
      down.cut_size(),
      across.size,
      down.size,
      across.start,
      down.start,
    ]
    rows.push([pane.number] + sizes.map(size => "{size}"))
  }

  rows
}

fn sum_rows(layout: Layout) -> List<List<Text>> {
  claim result == sums_for(layout)

  var rows = List<List<Text>>()
  for axis in Axis.all {
    inside = layout.cell.along(axis)
    terms = "({inside.before.width}) + {inside.size} + ({inside.after.width})"
    rows.push(["Outside", axis.dimension, "{inside.end() + inside.after.width} =", terms])
  }

  add_divisions(edit rows, layout, "")
  rows
}

fn add_divisions(edit rows: List<List<Text>>, layout: Layout, number: Str) {
  claim rows == old rows + division_sums(layout, number)

  divided = layout.divided else return
  extents = divided.extents()
  var terms = ""
  for at, extent in extents {
    invariant terms == terms_for(extents[..at])

    if at > 0 { terms.add(" + ({extent.before.width}) + ") }
    terms.add("{extent.size}")
  }

  name = if number.is_empty() { "Inside" } else { "Opening {number}" }
  rows.push([name, divided.axis.dimension, "{layout.cell.along(divided.axis).size} =", terms])
  spec so_far = rows
  for at, part in divided.parts {
    invariant rows == so_far + sums_inside(divided.parts, number, at)

    add_divisions(edit rows, part, number_in(number, at))
  }
}

// The frame's two sums, and then one for each division.
spec fn sums_for(layout: Layout) -> [[[u8]]] {
  [frame_sum(layout.cell.across, "width"), frame_sum(layout.cell.down, "height")]
    + division_sums(layout, [])
}

spec fn frame_sum(inside: Extent, dimension: [u8]) -> [[u8]] {
  (before, after) = (inside.before.width, inside.after.width)
  [
    "Outside",
    dimension,
    "{inside.start + inside.size + after} =",
    "({before}) + {inside.size} + ({after})",
  ]
}

spec fn division_sums(layout: Layout, number: [u8]) -> [[[u8]]] {
  divided = layout.divided else return []
  name: [u8] = if number.size == 0 { "Inside" } else { "Opening ".bytes + number }
  row: [[u8]] = match divided.axis {
    :across => [name, "width", "{layout.cell.across.size} =", terms_for(divided.extents())]
    :down => [name, "height", "{layout.cell.down.size} =", terms_for(divided.extents())]
  }

  [row] + sums_inside(divided.parts, number, divided.parts.size)
}

// The sums for the first `count` of `parts`.
spec fn sums_inside(parts: [Layout], number: [u8], count: Int) -> [[[u8]]] {
  if count <= 0 or count > parts.size { return [] }
  sums_inside(parts, number, count - 1)
    + division_sums(parts[count - 1], prefix_of(number) + decimal(count))
}

// Each opening's size, with the width of the bar between each two.
spec fn terms_for(parts: [Extent]) -> [u8] {
  last = parts.last() else return []
  if parts.size == 1 { return "{last.size}" }
  terms_for(parts[..parts.size - 1]) + " + ({last.before.width}) + " + "{last.size}"
}
