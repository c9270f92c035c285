// Writes the cutting list, and the sums that account for every millimeter.
import unicode
import ./geometry { Axis, Extent }
import ./layout { Layout }
import ./panes { Pane, list_panes, number_in }

const list_title = "Cutting list (mm)\n"
const list_columns: [unicode.Align; 7] = [:left, :right, :right, :right, :right, :right, :right]

pub fn report(layout: Layout) -> Text {
  claim any rows: List<List<Text>> {
    lists(rows, list_panes(layout))
      and result == list_title + unicode.format_table(rows, list_columns) + "\n" + sums(layout)
  }

  cutting_list = unicode.format_table(pane_rows(list_panes(layout)), list_columns)
  "{list_title}{cutting_list}\n{sums(layout)}"
}

// Whether `rows` are the headings, and then one for each pane, in order.
spec fn lists(rows: [List<Text>], panes: [Pane]) -> Bool {
  rows.size == 1 + panes.size and every i, pane in panes { is_row_for(rows[1 + i], rows[0], pane) }
}

spec fn cut_along(extent: Extent) -> Int {
  extent.size
    + extent.before.rebate
    - extent.before.clearance
    + extent.after.rebate
    - extent.after.clearance
}

// Whether `row` has the right figure for `pane` under each of the `headings`.
spec fn is_row_for(row: [Text], headings: [Text], pane: Pane) -> Bool {
  (across, down) = (pane.cell.across, pane.cell.down)
  row.size == headings.size
    and row.size == 7
    and (headings[0] == "Pane" and row[0] == pane.number)
    and (headings[1] == "Cut width" and row[1] == "{cut_along(across)}")
    and (headings[2] == "Cut height" and row[2] == "{cut_along(down)}")
    and (headings[3] == "Visible width" and row[3] == "{across.size}")
    and (headings[4] == "Visible height" and row[4] == "{down.size}")
    and (headings[5] == "Left" and row[5] == "{across.start}")
    and (headings[6] == "Top" and row[6] == "{down.start}")
}

fn pane_rows(panes: [Pane]) -> List<List<Text>> {
  claim lists(result, panes)

  var rows: List<List<Text>> = [
    ["Pane", "Cut width", "Cut height", "Visible width", "Visible height", "Left", "Top"],
  ]
  for pane in panes {
    (across, down) = (pane.cell.across, pane.cell.down)
    sizes: [Int; 6] = [
      across.cut_size(),
      down.cut_size(),
      across.size,
      down.size,
      across.start,
      down.start,
    ]
    rows.push([pane.number] + sizes.map(size => "{size}"))
  }

  rows
}

fn sums(layout: Layout) -> Text {
  var rows = List<List<Text>>()
  for axis in Axis.all {
    inside = layout.cell.along(axis)
    terms = "({inside.before.width}) + {inside.size} + ({inside.after.width})"
    rows.push(["Outside", axis.dimension, "{inside.end() + inside.after.width} =", terms])
  }

  add_divisions(edit rows, layout, "")
  "Sums (mm, with the frame and bars in parentheses)\n"
    + unicode.format_table(rows, [:left, :left, :right, :left])
}

fn add_divisions(edit rows: List<List<Text>>, layout: Layout, number: Str) {
  divided = layout.divided else return
  var terms = ""
  for at, extent in divided.extents() {
    if at > 0 { terms.add(" + ({extent.before.width}) + ") }
    terms.add("{extent.size}")
  }

  name = if number.is_empty() { "Inside" } else { "Opening {number}" }
  rows.push([name, divided.axis.dimension, "{layout.cell.along(divided.axis).size} =", terms])
  for at, part in divided.parts { add_divisions(edit rows, part, number_in(number, at)) }
}
