// Writes the cutting list, and the sums that account for every millimeter.
import unicode
import ./geometry { Axis }
import ./layout { Layout }
import ./panes { list_panes, number_in }

pub fn report(layout: Layout) -> Text { "{cutting_list(layout)}\n{sums(layout)}" }

fn cutting_list(layout: Layout) -> Text {
  var rows: List<List<Text>> = [
    ["Pane", "Cut width", "Cut height", "Visible width", "Visible height", "Left", "Top"],
  ]
  for pane in list_panes(layout) {
    (across, down) = (pane.cell.across, pane.cell.down)
    sizes: [Int; 6] = [
      across.cut_size(),
      down.cut_size(),
      across.size,
      down.size,
      across.start,
      down.start,
    ]
    rows.push([pane.number] + sizes.map(size => "{size}"))
  }

  "Cutting list (mm)\n"
    + unicode.format_table(rows, [:left, :right, :right, :right, :right, :right, :right])
}

fn sums(layout: Layout) -> Text {
  var rows = List<List<Text>>()
  for axis in Axis.all {
    inside = layout.cell.along(axis)
    terms = "({inside.before.width}) + {inside.size} + ({inside.after.width})"
    rows.push(["Outside", axis.dimension, "{inside.end() + inside.after.width} =", terms])
  }

  add_divisions(edit rows, layout, "")
  "Sums (mm, with the frame and bars in parentheses)\n"
    + unicode.format_table(rows, [:left, :left, :right, :left])
}

fn add_divisions(edit rows: List<List<Text>>, layout: Layout, number: Str) {
  divided = layout.divided else return
  var terms = ""
  for at, extent in divided.extents() {
    if at > 0 { terms.add(" + ({extent.before.width}) + ") }
    terms.add("{extent.size}")
  }

  name = if number.is_empty() { "Inside" } else { "Opening {number}" }
  rows.push([name, divided.axis.dimension, "{layout.cell.along(divided.axis).size} =", terms])
  for at, part in divided.parts { add_divisions(edit rows, part, number_in(number, at)) }
}
