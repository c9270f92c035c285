// Writes the cutting list.
import unicode
import ./layout { Layout }
import ./panes { list_panes }

pub fn report(layout: Layout) -> Text { cutting_list(layout) }

fn cutting_list(layout: Layout) -> Text {
  var rows: List<List<Text>> = [
    ["Pane", "Cut width", "Cut height", "Visible width", "Visible height", "Left", "Top"],
  ]
  for pane in list_panes(layout) {
    (across, down) = (pane.cell.across, pane.cell.down)
    sizes: [Int; 6] = [
      across.cut_size(),
      down.cut_size(),
      across.size,
      down.size,
      across.start,
      down.start,
    ]
    rows.push([pane.number] + sizes.map(size => "{size}"))
  }

  "Cutting list (mm)\n"
    + unicode.format_table(rows, [:left, :right, :right, :right, :right, :right, :right])
}
