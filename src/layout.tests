import ./geometry { Profile }
import ./panes { list_panes }
import ./problem { Span }
import ./window { Opening }

const frame = Profile { width: 50, rebate: 15, clearance: 3 }
const bar = Profile { width: 30, rebate: 10, clearance: 2 }
const span = Span { start: 0, end: 1 }

fn square(size: Length, division: Division?) -> Window {
  outline = Outline { size, before: frame, after: frame, span }
  Window { across: outline, down: outline, division }
}

// Two equal openings, of which the second may be divided again.
fn halves(axis: Axis, second: Division?) -> Division {
  openings: List<Opening> = [
    Opening { sizing: :share(1), span, division: none },
    Opening { sizing: :share(1), span, division: second },
  ]
  Division { axis, openings, bars: [bar], span }
}

fn Layout.part(self, at: Int) -> Layout { (@divided else panic("it's divided")).parts[at] }

test "a nested opening has the profiles of whatever is around it" {
  layout = lay_out(square(1000, halves(:across, halves(:down, none))))
  expect layout.part(1).part(0).cell == Cell {
    across: Extent { start: 515, size: 435, before: bar, after: frame },
    down: Extent { start: 50, size: 435, before: frame, after: bar },
  }
}

test "the frame has to leave an opening" {
  expect lay_out(square(101, none)).cell.across.size == 1
  expect lay_out(square(100, none)) fails Problem {
    span,
    message: "the width is 100 mm, and the frame takes 100 mm: no opening is left",
  }
}

test "a nested division that's too tight points to its own share" {
  spot = Span { start: 7, end: 8 }
  var inner = halves(:across, none)
  inner.openings[1].span = spot
  expect lay_out(square(194, halves(:across, inner))) succeeds
  expect lay_out(square(193, halves(:across, inner))) fails Problem { span: at, .. } and at == spot
}

test "panes are numbered by their place in each division" {
  panes = list_panes(lay_out(square(1000, halves(:across, halves(:down, none)))))
  expect panes.map(pane => pane.number) == ["1", "2.1", "2.2"]
  expect panes.map(pane => pane.cell.down.cut_size()) == [924, 455, 455]
}

test "an undivided window is pane 1" {
  expect list_panes(lay_out(square(1000, none))).map(pane => pane.number) == ["1"]
}
