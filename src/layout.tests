import ./geometry { Profile }
import ./panes { list_panes }
import ./problem { Span }
import ./window { Opening, Sash }

const frame = Profile { width: 50, rebate: 15, clearance: 3 }
const bar = Profile { width: 30, rebate: 10, clearance: 2 }
const span = Span { start: 0, end: 1 }
const one_pane = Contents {}

fn square(size: Length, contents: Contents) -> Window {
  outline = Outline { size, before: frame, after: frame, span }
  Window { across: outline, down: outline, step: none, contents }
}

// Two equal openings, of which the second holds `second`.
fn halves(axis: Axis, second: Contents) -> Contents {
  openings: List<Opening> = [
    Opening { sizing: :share(1), span, contents: one_pane },
    Opening { sizing: :share(1), span, contents: second },
  ]
  Contents { division: Division { axis, openings, bars: [bar], span } }
}

fn Layout.part(self, at: Int) -> Layout { (@divided else panic("expected a division")).parts[at] }

test "a nested opening has the profiles of whatever is around it" {
  layout = lay_out(square(1000, halves(:across, halves(:down, one_pane))))
  expect layout.part(1).part(0).cell == Cell {
    across: Extent { start: 515, size: 435, before: bar, after: frame },
    down: Extent { start: 50, size: 435, before: frame, after: bar },
  }
}

test "the frame has to leave an opening" {
  expect lay_out(square(101, one_pane)).cell.across.size == 1
  expect lay_out(square(100, one_pane)) fails Problem {
    span,
    message: "the width is 100 mm, and the frame takes 100 mm: no opening is left",
  }
}

test "a nested division that's too tight points to its own share" {
  spot = Span { start: 7, end: 8 }
  var inner = halves(:across, one_pane)
  if edit inner.division is some(division) { division.openings[1].span = spot }
  expect lay_out(square(194, halves(:across, inner))) succeeds
  expect lay_out(square(193, halves(:across, inner))) fails Problem { span: at, .. } and at == spot
}

test "panes are numbered by their place in each division" {
  panes = list_panes(lay_out(square(1000, halves(:across, halves(:down, one_pane)))))
  expect panes.map(pane => pane.number) == ["1", "2.1", "2.2"]
  expect panes.map(pane => pane.cell.down.unrounded_cut()) == [924, 455, 455]
}

test "an undivided window is pane 1" {
  expect list_panes(lay_out(square(1000, one_pane))).map(pane => pane.number) == ["1"]
}

const member = Profile { width: 45, rebate: 9, clearance: 1 }
const sash_span = Span { start: 3, end: 5 }

fn in_sash(inside: Contents) -> Contents {
  Contents { ..inside, sash: Sash { member, bottom_rail: member, gap: 2, span: sash_span } }
}

test "a sash's panes are held by its members, and numbered as if it weren't there" {
  panes = list_panes(lay_out(square(1000, halves(:across, in_sash(halves(:down, one_pane))))))
  expect panes.map(pane => pane.number) == ["1", "2.1", "2.2"]
  expect panes[2].cell == Cell {
    across: Extent { start: 552, size: 366, before: member, after: member },
    down: Extent { start: 515, size: 403, before: bar, after: member },
  }

  expect list_panes(lay_out(square(1000, in_sash(one_pane))))[0].cell.across.unrounded_cut() == 852
}

test "a sash that doesn't fit points to itself, and a division in it to the division" {
  expect lay_out(square(164, in_sash(halves(:across, one_pane)))) fails Problem { span: at, .. }
    and at == sash_span
  expect lay_out(square(165, in_sash(halves(:across, one_pane)))) fails Problem {
    span,
    message: "the width here is 1 mm, and the vertical bars and fixed sizes take 30 mm: 29 mm too much",
  }
}
