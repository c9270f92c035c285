// Compares the report, or else the spot of the error, with that of the plain model in model.tests.
import ./helpers { printed }
import ./model { made_up }
import ./problem { Problem }

data Table { title: Text, headings: Text, rows: List<Text> }

// The sums are just their rows, which have no headings.
data Tables { panes: Table, sashes: Table?, sums: List<Text> }

// Takes the report for `line` apart. A blank line comes between each two tables.
fn tables_for(line: Str) -> Tables {
  text = printed(line)
  (listed, some(sums)) = text.cut_text("\n\nSums (mm, with the frame and bars in parentheses)\n")
    else panic("expected the sums in {text}")
  (panes, sashes) = listed.cut_text("\n\n")
  Tables {
    panes: table_in(panes),
    sashes: sashes.map(each => table_in(each)),
    sums: sums.lines().map(row => "{row}"),
  }
}

fn table_in(text: Str) -> Table {
  lines = text.lines()
  Table { title: lines[0], headings: lines[1], rows: lines[2..].map(row => "{row}") }
}

fn squeezed(rows: [Text]) -> List<Text> { rows.map(row => row.words().list().join(" ")) }

// Returns the number, the visible size and the position that a row of panes or sashes gives.
fn opening_in(row: Str) -> Text {
  words = row.words().list()
  "{words[0]} {words[3..].join(" ")}"
}

fn Table.openings(self) -> List<Text> { @rows.map(row => opening_in(row)) }

// Returns where each of the line's words ends.
fn word_ends(line: Str) -> List<Int> {
  List
    .filled_by(line.size, at => at + 1)
    .filter(end => line[end - 1] != ' ' and line.get(end) is none | some(' '))
}

fn Table.expect_lined_up(self) {
  // The first column is lined up on its left. Four headings of two words and two of one follow.
  heading_ends = [2, 4, 6, 8, 9, 10].map(word => word_ends(@headings)[word])
  for row in @rows { expect word_ends(row)[1..] == heading_ends }
}

test "the report matches a plain model" {
  has_sashes = each(false, true)
  var nested = 0, refused = 0, starved = 0, misfits = 0, with_several = 0
  for seed in 0..1000 {
    model = made_up(seed, has_sashes)
    if model.spot is some(spot) {
      expect printed(model.line) fails Problem { span, .. } and span == spot
      refused += 1
      if model.line[spot.end - 1] == '*' { starved += 1 }
      if model.line[spot.start] == '{' { misfits += 1 }
      continue
    }

    Tables { panes, sashes, sums } = tables_for(model.line)
    expect squeezed(panes.rows) == model.panes
    expect (sashes is none) == model.sashes.is_empty()
    if sashes is some(listed) { expect squeezed(listed.rows) == model.sashes }
    expect squeezed(sums) == model.sums
    if model.sashes.size > 1 { with_several += 1 }
    if model.sums.size > 4 { nested += 1 }
  }

  expect nested > 100 and refused > 100 and starved > 0
  if has_sashes { expect misfits > 50 and with_several > 50 }
}

test "with a step, the cutting list matches the model, and nothing else changes" {
  has_sashes = each(false, true)
  var rounded = 0, misfits = 0
  for seed in 0..1000 {
    step = [1, 2, 3, 4, 5, 6, 7, 10, 15, 50][seed % 10]
    model = made_up(seed, has_sashes, step)
    if model.spot is some(spot) {
      expect printed(model.line) fails Problem { span, message }
        and span == spot
        and (spot != model.step_span
          or message.ends_with(model.misfit else panic("expected a misfit")))
      if spot == model.step_span { misfits += 1 }
      continue
    }

    Tables { panes, sashes, sums } = tables_for(model.line)
    expect panes.title == "Cutting list (mm, in steps of {step})"
    expect squeezed(panes.rows) == model.panes
    panes.expect_lined_up()

    written = model.step_span else panic("expected a step")
    plain = tables_for(model.line.cut_text("step").0 + model.line[written.end..])
    expect panes.openings() == plain.panes.openings()
    expect sashes == plain.sashes and sums == plain.sums
    if squeezed(panes.rows) != squeezed(plain.panes.rows) { rounded += 1 }
  }

  expect rounded > 100 and misfits > 100
}

test "with its sashes taken out, a window has the same openings and the same fixed panes" {
  for seed in 0..1000 {
    model = made_up(seed, true)
    if model.spot is not none or model.sashes.is_empty() { continue }

    // Only the part of each piece that's after the sash's "}" is kept.
    plain = model.line.split('{').map(piece => piece.cut('}').1 else piece).join("")
    plain_panes = squeezed(tables_for(plain).panes.rows)
    tables = tables_for(model.line)
    panes = squeezed(tables.panes.rows)
    sashes = (tables.sashes else panic("expected a table of sashes")).openings()
    expect plain_panes.count(row => sashes.has(opening_in(row))) == sashes.size
    for row in plain_panes { expect sashes.has(opening_in(row)) or panes.has(row) }
  }
}

test "each figure ends under the end of its heading, and the sums line up" {
  has_sashes = each(false, true)
  for seed in 0..300 {
    model = made_up(seed, has_sashes)
    if model.spot is not none { continue }

    Tables { panes, sashes, sums } = tables_for(model.line)
    panes.expect_lined_up()
    if sashes is some(listed) { listed.expect_lined_up() }
    for row in sums { expect row.find('=') == sums[0].find('=') }
  }
}
