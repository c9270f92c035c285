// Compares the report, or else the spot of the error, with that of the plain model in model.tests.
import ./helpers { printed }
import ./model { Model, made_up }
import ./problem { Problem }

fn squeezed(text: Str) -> List<Text> { text.lines().map(line => line.words().list().join(" ")) }

// Which line of the report has the first sum.
fn Model.sums_start(self) -> Int {
  4 + @panes.size + if @sashes.is_empty() { 0 } else { 3 + @sashes.size }
}

test "the report matches a plain model" {
  has_sashes = each(false, true)
  var nested = 0, refused = 0, starved = 0, misfits = 0, with_several = 0
  for seed in 0..1000 {
    model = made_up(seed, has_sashes)
    if model.spot is some(spot) {
      expect printed(model.line) fails Problem { span, .. } and span == spot
      refused += 1
      if model.line[spot.end - 1] == '*' { starved += 1 }
      if model.line[spot.start] == '{' { misfits += 1 }
      continue
    }

    lines = squeezed(printed(model.line))
    end = 2 + model.panes.size
    expect lines[2..end] == model.panes
    if not model.sashes.is_empty() {
      expect lines[end + 3..model.sums_start() - 2] == model.sashes
    }

    expect lines[model.sums_start()..] == model.sums
    if model.sashes.size > 1 { with_several += 1 }
    if model.sums.size > 4 { nested += 1 }
  }

  expect nested > 100 and refused > 100 and starved > 0
  if has_sashes { expect misfits > 50 and with_several > 50 }
}

test "with a step, the cutting list matches the model, and nothing else changes" {
  has_sashes = each(false, true)
  var rounded = 0, misfits = 0
  for seed in 0..1000 {
    step = [1, 2, 3, 4, 5, 6, 7, 10, 15, 50][seed % 10]
    model = made_up(seed, has_sashes, step)
    if model.spot is some(spot) {
      expect printed(model.line) fails Problem { span, message }
        and span == spot
        and (spot != model.step_span
          or message.ends_with(model.misfit else panic("expected a misfit")))
      if spot == model.step_span { misfits += 1 }
      continue
    }

    text = printed(model.line)
    (lines, end) = (squeezed(text), 2 + model.panes.size)
    expect lines[0] == "Cutting list (mm, in steps of {step})"
    expect lines[2..end] == model.panes
    expect_lined_up(text.lines()[1..end])

    written = model.step_span else panic("expected a step")
    plain_text = printed(model.line.cut_text("step").0 + model.line[written.end..])
    plain = squeezed(plain_text)
    expect lines[2..end].map(row => opening_in(row)) == plain[2..end].map(row => opening_in(row))
    expect text.lines()[end..] == plain_text.lines()[end..]
    if lines[2..end] != plain[2..end] { rounded += 1 }
  }

  expect rounded > 100 and misfits > 100
}

test "with its sashes taken out, a window has the same openings and the same fixed panes" {
  for seed in 0..1000 {
    model = made_up(seed, true)
    if model.spot is not none or model.sashes.is_empty() { continue }

    // Only the part of each piece that's after the sash's "}" is kept.
    plain = model.line.split('{').map(piece => piece.cut('}').1 else piece).join("")
    lines = squeezed(printed(model.line))
    sashes = lines[5 + model.panes.size..model.sums_start() - 2].map(row => opening_in(row))
    plain_panes = squeezed(printed(plain).cut_text("\n\n").0)
    expect plain_panes[2..].count(row => sashes.has(opening_in(row))) == sashes.size
    for row in plain_panes[2..] { expect sashes.has(opening_in(row)) or lines.has(row) }
  }
}

// Returns the number, the visible size and the position that a row of either table gives.
fn opening_in(row: Str) -> Text {
  words = row.words().list()
  "{words[0]} {words[3..].join(" ")}"
}

// Returns where each of the line's words ends.
fn word_ends(line: Str) -> List<Int> {
  List
    .filled_by(line.size, at => at + 1)
    .filter(end => line[end - 1] != ' ' and line.get(end) is none | some(' '))
}

// `lines` are a table's headings and its rows.
fn expect_lined_up(lines: [Str]) {
  heading_ends = [2, 4, 6, 8, 9, 10].map(word => word_ends(lines[0])[word])
  for row in lines[1..] { expect word_ends(row)[1..] == heading_ends }
}

test "each figure ends under the end of its heading, and the sums line up" {
  has_sashes = each(false, true)
  for seed in 0..300 {
    model = made_up(seed, has_sashes)
    if model.spot is not none { continue }

    text = printed(model.line)
    lines = text.lines()
    (end, sums) = (2 + model.panes.size, lines[model.sums_start()..])
    expect_lined_up(lines[1..end])
    if not model.sashes.is_empty() { expect_lined_up(lines[end + 2..model.sums_start() - 2]) }
    for row in sums { expect row.find('=') == sums[0].find('=') }
  }
}
