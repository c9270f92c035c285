// Compares all that's printed with a plain model, which makes up a window and works out its report
// from README.md's words, or else the spot of its error. The model calls none of the program's
// code.
import random
import ./helpers { problem_from }
import ./layout { lay_out }
import ./notation { parse }
import ./problem { Problem, Span }

// Each array has one item for the width and one for the height. `before` is the timber at the left
// and at the top.
data Area {
  start: [Int; 2],
  size: [Int; 2],
  before: [Timber; 2],
  after: [Timber; 2],
  is_in_sash: Bool = false,
}

// `text` is the timber's own profile, and is empty if it has none.
data Timber { text: Text, width: Int, rebate: Int, clearance: Int }

// How far the glass reaches past this edge.
fn Timber.lap(self) -> Int { @rebate - @clearance }

// Whether glass may reach `lap` past this edge. It can only touch the back if there's no clearance.
fn Timber.takes(self, lap: Int) -> Bool {
  1 <= lap < @rebate or (lap == @rebate and @clearance == 0)
}

const dimensions = ["width", "height"]

type Model {
  rng: random.Rng,
  has_sashes: Bool,
  step: Int?,
  line: Text = "",
  panes: List<Text> = [],
  sashes: List<Text> = [],
  sums: List<Text> = [],
  bar_kinds: List<Timber> = [],  // the mullion, the transom and a sash's bar
  members: List<Timber> = [],    // a sash's top and sides, and its bottom rail
  gap: Int = 0,
  contents: List<Span> = [],  // what's written in the frame, and in each opening and each sash
  spot: Span? = none,         // where the first impossible size is written
  step_span: Span? = none,
  misfit: Text? = none,  // what the error says of the first rounded size that doesn't fit
}

// Any width from here has room for any rebates, and any rebate for any clearance.
fn Model.any_timber(edit self) -> Timber {
  (width, rebate, clearance) = (25 + @rng.below(20), 4 + @rng.below(9), @rng.below(4))
  Timber { text: "{width}", width, rebate, clearance }
}

// Returns a timber with a profile of its own, which takes what it leaves out from `wider`.
fn Model.own_timber(edit self, wider: Timber) -> Timber {
  var timber = @any_timber()
  if @rng.below(2) == 0 {
    timber.text.add("r{timber.rebate}")
  } else {
    timber.rebate = wider.rebate
  }

  if @rng.below(2) == 0 {
    timber.text.add("c{timber.clearance}")
  } else {
    timber.clearance = wider.clearance
  }

  timber
}

fn Model.timber(edit self, kind: Timber) -> Timber {
  if @rng.below(2) == 0 { @own_timber(kind) } else { Timber { ..kind, text: "" } }
}

// Some members are so slim that the opening's rebate may hide them.
fn Model.member(edit self, wider: Timber) -> Timber {
  timber = @own_timber(wider)
  if @rng.below(6) > 0 { return timber }
  width = timber.rebate + 1
  Timber { ..timber, width, text: "{width}{timber.text[2..]}" }
}

fn Model.sash_settings(edit self, whole: Timber) -> List<(Text, Text)> {
  if not @has_sashes { return [] }
  (sash, bar) = (@member(whole), @own_timber(whole))
  bottom_rail = if @rng.below(2) == 0 { @member(sash) } else { Timber { ..sash, text: "" } }
  @bar_kinds.push(bar)
  @members = [sash, bottom_rail]
  @gap = @rng.below(6)
  [("sash", sash.text), ("bottomrail", bottom_rail.text), ("bar", bar.text), ("gap", "{@gap}")]
}

// Adds `token` to the line after some blanks or none, and returns where it is.
fn Model.write(edit self, token: Str) -> Span {
  @line.add(["", "", " ", " \t"][@rng.below(4)])
  @line.add(token)
  Span { start: @line.size - token.size, end: @line.size }
}

fn Model.write_settings(edit self, take settings: List<(Text, Text)>) {
  @rng.shuffle(edit settings)
  for (name, value) in settings {
    if value.is_empty() { continue }
    spans = [name, "=", value].map(token => @write(token))
    if name == "step" { @step_span = spans[2] }
  }
}

fn Model.window(edit self) {
  (width, height) = (50 + @rng.below(3000), 50 + @rng.below(3000))
  whole = @any_timber()
  (frame, mullion, transom) = (@own_timber(whole), @own_timber(whole), @own_timber(whole))
  (left, right, head, sill) = (@timber(frame), @timber(frame), @timber(frame), @timber(frame))
  @bar_kinds = [mullion, transom]

  (width_span, _, height_span) = (@write("{width}"), @write("x"), @write("{height}"))
  for_sashes = @sash_settings(whole)
  for_step: List<(Text, Text)> = if @step is some(step) { [("step", "{step}")] } else { [] }
  @write_settings(
    for_sashes + for_step + [
      ("rebate", "{whole.rebate}"),
      ("clearance", "{whole.clearance}"),
      ("frame", frame.text),
      ("mullion", mullion.text),
      ("transom", transom.text),
      ("left", left.text),
      ("right", right.text),
      ("head", head.text),
      ("sill", sill.text),
    ]
  )

  size = [width - left.width - right.width, height - head.width - sill.width]
  if size[0] < 1 { @spot = width_span } else if size[1] < 1 { @spot = height_span }
  @sums.push("Outside width {width} = ({left.width}) + {size[0]} + ({right.width})")
  @sums.push("Outside height {height} = ({head.width}) + {size[1]} + ({sill.width})")
  @opening(
    Area { start: [left.width, head.width], size, before: [left, head], after: [right, sill] },
    [],
  )
  if @misfit is not none { @spot = @spot else @step_span }
}

fn number_of(path: [Text]) -> Text {
  if path.is_empty() { "1" } else { path.join(".") }
}

fn Model.opening(edit self, area: Area, path: [Text]) {
  start = @line.size
  if @has_sashes and not area.is_in_sash and @rng.below(4) == 0 {
    @sash(area, path)
  } else {
    @glaze(area, path, if path.is_empty() { "Inside" } else { "Opening {number_of(path)}" })
  }

  @contents.push(Span { start, end: @line.size })
}

fn Model.sash(edit self, area: Area, path: [Text]) {
  (number, member) = (number_of(path), @members[0])
  var inside = Area {
    ..area,
    before: [member, member],
    after: [member, @members[1]],
    is_in_sash: true,
  }

  var outside = [0, 0], fits = true
  for axis in 0..2 {
    (first, last) = (inside.before[axis].width, inside.after[axis].width)
    laps = [area.before[axis].rebate - @gap, area.after[axis].rebate - @gap]
    outside[axis] = area.size[axis] + laps.sum()
    inside.size[axis] = outside[axis] - first - last
    inside.start[axis] += first - laps[0]
    if laps.any(lap => lap <= 0) or first <= laps[0] or last <= laps[1] or inside.size[axis] < 1 {
      fits = false
    }

    @sums.push(
      "Sash {number} {dimensions[axis]} {outside[axis]} = ({first}) + {inside.size[axis]} + ({last})"
    )
  }

  @sashes.push(
    "{number} {outside[0]} {outside[1]} {area.size[0]} {area.size[1]} {area.start[0]} {area.start[1]}"
  )

  // A sash's mistake comes before any inside it.
  is_first = @spot is none
  start = @write("\{").start
  @glaze(inside, path, "Inside sash {number}")
  @contents.push(Span { start: start + 1, end: @line.size })
  end = @write("}").end
  if is_first and not fits { @spot = Span { start, end } }
}

// Fills `area` with one pane, or with a division whose sum is called `name`.
fn Model.glaze(edit self, area: Area, path: [Text], name: Str) {
  if @rng.below(5) > path.size { return @divide(area, path, name) }

  number = number_of(path)
  cut = [0, 1].map(axis => @cut(area, axis, number))
  @panes.push(
    "{number} {cut[0]} {cut[1]} {area.size[0]} {area.size[1]} {area.start[0]} {area.start[1]}"
  )
}

fn Model.cut(edit self, area: Area, axis: Int, number: Str) -> Int {
  (visible, before, after) = (area.size[axis], area.before[axis], area.after[axis])
  exact = visible + before.lap() + after.lap()
  step = @step else return exact

  // Looks 1 mm further each time, and below before above.
  var away = 0
  while (exact - away) % step != 0 and (exact + away) % step != 0 { away += 1 }
  cut = if (exact - away) % step == 0 { exact - away } else { exact + away }

  if not can_glaze(cut - visible, before, after) and @misfit is none {
    // The limit is the size that's nearest to the rounded one, and can be glazed.
    var limit = cut
    while not can_glaze(limit - visible, before, after) { limit += (exact - cut).sign() }
    reason = if cut > exact {
      "its rebates only have room for {limit} mm"
    } else {
      "it needs at least {limit} mm to be held at both edges"
    }

    @misfit =
      "pane {number}'s cut {dimensions[axis]} of {exact} mm rounds to {cut} mm, and {reason}"
  }

  cut
}

// `hidden` is how much longer the glass is than its visible opening.
fn can_glaze(hidden: Int, before: Timber, after: Timber) -> Bool {
  // Sets the glass with its full clearance at each edge in turn, and looks at the other.
  if hidden - before.lap() < 1 or hidden - after.lap() < 1 { return false }

  // Tries the glass in every place where the first edge holds it.
  for lap in 1..=before.rebate {
    if before.takes(lap) and after.takes(hidden - lap) { return true }
  }

  false
}

fn Model.divide(edit self, area: Area, path: [Text], name: Str) {
  (axis, count) = (@rng.below(2), 2 + @rng.below(3))
  var bars = List<Timber>(), sizes = List<Int>(), weights = List<Int>()
  for i in 0..count {
    if i > 0 {
      bars.push(@timber(@bar_kinds[if area.is_in_sash { 2 } else { axis }]))
    }

    is_fixed = @rng.below(4) == 0
    sizes.push(if is_fixed { 1 + @rng.below(max(area.size[axis] / count, 1)) } else { 0 })
    weights.push(if is_fixed { 0 } else { 1 + @rng.below(4) })
  }

  var rest = area.size[axis] - bars.sum(bar => bar.width) - sizes.sum()
  if weights.sum() == 0 and rest > 0 {
    // Fixed sizes would seldom add up by chance, so make them exact or 1 mm off.
    sizes[0] += rest
    rest = [0, 0, 0, 1, -1][@rng.below(5)]
    sizes[0] -= rest
  }

  if rest > 0 and weights.sum() > 0 { hand_out(rest, weights, edit sizes) }

  // A division's mistake comes before any inside it, so those are overwritten.
  is_first = @spot is none
  adds_up = rest == 0 or (rest > 0 and weights.sum() > 0)
  var starved: Span? = none

  var terms = "{sizes[0]}"
  for i, bar in bars { terms.add(" + ({bar.width}) + {sizes[i + 1]}") }
  @sums.push("{name} {dimensions[axis]} {area.size[axis]} = {terms}")

  start = @write("[").start
  for i in 0..count {
    if i > 0 { @write_bar(axis, bars[i - 1]) }
    span = @write(match weights[i] {
      0 => "{sizes[i]}"
      1 if @rng.below(2) == 0 => "*"
      else => "{weights[i]}*"
    })

    if sizes[i] == 0 { starved = starved else span }

    var part = area
    part.start[axis] += sizes[..i].sum() + bars[..i].sum(bar => bar.width)
    part.size[axis] = sizes[i]
    if i > 0 { part.before[axis] = bars[i - 1] }
    if i < count - 1 { part.after[axis] = bars[i] }
    @opening(part, path + ["{i + 1}"])
  }

  end = @write("]").end
  if is_first {
    @spot = if adds_up { starved else @spot } else { Span { start, end } }
  }
}

fn Model.write_bar(edit self, axis: Int, bar: Timber) {
  _ = @write(["|", "--"][axis])
  if bar.text.is_empty() { return }
  for token in ["(", bar.text, ")"] { _ = @write(token) }
}

fn hand_out(rest: Int, weights: [Int], edit sizes: List<Int>) {
  total = weights.sum()
  var leftover = rest
  for i, weight in weights {
    sizes[i] += rest * weight / total
    leftover -= rest * weight / total
  }

  for lost in reverse 1..total {
    for i, weight in weights {
      if leftover > 0 and rest * weight % total == lost {
        sizes[i] += 1
        leftover -= 1
      }
    }
  }
}

fn made_up(seed: Int, has_sashes: Bool, step: Int? = none) -> Model {
  var model = Model { rng: random.new(seed), has_sashes, step }
  model.window()
  model
}

fn printed(line: Str) -> Text {
  window = parse(line)
  report(lay_out(window), window.step)
}

fn squeezed(text: Str) -> List<Text> { text.lines().map(line => line.words().list().join(" ")) }

// Which line of the report has the first sum.
fn Model.sums_start(self) -> Int {
  4 + @panes.size + if @sashes.is_empty() { 0 } else { 3 + @sashes.size }
}

test "the report matches a plain model" {
  has_sashes = each(false, true)
  var nested = 0, refused = 0, starved = 0, misfits = 0, with_several = 0
  for seed in 0..1000 {
    model = made_up(seed, has_sashes)
    if model.spot is some(spot) {
      expect printed(model.line) fails Problem { span, .. } and span == spot
      refused += 1
      if model.line[spot.end - 1] == '*' { starved += 1 }
      if model.line[spot.start] == '{' { misfits += 1 }
      continue
    }

    lines = squeezed(printed(model.line))
    end = 2 + model.panes.size
    expect lines[2..end] == model.panes
    if not model.sashes.is_empty() {
      expect lines[end + 3..model.sums_start() - 2] == model.sashes
    }

    expect lines[model.sums_start()..] == model.sums
    if model.sashes.size > 1 { with_several += 1 }
    if model.sums.size > 4 { nested += 1 }
  }

  expect nested > 100 and refused > 100 and starved > 0
  if has_sashes { expect misfits > 50 and with_several > 50 }
}

test "with a step, the cutting list matches the model, and nothing else changes" {
  has_sashes = each(false, true)
  var rounded = 0, misfits = 0
  for seed in 0..1000 {
    step = [1, 2, 3, 4, 5, 6, 7, 10, 15, 50][seed % 10]
    model = made_up(seed, has_sashes, step)
    if model.spot is some(spot) {
      expect printed(model.line) fails Problem { span, message }
        and span == spot
        and (spot != model.step_span
          or message.ends_with(model.misfit else panic("expected a misfit")))
      if spot == model.step_span { misfits += 1 }
      continue
    }

    text = printed(model.line)
    (lines, end) = (squeezed(text), 2 + model.panes.size)
    expect lines[0] == "Cutting list (mm, in steps of {step})"
    expect lines[2..end] == model.panes
    expect_lined_up(text.lines()[1..end])

    written = model.step_span else panic("expected a step")
    plain_text = printed(model.line.cut_text("step").0 + model.line[written.end..])
    plain = squeezed(plain_text)
    expect lines[2..end].map(row => opening_in(row)) == plain[2..end].map(row => opening_in(row))
    expect text.lines()[end..] == plain_text.lines()[end..]
    if lines[2..end] != plain[2..end] { rounded += 1 }
  }

  expect rounded > 100 and misfits > 100
}

test "with its sashes taken out, a window has the same openings and the same fixed panes" {
  for seed in 0..1000 {
    model = made_up(seed, true)
    if model.spot is not none or model.sashes.is_empty() { continue }

    // Only the part of each piece that's after the sash's "}" is kept.
    plain = model.line.split('{').map(piece => piece.cut('}').1 else piece).join("")
    lines = squeezed(printed(model.line))
    sashes = lines[5 + model.panes.size..model.sums_start() - 2].map(row => opening_in(row))
    plain_panes = squeezed(printed(plain).cut_text("\n\n").0)
    expect plain_panes[2..].count(row => sashes.has(opening_in(row))) == sashes.size
    for row in plain_panes[2..] { expect sashes.has(opening_in(row)) or lines.has(row) }
  }
}

// Returns the number, the visible size and the position that a row of either table gives.
fn opening_in(row: Str) -> Text {
  words = row.words().list()
  "{words[0]} {words[3..].join(" ")}"
}

// Returns where each of the line's words ends.
fn word_ends(line: Str) -> List<Int> {
  List
    .filled_by(line.size, at => at + 1)
    .filter(end => line[end - 1] != ' ' and line.get(end) is none | some(' '))
}

// `lines` are a table's headings and its rows.
fn expect_lined_up(lines: [Str]) {
  heading_ends = [2, 4, 6, 8, 9, 10].map(word => word_ends(lines[0])[word])
  for row in lines[1..] { expect word_ends(row)[1..] == heading_ends }
}

test "each figure ends under the end of its heading, and the sums line up" {
  has_sashes = each(false, true)
  for seed in 0..300 {
    model = made_up(seed, has_sashes)
    if model.spot is not none { continue }

    text = printed(model.line)
    lines = text.lines()
    (end, sums) = (2 + model.panes.size, lines[model.sums_start()..])
    expect_lined_up(lines[1..end])
    if not model.sashes.is_empty() { expect_lined_up(lines[end + 2..model.sums_start() - 2]) }
    for row in sums { expect row.find('=') == sums[0].find('=') }
  }
}

test "the carets are under the spot of an impossible size" {
  has_sashes = each(false, true)
  for seed in 0..1000 {
    model = made_up(seed, has_sashes)
    spot = model.spot else continue
    text = problem_from(() => printed(model.line)).describe(model.line)
    [_, excerpt, carets] = text.lines() else panic("expected three lines in the error")
    marked = excerpt[carets.find_or_end('^')..carets.size]
    expected = model.line[spot.start..spot.end].replace("\t", " ")
    is_cut_short = expected.starts_with(marked) and excerpt[carets.size..] == "..."
    expect marked == expected or is_cut_short
  }
}

// Does just what the error for a division with one opening says, by its words and its spot.
fn as_advised(line: Str) -> Text {
  problem = problem_from(() => parse(line))
  Span { start, end } = problem.span
  inside = line[start + 1..end - 1]
  kept = match problem.message.trim_prefix("a division needs at least two openings: ") {
    "for one pane, leave out the brackets and what's in them" => ""
    "leave out these brackets and the opening's size, and keep its sash" =>
      enclosed(inside, '{', '}')
    "leave out these brackets and the opening's size, and keep its division" =>
      enclosed(inside, '[', ']')
    else => panic("the advice isn't known: {problem.message}")
  }

  "{line[..start]}{kept}{line[end..]}"
}

// Returns all from the first `open` to the last `close`.
fn enclosed(text: Str, open: u8, close: u8) -> Str {
  start = text.bytes.find(open) else panic("there's no such thing to keep")
  end = text.bytes.find_last(close) else panic("what's to be kept is never closed")
  text[start..end + 1]
}

fn without_blanks(line: Str) -> Text { line.words().list().join("") }

test "wherever brackets hold one opening, doing as the error says gives back the window" {
  has_sashes = each(false, true)
  var kinds = Set<u8?>()
  for seed in 0..50 {
    model = made_up(seed, has_sashes)
    for Span { start, end } in model.contents {
      (before, held, after) = (model.line[..start], model.line[start..end], model.line[end..])
      size = ["*", "2*", " 500 "][start % 3]
      once = as_advised("{before}[{size}{held}]{after}")
      twice = as_advised(as_advised("{before}[*[{size}{held}] ]{after}"))
      for line in [once, twice] { expect without_blanks(line) == without_blanks(model.line) }
      kinds.add(held.trim().get(0))
    }
  }

  expect kinds.has(none) and kinds.has('[') and kinds.has('{') == has_sashes
}

test "a damaged line gives a report or points to a spot" (
  seed: u8,
  has_sashes: Bool,
  has_step: Bool,
  position: u16,
  new_byte: u8?,
) {
  var bytes = made_up(seed, has_sashes, if has_step { 5 } else { none }).line.into_bytes()
  at = Int(position) % bytes.size
  if new_byte is some(byte) { bytes[at] = byte } else { bytes.truncate(at) }
  line = bytes.utf8_lossy()
  _ = printed(line) catch problem {
    expect problem.span.start <= problem.span.end <= line.size
    expect line[..problem.span.start].is_ascii()
    problem.describe(line)
  }
}
