// Compares all that's printed with a plain model, which makes up a window and works out its report
// from README.md's words. The model calls none of the program's code.
import random
import ./layout { lay_out }
import ./notation { parse }

// Each array has one item for the width and one for the height. A lap is how far the glass reaches
// past an edge.
data Area { start: [Int; 2], size: [Int; 2], lap_before: [Int; 2], lap_after: [Int; 2] }

data Timber { text: Text, width: Int, lap: Int }

const dimensions = ["width", "height"]

type Model {
  rng: random.Rng,
  line: Text = "",
  panes: List<Text> = [],
  sums: List<Text> = [],
  is_possible: Bool = true,
}

fn Model.timber(edit self) -> Timber {
  (clearance, lap) = (@rng.below(4), 1 + @rng.below(9))
  rebate = clearance + lap
  width = 2 * rebate + 1 + @rng.below(20)
  Timber { text: "{width}r{rebate}c{clearance}", width, lap }
}

fn Model.window(edit self) {
  (width, height) = (50 + @rng.below(3000), 50 + @rng.below(3000))
  (left, right, head, sill) = (@timber(), @timber(), @timber(), @timber())
  @line = "{width}x{height} left={left.text} right={right.text} head={head.text} sill={sill.text} "
  size = [width - left.width - right.width, height - head.width - sill.width]
  @sums.push("Outside width {width} = ({left.width}) + {size[0]} + ({right.width})")
  @sums.push("Outside height {height} = ({head.width}) + {size[1]} + ({sill.width})")
  @opening(
    Area {
      start: [left.width, head.width],
      size,
      lap_before: [left.lap, head.lap],
      lap_after: [right.lap, sill.lap],
    },
    [],
  )
}

fn Model.opening(edit self, area: Area, path: [Text]) {
  if area.size[0] < 1 or area.size[1] < 1 { @is_possible = false }
  if @rng.below(5) > path.size { return @divide(area, path) }

  number = if path.is_empty() { "1" } else { path.join(".") }
  cut = [0, 1].map(axis => area.size[axis] + area.lap_before[axis] + area.lap_after[axis])
  @panes.push(
    "{number} {cut[0]} {cut[1]} {area.size[0]} {area.size[1]} {area.start[0]} {area.start[1]}"
  )
}

fn Model.divide(edit self, area: Area, path: [Text]) {
  (axis, count) = (@rng.below(2), 2 + @rng.below(3))
  var bars = List<Timber>(), sizes = List<Int>(), weights = List<Int>()
  for i in 0..count {
    if i > 0 { bars.push(@timber()) }
    is_fixed = @rng.below(4) == 0
    sizes.push(if is_fixed { 1 + @rng.below(max(area.size[axis] / count, 1)) } else { 0 })
    weights.push(if is_fixed { 0 } else { 1 + @rng.below(4) })
  }

  var rest = area.size[axis] - bars.sum(bar => bar.width) - sizes.sum()
  if weights.sum() == 0 and rest > 0 {
    // Fixed sizes would seldom add up by chance, so make them exact or 1 mm off.
    sizes[0] += rest
    rest = [0, 0, 0, 1, -1][@rng.below(5)]
    sizes[0] -= rest
  }

  if rest < 0 or (rest > 0 and weights.sum() == 0) { @is_possible = false }
  if rest > 0 and weights.sum() > 0 { hand_out(rest, weights, edit sizes) }

  var terms = "{sizes[0]}"
  for i, bar in bars { terms.add(" + ({bar.width}) + {sizes[i + 1]}") }
  name = if path.is_empty() { "Inside" } else { "Opening {path.join(".")}" }
  @sums.push("{name} {dimensions[axis]} {area.size[axis]} = {terms}")

  @line.add("[")
  for i in 0..count {
    if i > 0 { @line.add(" {["|", "--"][axis]}({bars[i - 1].text}) ") }
    @line.add(if weights[i] == 0 { "{sizes[i]}" } else { "{weights[i]}*" })
    var part = area
    part.start[axis] += sizes[..i].sum() + bars[..i].sum(bar => bar.width)
    part.size[axis] = sizes[i]
    if i > 0 { part.lap_before[axis] = bars[i - 1].lap }
    if i < count - 1 { part.lap_after[axis] = bars[i].lap }
    @opening(part, path + ["{i + 1}"])
  }

  @line.add("]")
}

fn hand_out(rest: Int, weights: [Int], edit sizes: List<Int>) {
  total = weights.sum()
  var leftover = rest
  for i, weight in weights {
    sizes[i] += rest * weight / total
    leftover -= rest * weight / total
  }

  for lost in reverse 1..total {
    for i, weight in weights {
      if leftover > 0 and rest * weight % total == lost {
        sizes[i] += 1
        leftover -= 1
      }
    }
  }
}

fn made_up(seed: Int) -> Model {
  var model = Model { rng: random.new(seed) }
  model.window()
  model
}

fn printed(line: Str) -> Text { report(lay_out(parse(line))) }

test "the report matches a plain model" {
  var nested = 0, refused = 0
  for seed in 0..1000 {
    model = made_up(seed)
    if not model.is_possible {
      expect printed(model.line) fails
      refused += 1
      continue
    }

    lines = printed(model.line).lines().map(line => line.words().list().join(" "))
    end = 2 + model.panes.size
    expect lines[2..end] == model.panes
    expect lines[end + 2..] == model.sums
    if model.sums.size > 4 { nested += 1 }
  }

  expect nested > 100 and refused > 100
}

test "a damaged line gives a report or points to a spot" (seed: u8, position: u16, new_byte: u8?) {
  var bytes = made_up(seed).line.into_bytes()
  at = Int(position) % bytes.size
  if new_byte is some(byte) { bytes[at] = byte } else { bytes.truncate(at) }
  line = bytes.utf8_lossy()
  _ = printed(line) catch problem {
    expect problem.span.start <= problem.span.end <= line.size
    expect line[..problem.span.start].is_ascii()
    problem.describe(line)
  }
}
