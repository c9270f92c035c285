// A plain model for the tests. It makes up a window, and works out its report from README.md's
// words, or else the spot of its error. It calls none of the program's code, and has to stay so.
import random
import ./problem { Span }

// A visible opening, and the timber around it. Each array has one item for the width and one for
// the height. `before` is the timber at the left and at the top.
data Aperture {
  start: [Int; 2],
  size: [Int; 2],
  before: [Timber; 2],
  after: [Timber; 2],
  is_in_sash: Bool = false,
}

// `text` is the timber's own profile, and is empty if it has none.
data Timber { text: Text, width: Int, rebate: Int, clearance: Int }

// How far the glass reaches past this edge.
fn Timber.lap(self) -> Int { @rebate - @clearance }

// Whether glass may reach `lap` past this edge. It can only touch the back if there's no clearance.
fn Timber.takes(self, lap: Int) -> Bool {
  1 <= lap < @rebate or (lap == @rebate and @clearance == 0)
}

const dimensions = ["width", "height"]

// The rows of the three tables have one space between their words.
pub type Model {
  pub readonly line: Text = "",
  pub readonly panes: List<Text> = [],
  pub readonly sashes: List<Text> = [],
  pub readonly sums: List<Text> = [],
  // what's written in the frame, each opening and each sash
  pub readonly contents: List<Span> = [],
  pub readonly spot: Span? = none,  // where the first impossible size is written
  pub readonly step_span: Span? = none,
  pub readonly misfit: Text? = none,  // the error's words for the first rounded size that won't fit
  rng: random.Rng,
  has_sashes: Bool,
  step: Int?,
  bar_kinds: List<Timber> = [],  // the mullion, the transom and a sash's bar
  members: List<Timber> = [],    // a sash's top and sides, and its bottom rail
  gap: Int = 0,
}

// Any width from here has room for any rebates, and any rebate for any clearance.
fn Model.any_timber(edit self) -> Timber {
  (width, rebate, clearance) = (25 + @rng.below(20), 4 + @rng.below(9), @rng.below(4))
  Timber { text: "{width}", width, rebate, clearance }
}

// Returns a timber with a profile of its own, which takes what it leaves out from `wider`.
fn Model.own_timber(edit self, wider: Timber) -> Timber {
  var timber = @any_timber()
  if @rng.below(2) == 0 {
    timber.text.add("r{timber.rebate}")
  } else {
    timber.rebate = wider.rebate
  }

  if @rng.below(2) == 0 {
    timber.text.add("c{timber.clearance}")
  } else {
    timber.clearance = wider.clearance
  }

  timber
}

fn Model.timber(edit self, kind: Timber) -> Timber {
  if @rng.below(2) == 0 { @own_timber(kind) } else { Timber { ..kind, text: "" } }
}

// Some members are so slim that the opening's rebate may hide them.
fn Model.member(edit self, wider: Timber) -> Timber {
  timber = @own_timber(wider)
  if @rng.below(6) > 0 { return timber }
  width = timber.rebate + 1
  Timber { ..timber, width, text: "{width}{timber.text[2..]}" }
}

fn Model.sash_settings(edit self, whole: Timber) -> List<(Text, Text)> {
  if not @has_sashes { return [] }
  (sash, bar) = (@member(whole), @own_timber(whole))
  bottom_rail = if @rng.below(2) == 0 { @member(sash) } else { Timber { ..sash, text: "" } }
  @bar_kinds.push(bar)
  @members = [sash, bottom_rail]
  @gap = @rng.below(6)
  [("sash", sash.text), ("bottomrail", bottom_rail.text), ("bar", bar.text), ("gap", "{@gap}")]
}

// Adds `token` to the line after some blanks or none, and returns where it is.
fn Model.write(edit self, token: Str) -> Span {
  @line.add(["", "", " ", " \t"][@rng.below(4)])
  @line.add(token)
  Span { start: @line.size - token.size, end: @line.size }
}

fn Model.write_settings(edit self, take settings: List<(Text, Text)>) {
  @rng.shuffle(edit settings)
  for (name, value) in settings {
    if value.is_empty() { continue }
    spans = [name, "=", value].map(token => @write(token))
    if name == "step" { @step_span = spans[2] }
  }
}

fn Model.window(edit self) {
  (width, height) = (50 + @rng.below(3000), 50 + @rng.below(3000))
  whole = @any_timber()
  (frame, mullion, transom) = (@own_timber(whole), @own_timber(whole), @own_timber(whole))
  (left, right, head, sill) = (@timber(frame), @timber(frame), @timber(frame), @timber(frame))
  @bar_kinds = [mullion, transom]

  (width_span, _, height_span) = (@write("{width}"), @write("x"), @write("{height}"))
  for_sashes = @sash_settings(whole)
  for_step: List<(Text, Text)> = if @step is some(step) { [("step", "{step}")] } else { [] }
  @write_settings(
    for_sashes + for_step + [
      ("rebate", "{whole.rebate}"),
      ("clearance", "{whole.clearance}"),
      ("frame", frame.text),
      ("mullion", mullion.text),
      ("transom", transom.text),
      ("left", left.text),
      ("right", right.text),
      ("head", head.text),
      ("sill", sill.text),
    ]
  )

  size = [width - left.width - right.width, height - head.width - sill.width]
  if size[0] < 1 { @spot = width_span } else if size[1] < 1 { @spot = height_span }
  @sums.push("Outside width {width} = ({left.width}) + {size[0]} + ({right.width})")
  @sums.push("Outside height {height} = ({head.width}) + {size[1]} + ({sill.width})")
  @opening(
    Aperture { start: [left.width, head.width], size, before: [left, head], after: [right, sill] },
    [],
  )
  if @misfit is not none { @spot = @spot else @step_span }
}

fn number_of(path: [Text]) -> Text {
  if path.is_empty() { "1" } else { path.join(".") }
}

fn Model.opening(edit self, aperture: Aperture, path: [Text]) {
  start = @line.size
  if @has_sashes and not aperture.is_in_sash and @rng.below(4) == 0 {
    @sash(aperture, path)
  } else {
    @glaze(aperture, path, if path.is_empty() { "Inside" } else { "Opening {number_of(path)}" })
  }

  @contents.push(Span { start, end: @line.size })
}

fn Model.sash(edit self, aperture: Aperture, path: [Text]) {
  (number, member) = (number_of(path), @members[0])
  var inside = Aperture {
    ..aperture,
    before: [member, member],
    after: [member, @members[1]],
    is_in_sash: true,
  }

  var outside = [0, 0], fits = true
  for axis in 0..2 {
    (first, last) = (inside.before[axis].width, inside.after[axis].width)
    laps = [aperture.before[axis].rebate - @gap, aperture.after[axis].rebate - @gap]
    outside[axis] = aperture.size[axis] + laps.sum()
    inside.size[axis] = outside[axis] - first - last
    inside.start[axis] += first - laps[0]
    if laps.any(lap => lap <= 0) or first <= laps[0] or last <= laps[1] or inside.size[axis] < 1 {
      fits = false
    }

    @sums.push(
      "Sash {number} {dimensions[axis]} {outside[axis]} = ({first}) + {inside.size[axis]} + ({last})"
    )
  }

  @sashes.push(
    "{number} {outside[0]} {outside[1]} {aperture.size[0]} {aperture.size[1]} {aperture.start[0]} {aperture.start[1]}"
  )

  // A sash's mistake comes before any inside it.
  is_first = @spot is none
  start = @write("\{").start
  @glaze(inside, path, "Inside sash {number}")
  @contents.push(Span { start: start + 1, end: @line.size })
  end = @write("}").end
  if is_first and not fits { @spot = Span { start, end } }
}

// Fills `aperture` with one pane, or with a division whose sum is called `name`.
fn Model.glaze(edit self, aperture: Aperture, path: [Text], name: Str) {
  if @rng.below(5) > path.size { return @divide(aperture, path, name) }

  number = number_of(path)
  cut = [0, 1].map(axis => @cut(aperture, axis, number))
  @panes.push(
    "{number} {cut[0]} {cut[1]} {aperture.size[0]} {aperture.size[1]} {aperture.start[0]} {aperture.start[1]}"
  )
}

fn Model.cut(edit self, aperture: Aperture, axis: Int, number: Str) -> Int {
  (visible, before, after) = (aperture.size[axis], aperture.before[axis], aperture.after[axis])
  exact = visible + before.lap() + after.lap()
  step = @step else return exact

  // Looks 1 mm further each time, and below before above.
  var away = 0
  while (exact - away) % step != 0 and (exact + away) % step != 0 { away += 1 }
  cut = if (exact - away) % step == 0 { exact - away } else { exact + away }

  if not can_glaze(cut - visible, before, after) and @misfit is none {
    // The limit is the size that's nearest to the rounded one, and can be glazed.
    var limit = cut
    while not can_glaze(limit - visible, before, after) { limit += (exact - cut).sign() }
    reason = if cut > exact {
      "its rebates only have room for {limit} mm"
    } else {
      "it needs at least {limit} mm to be held at both edges"
    }

    @misfit =
      "pane {number}'s cut {dimensions[axis]} of {exact} mm rounds to {cut} mm, and {reason}"
  }

  cut
}

// `hidden` is how much longer the glass is than its visible opening.
fn can_glaze(hidden: Int, before: Timber, after: Timber) -> Bool {
  // Sets the glass with its full clearance at each edge in turn, and looks at the other.
  if hidden - before.lap() < 1 or hidden - after.lap() < 1 { return false }

  // Tries the glass in every place where the first edge holds it.
  for lap in 1..=before.rebate {
    if before.takes(lap) and after.takes(hidden - lap) { return true }
  }

  false
}

fn Model.divide(edit self, aperture: Aperture, path: [Text], name: Str) {
  (axis, count) = (@rng.below(2), 2 + @rng.below(3))
  var bars = List<Timber>(), sizes = List<Int>(), weights = List<Int>()
  for i in 0..count {
    if i > 0 {
      bars.push(@timber(@bar_kinds[if aperture.is_in_sash { 2 } else { axis }]))
    }

    is_fixed = @rng.below(4) == 0
    sizes.push(if is_fixed { 1 + @rng.below(max(aperture.size[axis] / count, 1)) } else { 0 })
    weights.push(if is_fixed { 0 } else { 1 + @rng.below(4) })
  }

  var rest = aperture.size[axis] - bars.sum(bar => bar.width) - sizes.sum()
  if weights.sum() == 0 and rest > 0 {
    // Fixed sizes would seldom add up by chance, so make them exact or 1 mm off.
    sizes[0] += rest
    rest = [0, 0, 0, 1, -1][@rng.below(5)]
    sizes[0] -= rest
  }

  if rest > 0 and weights.sum() > 0 { hand_out(rest, weights, edit sizes) }

  // A division's mistake comes before any inside it, so those are overwritten.
  is_first = @spot is none
  adds_up = rest == 0 or (rest > 0 and weights.sum() > 0)
  var starved: Span? = none

  var terms = "{sizes[0]}"
  for i, bar in bars { terms.add(" + ({bar.width}) + {sizes[i + 1]}") }
  @sums.push("{name} {dimensions[axis]} {aperture.size[axis]} = {terms}")

  start = @write("[").start
  for i in 0..count {
    if i > 0 { @write_bar(axis, bars[i - 1]) }
    span = @write(match weights[i] {
      0 => "{sizes[i]}"
      1 if @rng.below(2) == 0 => "*"
      else => "{weights[i]}*"
    })

    if sizes[i] == 0 { starved = starved else span }

    var part = aperture
    part.start[axis] += sizes[..i].sum() + bars[..i].sum(bar => bar.width)
    part.size[axis] = sizes[i]
    if i > 0 { part.before[axis] = bars[i - 1] }
    if i < count - 1 { part.after[axis] = bars[i] }
    @opening(part, path + ["{i + 1}"])
  }

  end = @write("]").end
  if is_first {
    @spot = if adds_up { starved else @spot } else { Span { start, end } }
  }
}

fn Model.write_bar(edit self, axis: Int, bar: Timber) {
  _ = @write(["|", "--"][axis])
  if bar.text.is_empty() { return }
  for token in ["(", bar.text, ")"] { _ = @write(token) }
}

fn hand_out(rest: Int, weights: [Int], edit sizes: List<Int>) {
  total = weights.sum()
  var leftover = rest
  for i, weight in weights {
    sizes[i] += rest * weight / total
    leftover -= rest * weight / total
  }

  for lost in reverse 1..total {
    for i, weight in weights {
      if leftover > 0 and rest * weight % total == lost {
        sizes[i] += 1
        leftover -= 1
      }
    }
  }
}

pub fn made_up(seed: Int, has_sashes: Bool, step: Int? = none) -> Model {
  var model = Model { rng: random.new(seed), has_sashes, step }
  model.window()
  model
}
