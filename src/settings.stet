// The widths, rebates and clearances at the start of the line, and the profiles that they make.
import ./geometry { Axis, Bar, Holder, Profile }
import ./problem { Problem, Span }
import ./proofs/acceptance { set_once, settings_go_on }
import ./spec/grammar {
  are_settings_at, blanks_end, has_setting, is_section_at, is_setting_at, next_setting, section_end,
  setting_starts, settings_end, word_at, word_end,
}
import ./tokens { Number, Tokens }
import ./window { Sash, Step }

// A profile as it's written, such as 60r15c4. What it leaves out comes from a wider setting.
pub data Section { width: Number, rebate: Number?, clearance: Number? }

pub spec fn Section.is_in(self, line: [u8]) -> Bool {
  @width.span.is_in(line) and is_any_in(@rebate, line) and is_any_in(@clearance, line)
}

spec fn is_any_in(number: Number?, line: [u8]) -> Bool { number?.span.is_in(line) else true }

pub fn read_section(edit tokens: Tokens) -> Section {
  spec line = old tokens.line()
  spec start = blanks_end(line, old tokens.at())
  claim tokens.line() == line
  claim if succeeds {
    is_section_at(line, start, result) and tokens.at() == section_end(line, start)
  }

  claim if succeeds { result.is_in(line) }
  claim if fails problem { problem.span.is_in(line) }

  // Whatever the grammar can read here is accepted. A "." after it would start a fraction.
  claim every written: Section {
    if is_section_at(line, start, written) and not appears_at(line, ".", section_end(line, start)) {
      succeeds and result == written
    }
  }

  _ = tokens.skip_blanks()
  width = tokens.number("a width")
  rebate: Number? = if tokens.eat_suffix("r") { tokens.number("a rebate") } else { none }
  clearance: Number? = if tokens.eat_suffix("c") { tokens.number("a clearance") } else { none }
  Section { width, rebate, clearance }
}

// The settings that are a profile.
pub table Member | noun: Str {
  frame          | "frame"
  left           | "left side"
  right          | "right side"
  head           | "head"
  sill           | "sill"
  mullion        | "mullion"
  transom        | "transom"
  sash           | "sash"
  bottomrail     | "bottom rail"
  bar            | "bar"
}

// The settings that are a plain number.
pub table Measure | noun: Str {
  rebate          | "a rebate"
  clearance       | "a clearance"
  gap             | "a gap"
  step            | "a step"
}

// Each setting has a place, in the order of its table, which is none unless the line sets it.
pub type Settings {
  pub readonly sections: [Section?; Member.all.size],
  pub readonly measures: [Number?; Measure.all.size],
}

pub fn Settings.section(self, member: Member) -> Section? { @sections[Int(member)] }

pub fn Settings.measure(self, measure: Measure) -> Number? { @measures[Int(measure)] }

// Whether every number has a spot in `line` for an error to point to.
pub spec fn Settings.is_in(self, line: [u8]) -> Bool {
  (every section in @sections { section?.is_in(line) else true })
    and every number in @measures { is_any_in(number, line) }
}

// Reads settings until something other than a word comes next.
pub fn read_settings(edit tokens: Tokens) -> Settings {
  spec line = old tokens.line()
  spec first = blanks_end(line, old tokens.at())
  claim tokens.line() == line
  claim if succeeds {
    are_settings_at(line, setting_starts(line, first), result)
      and tokens.at() == settings_end(line, first)
  }

  claim if succeeds { result.is_in(line) }
  claim if fails problem { problem.span.is_in(line) }

  claim every written: Settings {
    if are_settings_at(line, setting_starts(line, first), written)
        and not appears_at(line, ".", settings_end(line, first)) {
      succeeds
    }
  }

  var settings = Settings { sections: [none; Member.all.size], measures: [none; Measure.all.size] }
  var seen = Set<Text>()
  spec var done: [Int] = []  // where each setting so far starts
  loop {
    invariant tokens.line() == line and settings.is_in(line)
    invariant blanks_end(line, tokens.at())
      == if done.last() is some(last) { next_setting(line, last) } else { first }
    invariant setting_starts(line, first)
      == done + setting_starts(line, blanks_end(line, tokens.at()))
    invariant are_settings_at(line, done, settings)
    invariant every at in done { 0 <= at <= line.size and seen.has(word_at(line, at)) }
    invariant every other in seen {
      any at in done { word_at(line, at) == other }
    }

    invariant every at in done { next_setting(line, at) <= blanks_end(line, tokens.at()) }
    invariant settings_end(line, first) == settings_end(line, blanks_end(line, tokens.at()))

    start = tokens.skip_blanks()
    name = tokens.word()
    if name.is_empty() { return settings }

    span = tokens.span_since(start)
    prove span.is_in(line)
    proof settings_go_on(line, start)
    prove setting_starts(line, first).has(start)
    if seen.has(name) {
      proof set_once(line, setting_starts(line, first), done, start)
      fail Problem { span, message: "{name} is set twice" }
    }

    seen.add(name)
    prove name == word_at(line, start)
    settings.read_value(edit tokens, name, span)
    prove every at in done {
      word_at(line, at) != name and is_setting_at(line, at, settings)
    }

    prove setting_starts(line, start) == [start] + setting_starts(line, next_setting(line, start))
    spec done = done + [start]
    prove every other: Text {
      not has_setting(settings, other) or any at in done { word_at(line, at) == other }
    } by {
      prove done[done.size - 1] == start
      cases other == name
    }
  }
}

// Reads the rest of a setting, whose name has just been read at `span`.
fn Settings.read_value(edit self, edit tokens: Tokens, name: Str, span: Span) {
  spec line = old tokens.line()
  proved require span.is_in(tokens.line())
    and name == word_at(tokens.line(), span.start)
    and tokens.at() == word_end(tokens.line(), span.start)
  claim tokens.line() == line
  claim if succeeds {
    is_setting_at(line, span.start, self)
      and blanks_end(line, tokens.at()) == next_setting(line, span.start)
  }

  claim if fails problem { problem.span.is_in(line) }
  claim if (old self).is_in(line) { @is_in(line) }

  claim every written: Settings {
    if is_setting_at(line, span.start, written)
        and not appears_at(line, ".", next_setting(line, span.start)) {
      succeeds
    }
  }

  // The other settings are left alone.
  claim every at in 0..=line.size {
    word_at(line, at) == name or is_setting_at(line, at, self) == is_setting_at(line, at, old self)
  }

  claim every other: Text {
    other == name or has_setting(self, other) == has_setting(old self, other)
  }

  if Member.from_name(name) is some(member) {
    expect_equals_sign(edit tokens)
    @sections[Int(member)] = read_section(edit tokens)
  } else if Measure.from_name(name) is some(measure) {
    expect_equals_sign(edit tokens)
    @measures[Int(measure)] = tokens.number(measure.noun)
  } else {
    fail Problem { span, message: "\"{name}\" isn't a setting: use {setting_names()}" }
  }
}

fn setting_names() -> Text {
  names = Member.all.map(member => member.name) + Measure.all.map(measure => measure.name)
  last = names.size - 1
  "{names[..last].join(", ")} or {names[last]}"
}

fn expect_equals_sign(edit tokens: Tokens) {
  if not tokens.eat_token("=") { fail tokens.unexpected(`"="`) }
  _ = tokens.skip_blanks()
}

// The numbers that apply to one side of the frame or of a sash, or to one bar, and how many rebates
// it has.
pub spec data Applied { width: Number?, rebate: Number?, clearance: Number?, rebate_count: Int }

pub spec fn Settings.for_side(self, side: Member) -> Applied {
  @applied(@section(side), @section(:frame), 1)
}

pub spec fn Settings.for_bar(self, axis: Axis, holder: Holder, own: Section?) -> Applied {
  if holder is :sash { return @applied(own, @section(:bar), 2) }
  @applied(own, @section(if axis is :across { :mullion } else { :transom }), 2)
}

pub spec fn Settings.for_sash(self) -> Applied { @applied(none, @section(:sash), 1) }

pub spec fn Settings.for_bottom_rail(self) -> Applied {
  @applied(@section(:bottomrail), @section(:sash), 1)
}

pub spec fn Settings.gives_sash(self, sash: Sash) -> Bool {
  @for_sash().gives(sash.member)
    and @for_bottom_rail().gives(sash.bottom_rail)
    and @measure(:gap)?.value == sash.gap
}

pub spec fn Settings.gives_step(self, step: Step?) -> Bool {
  written = @measure(:step) else return step is none
  step is some(given) and given.size == written.value and given.span == written.span
}

// An edge's own number comes first, then its kind's, and then the window's.
spec fn Settings.applied(self, own: Section?, kind: Section?, rebate_count: Int) -> Applied {
  var applied = Applied {
    width: none,
    rebate: @measure(:rebate),
    clearance: @measure(:clearance),
    rebate_count,
  }

  if kind is some(section) { applied = applied.overridden_by(section) }
  if own is some(section) { applied = applied.overridden_by(section) }
  applied
}

spec fn Applied.overridden_by(self, section: Section) -> Applied {
  Applied {
    ..self,
    width: section.width,
    rebate: section.rebate else @rebate,
    clearance: section.clearance else @clearance,
  }
}

pub spec fn Applied.gives(self, profile: Profile) -> Bool {
  @width?.value == profile.width
    and @rebate?.value == profile.rebate
    and @clearance?.value == profile.clearance
}

// Whether nothing is missing, the glass is held, and at least 1 mm is left behind the rebates.
pub spec fn Applied.holds_glass(self) -> Bool {
  (some(width), some(rebate), some(clearance)) = (@width, @rebate, @clearance) else return false
  clearance.value < rebate.value and @rebate_count * rebate.value < width.value
}

// Whether `spot` is on the number that's wrong. If one is missing, it's on the width, or on
// `needed_at` if there isn't even that.
pub spec fn Applied.marks_fault(self, spot: Span, needed_at: Span) -> Bool {
  width = @width else return spot == needed_at
  (some(rebate), some(clearance)) = (@rebate, @clearance) else return spot == width.span
  (spot == rebate.span and rebate.value == 0)
    or (spot == clearance.span and clearance.value >= rebate.value > 0)
    or (spot == width.span and width.value <= @rebate_count * rebate.value)
}

// `needed_at` is the spot to point to if nothing gives this side of the frame a width.
pub fn Settings.side(self, side: Member, needed_at: Span) -> Profile {
  spec applied = @for_side(side)
  claim if applied.holds_glass() { succeeds and applied.gives(result) } else { fails }
  claim if fails problem { applied.marks_fault(problem.span, needed_at) }

  own = @section(side)
  @profile(own, :frame, if own is none { "frame" } else { side.noun }, needed_at)
}

// `own` is the profile that's written after this one bar, if it has one.
pub fn Settings.bar(self, axis: Axis, holder: Holder, own: Section?, needed_at: Span) -> Bar {
  spec applied = @for_bar(axis, holder, own)
  claim if applied.holds_glass() { succeeds and applied.gives(result) } else { fails }
  claim if fails problem { applied.marks_fault(problem.span, needed_at) }

  @profile(own, bar_along(axis, holder), axis.bar(holder), needed_at)
}

table bar_along(axis: Axis, holder: Holder) -> Member {
  :across | :frame => :mullion
  :down   | :frame => :transom
  _       | :sash  => :bar
}

// Returns the sash that's written at `span`, which is the spot to point to if a setting is missing.
pub fn Settings.sash(self, span: Span) -> Sash {
  claim succeeds
    == (@for_sash().holds_glass()
      and @for_bottom_rail().holds_glass()
      and @measure(:gap) is not none)
  claim if succeeds { @gives_sash(result) and result.span == span }
  claim if fails problem {
    @for_sash().marks_fault(problem.span, span)
      or @for_bottom_rail().marks_fault(problem.span, span)
      or (@measure(:gap) is none and problem.span == span)
  }

  member = @profile(none, :sash, "sash", span)
  bottom_rail = @profile(@section(:bottomrail), :sash, Member.bottomrail.noun, span)
  gap = @measure(:gap) else fail missing("gap", "sash", "gap", span)
  Sash { member, bottom_rail, gap: gap.value, span }
}

pub fn Settings.cutting_step(self) -> Step? {
  claim if @measure(:step) is some(written) and written.value == 0 {
    fails problem and problem.span == written.span
  } else {
    succeeds and @gives_step(result)
  }

  number = try @measure(:step)
  Step { size: number.positive(Measure.step.noun), span: number.span }
}

// Each number comes from `own`, or else from the setting for `kind`, or else from the one for the
// whole window. There are no default values, since a guess would cut the glass wrong.
fn Settings.profile(self, own: Section?, kind: Member, name: Str, needed_at: Span) -> Profile {
  usual = @section(kind)
  width = own?.width else usual?.width else fail missing("width", name, kind.name, needed_at)
  rebate = own?.rebate
    else usual?.rebate
    else @measure(:rebate)
    else fail missing("rebate", name, "rebate", width.span)
  clearance = own?.clearance
    else usual?.clearance
    else @measure(:clearance)
    else fail missing("clearance", name, "clearance", width.span)

  depth = rebate.positive("a rebate")
  if clearance.value >= depth {
    fail Problem {
      span: clearance.span,
      message: "the {name}'s clearance of {clearance.value} mm must be less than its rebate of {depth} mm, or nothing holds the glass",
    }
  }

  (recessed, rebates) = if kind is :frame | :sash {
    (Int(depth), "a rebate")
  } else {
    (2 * depth, "two rebates")
  }

  if width.value <= recessed {
    fail Problem {
      span: width.span,
      message: "the {name} is {width.value} mm wide, and needs at least {recessed + 1} mm for {rebates} of {depth} mm",
    }
  }

  Profile { width: width.value, rebate: depth, clearance: clearance.value }
}

fn missing(what: Str, member: Str, setting: Str, span: Span) -> Problem {
  Problem { span, message: "the {member} has no {what}: add the setting {setting}=MM" }
}
