// Reads the settings at the start of the line, as they're written. src/resolve.stet applies them.
import ./problem { Problem, Span }
import ./proofs/acceptance { set_once, settings_go_on }
import ./spec/grammar {
  are_settings_at, blanks_end, has_setting, is_section_at, is_setting_at, next_setting, section_end,
  setting_starts, settings_end, word_at, word_end,
}
import ./tokens { Number, Tokens }

// A profile as it's written, such as 60r15c4. What it leaves out comes from a wider setting.
pub data Section { width: Number, rebate: Number?, clearance: Number? }

pub spec fn Section.is_in(self, line: [u8]) -> Bool {
  @width.span.is_in(line) and is_any_in(@rebate, line) and is_any_in(@clearance, line)
}

spec fn is_any_in(number: Number?, line: [u8]) -> Bool { number?.span.is_in(line) else true }

pub fn read_section(edit tokens: Tokens) -> Section {
  spec line = old tokens.line()
  spec start = blanks_end(line, old tokens.at())
  claim tokens.line() == line
  claim if succeeds {
    is_section_at(line, start, result) and tokens.at() == section_end(line, start)
  }

  claim if succeeds { result.is_in(line) }
  claim if fails problem { problem.span.is_in(line) }

  // Whatever the grammar can read here is accepted. A "." after it would start a fraction.
  claim every written: Section {
    if is_section_at(line, start, written) and not appears_at(line, ".", section_end(line, start)) {
      succeeds and result == written
    }
  }

  _ = tokens.skip_blanks()
  width = tokens.number("a width")
  rebate: Number? = if tokens.eat_suffix("r") { tokens.number("a rebate") } else { none }
  clearance: Number? = if tokens.eat_suffix("c") { tokens.number("a clearance") } else { none }
  Section { width, rebate, clearance }
}

// The settings that are a profile.
pub table Member | noun: Str {
  frame          | "frame"
  left           | "left side"
  right          | "right side"
  head           | "head"
  sill           | "sill"
  mullion        | "mullion"
  transom        | "transom"
  sash           | "sash"
  bottomrail     | "bottom rail"
  bar            | "bar"
}

// The settings that are a plain number.
pub table Measure | noun: Str {
  rebate          | "a rebate"
  clearance       | "a clearance"
  gap             | "a gap"
  step            | "a step"
}

// Each setting has a place, in the order of its table, which is none unless the line sets it.
pub type Settings {
  pub readonly sections: [Section?; Member.all.size],
  pub readonly measures: [Number?; Measure.all.size],
}

pub fn Settings.section(self, member: Member) -> Section? { @sections[Int(member)] }

pub fn Settings.measure(self, measure: Measure) -> Number? { @measures[Int(measure)] }

// Whether every number has a spot in `line` for an error to point to.
pub spec fn Settings.is_in(self, line: [u8]) -> Bool {
  (every section in @sections { section?.is_in(line) else true })
    and every number in @measures { is_any_in(number, line) }
}

// Reads settings until something other than a word comes next.
pub fn read_settings(edit tokens: Tokens) -> Settings {
  spec line = old tokens.line()
  spec first = blanks_end(line, old tokens.at())
  claim tokens.line() == line
  claim if succeeds {
    are_settings_at(line, setting_starts(line, first), result)
      and tokens.at() == settings_end(line, first)
  }

  claim if succeeds { result.is_in(line) }
  claim if fails problem { problem.span.is_in(line) }

  claim every written: Settings {
    if are_settings_at(line, setting_starts(line, first), written)
        and not appears_at(line, ".", settings_end(line, first)) {
      succeeds
    }
  }

  var settings = Settings { sections: [none; Member.all.size], measures: [none; Measure.all.size] }
  var seen = Set<Text>()
  spec var done: [Int] = []  // where each setting so far starts
  loop {
    invariant tokens.line() == line and settings.is_in(line)
    invariant blanks_end(line, tokens.at())
      == if done.last() is some(last) { next_setting(line, last) } else { first }
    invariant setting_starts(line, first)
      == done + setting_starts(line, blanks_end(line, tokens.at()))
    invariant are_settings_at(line, done, settings)
    invariant every at in done { 0 <= at <= line.size and seen.has(word_at(line, at)) }
    invariant every other in seen {
      any at in done { word_at(line, at) == other }
    }

    invariant every at in done { next_setting(line, at) <= blanks_end(line, tokens.at()) }
    invariant settings_end(line, first) == settings_end(line, blanks_end(line, tokens.at()))

    start = tokens.skip_blanks()
    name = tokens.word()
    if name.is_empty() { return settings }

    span = tokens.span_since(start)
    prove span.is_in(line)
    proof settings_go_on(line, start)
    prove setting_starts(line, first).has(start)
    if seen.has(name) {
      proof set_once(line, setting_starts(line, first), done, start)
      fail Problem { span, message: "{name} is set twice" }
    }

    seen.add(name)
    prove name == word_at(line, start)
    settings.read_value(edit tokens, name, span)
    prove every at in done {
      word_at(line, at) != name and is_setting_at(line, at, settings)
    }

    prove setting_starts(line, start) == [start] + setting_starts(line, next_setting(line, start))
    spec done = done + [start]
    prove every other: Text {
      not has_setting(settings, other) or any at in done { word_at(line, at) == other }
    } by {
      prove done[done.size - 1] == start
      cases other == name
    }
  }
}

// Reads the rest of a setting, whose name has just been read at `span`.
fn Settings.read_value(edit self, edit tokens: Tokens, name: Str, span: Span) {
  spec line = old tokens.line()
  proved require span.is_in(tokens.line())
    and name == word_at(tokens.line(), span.start)
    and tokens.at() == word_end(tokens.line(), span.start)
  claim tokens.line() == line
  claim if succeeds {
    is_setting_at(line, span.start, self)
      and blanks_end(line, tokens.at()) == next_setting(line, span.start)
  }

  claim if fails problem { problem.span.is_in(line) }
  claim if (old self).is_in(line) { @is_in(line) }

  claim every written: Settings {
    if is_setting_at(line, span.start, written)
        and not appears_at(line, ".", next_setting(line, span.start)) {
      succeeds
    }
  }

  // The other settings are left alone.
  claim every at in 0..=line.size {
    word_at(line, at) == name or is_setting_at(line, at, self) == is_setting_at(line, at, old self)
  }

  claim every other: Text {
    other == name or has_setting(self, other) == has_setting(old self, other)
  }

  if Member.from_name(name) is some(member) {
    expect_equals_sign(edit tokens)
    @sections[Int(member)] = read_section(edit tokens)
  } else if Measure.from_name(name) is some(measure) {
    expect_equals_sign(edit tokens)
    @measures[Int(measure)] = tokens.number(measure.noun)
  } else {
    fail Problem { span, message: "\"{name}\" isn't a setting: use {setting_names()}" }
  }
}

fn setting_names() -> Text {
  names = Member.all.map(member => member.name) + Measure.all.map(measure => measure.name)
  last = names.size - 1
  "{names[..last].join(", ")} or {names[last]}"
}

fn expect_equals_sign(edit tokens: Tokens) {
  if not tokens.eat_token("=") { fail tokens.unexpected(`"="`) }
  _ = tokens.skip_blanks()
}
