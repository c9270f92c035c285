// What a line says, by README.md's grammar. Only claims use this, and it shares no code with the
// parser. Each `at` is a position in the line.
import ../geometry { Axis, Holder, Profile }
import ../problem { Span }
import ../settings { Measure, Member, Section, Settings }
import ../sizing { Sizing }
import ../tokens { Number }
import ../window { Contents, Division, Opening, Outline, Window }
import ./inheritance { applied_to_bar, applied_to_side, gives_sash, gives_step }

pub spec fn blanks_end(line: [u8], at: Int) -> Int { run_end(line, at, ascii_set(" \t")) }

pub spec fn digits_end(line: [u8], at: Int) -> Int { run_end(line, at, ascii_set("0123456789")) }

pub spec fn word_end(line: [u8], at: Int) -> Int {
  run_end(line, at, ascii_set("abcdefghijklmnopqrstuvwxyzABCDEFGHIJKLMNOPQRSTUVWXYZ"))
}

spec fn run_end(line: [u8], at: Int, set: AsciiSet) -> Int {
  if 0 <= at <= line.size { line.skip(at, set) } else { at }
}

// Whether `number` is the whole run of digits that starts at `at`.
pub spec fn is_number_at(line: [u8], at: Int, number: Number) -> Bool {
  end = digits_end(line, at)
  0 <= at < end <= line.size
    and number.span.start == at
    and number.span.end == end
    and number.value == value_of_digits(line[at..end], 10)
}

// Whether a number starts at `at`, and has no more than nine figures and no fraction.
pub spec fn has_whole_number(line: [u8], at: Int) -> Bool {
  end = digits_end(line, at)
  0 <= at < end <= line.size
    and value_of_digits(line[at..end], 10) <= 999_999_999
    and not appears_at(line, ".", end)
}

// Whether `letter` is at `at`, and doesn't start a longer word.
pub spec fn has_suffix(line: [u8], at: Int, letter: [u8]) -> Bool {
  appears_at(line, letter, at) and word_end(line, at + letter.size) == at + letter.size
}

spec fn suffix_end(line: [u8], at: Int, letter: [u8]) -> Int {
  if has_suffix(line, at, letter) { digits_end(line, at + 1) } else { at }
}

spec fn is_suffix_at(line: [u8], at: Int, letter: [u8], number: Number?) -> Bool {
  written = number else return not has_suffix(line, at, letter)
  has_suffix(line, at, letter) and is_number_at(line, at + 1, written)
}

pub spec fn section_end(line: [u8], at: Int) -> Int {
  suffix_end(line, suffix_end(line, digits_end(line, at), "r"), "c")
}

pub spec fn is_section_at(line: [u8], at: Int, section: Section) -> Bool {
  width_end = digits_end(line, at)
  is_number_at(line, at, section.width)
    and is_suffix_at(line, width_end, "r", section.rebate)
    and is_suffix_at(line, suffix_end(line, width_end, "r"), "c", section.clearance)
}

pub spec fn word_at(line: [u8], at: Int) -> [u8] {
  if 0 <= at <= line.size { line[at..word_end(line, at)] } else { [] }
}

// These take the start of a setting's name.
spec fn equals_sign(line: [u8], at: Int) -> Int { blanks_end(line, word_end(line, at)) }

spec fn value_start(line: [u8], at: Int) -> Int { blanks_end(line, equals_sign(line, at) + 1) }

pub spec fn next_setting(line: [u8], at: Int) -> Int {
  value = value_start(line, at)
  is_number = measure_named(word_at(line, at)) is not none
  blanks_end(line, if is_number { digits_end(line, value) } else { section_end(line, value) })
}

// Where each setting starts, from `at` until something other than a word comes next.
pub spec fn setting_starts(line: [u8], at: Int) -> [Int] {
  decreases line.size - at

  if word_at(line, at).size == 0 { return [] }
  [at] + setting_starts(line, next_setting(line, at))
}

pub spec fn settings_end(line: [u8], at: Int) -> Int {
  last = setting_starts(line, at).last() else return at
  next_setting(line, last)
}

// Whether the setting that's written at `at` is the one that `settings` has under its name.
pub spec fn is_setting_at(line: [u8], at: Int, settings: Settings) -> Bool {
  (name, value) = (word_at(line, at), value_start(line, at))
  if not appears_at(line, "=", equals_sign(line, at)) { return false }
  if measure_named(name) is some(measure) {
    return settings.measure(measure) is some(number) and is_number_at(line, value, number)
  }

  member_named(name) is some(member)
    and settings.section(member) is some(section)
    and is_section_at(line, value, section)
}

spec fn member_named(name: [u8]) -> Member? {
  Member.all.first_where(member => member.name == name)
}

// These are spelled out, and not taken from the parser's table, so that a slip there is caught.
spec fn measure_named(name: [u8]) -> Measure? {
  if name == "rebate" { return :rebate }
  if name == "clearance" { return :clearance }
  if name == "gap" { return :gap }
  if name == "step" { return :step }
  none
}

pub spec fn has_setting(settings: Settings, name: [u8]) -> Bool {
  if measure_named(name) is some(measure) { return settings.measure(measure) is not none }
  member_named(name) is some(member) and settings.section(member) is not none
}

// Whether `settings` has each of the settings that are written at `starts`, and no others.
pub spec fn are_settings_at(line: [u8], starts: [Int], settings: Settings) -> Bool {
  (every at in starts { is_setting_at(line, at, settings) }) and every name: Text {
    not has_setting(settings, name) or any at in starts { word_at(line, at) == name }
  }
}

// Whether `span` is a whole size or share, and says `sizing`.
pub spec fn is_sizing_at(line: [u8], span: Span, sizing: Sizing) -> Bool {
  (start, end) = (span.start, digits_end(line, span.start))
  if end > line.size { return false }
  number = value_of_digits(line[start..end], 10)
  match sizing {
    :fixed(size) =>
      start < end and size == number and span.end == end and not appears_at(line, "*", end)
    :share(weight) => weight == (if start < end { number } else { 1 })
      and span.end == end + 1
      and appears_at(line, "*", end)
  }
}

// Whether a bar starts at `at`, with only blanks between it and `next`, and its profile is `bar`.
pub spec fn is_bar_at(
  line: [u8],
  at: Int,
  next: Int,
  axis: Axis,
  bar: Profile,
  settings: Settings,
  holder: Holder,
) -> Bool {
  mark: [u8] = if axis is :across { "|" } else { "--" }
  open = blanks_end(line, at + mark.size)
  if not appears_at(line, mark, at) { return false }
  if not appears_at(line, "(", open) {
    return next == open and applied_to_bar(settings, axis, holder, none).gives(bar)
  }

  start = blanks_end(line, open + 1)
  close = blanks_end(line, section_end(line, start))
  appears_at(line, ")", close) and next == blanks_end(line, close + 1) and any own: Section {
    is_section_at(line, start, own) and applied_to_bar(settings, axis, holder, own).gives(bar)
  }
}

// Where the next token starts, after something that ends at `end` and may have a division.
pub spec fn next_after(line: [u8], end: Int, division: Division?) -> Int {
  blanks_end(line, if division is some(written) { Int(written.span.end) } else { end })
}

// The same, if it may have a sash.
pub spec fn after_contents(line: [u8], end: Int, contents: Contents) -> Int {
  sash = contents.sash else return next_after(line, end, contents.division)
  blanks_end(line, sash.span.end)
}

pub spec fn after_opening(line: [u8], opening: Opening) -> Int {
  after_contents(line, opening.span.end, opening.contents)
}

pub spec fn is_opening(line: [u8], opening: Opening, settings: Settings, holder: Holder) -> Bool {
  is_sizing_at(line, opening.span, opening.sizing)
    and are_contents_at(
      line,
      blanks_end(line, opening.span.end),
      opening.contents,
      settings,
      holder,
    )
}

// Whether the braces at `at` are the sash of `written` and hold its division and nothing else, or
// there are none if it has no sash. Only the frame's own openings may have one.
pub spec fn are_contents_at(
  line: [u8],
  at: Int,
  written: Contents,
  settings: Settings,
  holder: Holder,
) -> Bool {
  sash = written.sash else return not appears_at(line, "\{", at)
    and is_division_at(line, at, written.division, settings, holder)
  close = next_after(line, at + 1, written.division)
  holder is :frame
    and appears_at(line, "\{", at)
    and appears_at(line, "}", close)
    and sash.span.start == at
    and sash.span.end == close + 1
    and at < close
    and gives_sash(settings, sash)
    and is_division_at(line, blanks_end(line, at + 1), written.division, settings, :sash)
}

// Whether the brackets at `at` hold `written` and nothing else, or there are none if it's none.
pub spec fn is_division_at(
  line: [u8],
  at: Int,
  written: Division?,
  settings: Settings,
  holder: Holder,
) -> Bool {
  division = written else return not appears_at(line, "[", at)
  Division { axis, openings, bars, span } = division
  close = after_opening(line, openings[bars.size])
  appears_at(line, "[", at)
    and appears_at(line, "]", close)
    and span.start == at
    and span.end == close + 1
    and at < close
    and bars.size > 0
    and openings[0].span.start == blanks_end(line, at + 1)
    and (every opening in openings { is_opening(line, opening, settings, holder) })
    and every i, bar in bars {
      is_bar_at(
        line,
        after_opening(line, openings[i]),
        openings[i + 1].span.start,
        axis,
        bar,
        settings,
        holder,
      )
    }
}

spec fn is_size_at(line: [u8], at: Int, outline: Outline) -> Bool {
  is_number_at(line, at, Number { value: outline.size, span: outline.span })
}

// Where the settings start, after the window's size.
pub spec fn first_setting(line: [u8]) -> Int {
  times = blanks_end(line, digits_end(line, blanks_end(line, 0)))
  blanks_end(line, digits_end(line, blanks_end(line, times + 1)))
}

// Where the window's own sash or division starts, after the settings. With neither, the line has to
// end there.
pub spec fn contents_start(line: [u8]) -> Int { settings_end(line, first_setting(line)) }

// Whether `line`, from its start to its end, says `window` with these `settings`.
pub spec fn says(line: [u8], window: Window, settings: Settings) -> Bool {
  Window { across, down, step, contents } = window
  times = blanks_end(line, across.span.end)
  is_size_at(line, blanks_end(line, 0), across)
    and appears_at(line, "x", times)
    and is_size_at(line, blanks_end(line, times + 1), down)
    and are_settings_at(line, setting_starts(line, first_setting(line)), settings)
    and applied_to_side(settings, :left).gives(across.before)
    and applied_to_side(settings, :right).gives(across.after)
    and applied_to_side(settings, :head).gives(down.before)
    and applied_to_side(settings, :sill).gives(down.after)
    and gives_step(settings, step)
    and are_contents_at(line, contents_start(line), contents, settings, :frame)
    and after_contents(line, contents_start(line), contents) == line.size
}

// Whether `line` follows the grammar, with numbers in their ranges, no setting twice, a profile
// that holds the glass for every edge, a gap for its sashes and none inside another. Its sizes
// needn't add up.
pub spec fn says_a_window(line: [u8]) -> Bool {
  any window: Window {
    any settings: Settings { says(line, window, settings) }
  }
}
