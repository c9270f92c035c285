// Facts about the grammar that show that the parser accepts every line which says a window.
import ../geometry { Holder }
import ../settings { Measure, Member, Section, Settings }
import ../spec/grammar {
  after_contents, after_opening, are_contents_at, are_settings_at, blanks_end, contents_start,
  digits_end, first_setting, has_setting, has_whole_number, is_bar_at, is_division_at, is_opening,
  is_setting_at, next_setting, says, says_a_window, setting_starts, settings_end, word_at,
}
import ../window { Contents, Division, Window }

// A line's settings can only be read in one way.
proof fn settings_agree(line: [u8], starts: [Int], one: Settings, other: Settings) {
  require are_settings_at(line, starts, one), are_settings_at(line, starts, other)
  claim one == other

  prove every member: Member { one.section(member) == other.section(member) } by {
    prove has_setting(one, member.name) == (one.section(member) is not none)
  }

  prove every measure: Measure { one.measure(measure) == other.measure(measure) } by {
    prove has_setting(one, measure.name) == (one.measure(measure) is not none)
  }
}

// The settings end where the later ones do, and a "." between two of them would end them there.
pub proof fn settings_go_on(line: [u8], at: Int) {
  require word_at(line, at).size > 0
  claim settings_end(line, at) == settings_end(line, next_setting(line, at))
  claim if appears_at(line, ".", next_setting(line, at)) {
    appears_at(line, ".", settings_end(line, at))
  }
}

// If the name at `again` is also at one of the `earlier` places, no settings fit the line.
pub proof fn set_once(line: [u8], starts: [Int], earlier: [Int], again: Int) {
  require starts.has(again), word_at(line, again).size > 0
  require every at in earlier { starts.has(at) and next_setting(line, at) <= again }
  require any at in earlier { word_at(line, at) == word_at(line, again) }
  claim every settings: Settings { not are_settings_at(line, starts, settings) }

  prove next_setting(line, again) > again
}

// Whether `line` starts with a size, and with settings that can be read.
pub spec fn has_head(line: [u8]) -> Bool {
  width = blanks_end(line, 0)
  times = blanks_end(line, digits_end(line, width))
  height = blanks_end(line, times + 1)
  has_whole_number(line, width)
    and appears_at(line, "x", times)
    and has_whole_number(line, height)
    and not appears_at(line, ".", contents_start(line))
    and any settings: Settings {
      are_settings_at(line, setting_starts(line, first_setting(line)), settings)
    }
}

pub proof fn window_has_head(line: [u8]) {
  claim if says_a_window(line) { has_head(line) }

  prove every window: Window {
    every settings: Settings {
      if says(line, window, settings) { has_head(line) }
    }
  } by {
    no_dot_at(line, contents_start(line), window.contents, settings)
    prove not appears_at(line, ".", first_setting(line))
  }
}

proof fn no_dot_at(line: [u8], at: Int, contents: Contents, settings: Settings) {
  require are_contents_at(line, at, contents, settings, :frame),
    after_contents(line, at, contents) == line.size
  claim not appears_at(line, ".", at)
}

// Whatever settings the line was said to have, those that were read will do as well.
pub proof fn says_with(line: [u8], read: Settings) {
  require are_settings_at(line, setting_starts(line, first_setting(line)), read)
  claim if says_a_window(line) {
    any window: Window { says(line, window, read) }
  }

  prove every window: Window {
    every settings: Settings {
      if says(line, window, settings) { says(line, window, read) }
    }
  } by {
    settings_agree(line, setting_starts(line, first_setting(line)), settings, read)
  }
}

// Whether a bar and another opening follow the opening at `index`.
pub spec fn goes_on(
  line: [u8],
  division: Division,
  settings: Settings,
  holder: Holder,
  index: Int,
) -> Bool {
  if not (0 <= index < division.bars.size) { return false }
  (at, next) = (after_opening(line, division.openings[index]), division.openings[index + 1])
  is_bar_at(line, at, next.span.start, division.axis, division.bars[index], settings, holder)
    and not appears_at(line, "]", at)
    and is_opening(line, next, settings, holder)
    and not appears_at(line, ".", after_opening(line, next))
}

pub proof fn bar_follows(
  line: [u8],
  at: Int,
  division: Division,
  settings: Settings,
  holder: Holder,
  index: Int,
) {
  require is_division_at(line, at, division, settings, holder), 0 <= index < division.bars.size
  claim goes_on(line, division, settings, holder, index)

  prove not appears_at(line, ".", after_opening(line, division.openings[index + 1]))
}
