// Shows that no sash is laid out inside another. The list of sashes relies on that, since it
// doesn't look inside one.
import ../geometry { Holder }
import ../layout { Layout, matches }
import ../panes { has_sash }
import ../settings { Settings }
import ../spec/grammar { are_contents_at, blanks_end, contents_start, says }
import ../window { Contents, Window }

pub spec fn has_nested_sash(layout: Layout) -> Bool {
  divided = layout.divided else return false
  any part in divided.parts {
    has_nested_sash(part) or (layout.sash is not none and has_sash(part))
  }
}

pub proof fn no_sash_is_nested(line: [u8], window: Window, layout: Layout) {
  require matches(layout, window.contents), any settings: Settings { says(line, window, settings) }
  claim not has_nested_sash(layout)

  prove every settings: Settings {
    if says(line, window, settings) { not has_nested_sash(layout) }
  } by {
    none_nested_in(line, contents_start(line), window.contents, settings, :frame, layout)
  }
}

proof fn none_nested_in(
  line: [u8],
  at: Int,
  contents: Contents,
  settings: Settings,
  around: Holder,
  layout: Layout,
) {
  require are_contents_at(line, at, contents, settings, around), matches(layout, contents)
  claim not has_nested_sash(layout)
  claim around is :frame or not has_sash(layout)

  spec holder = contents.holder(around)
  if contents.division is some(division) and layout.divided is some(divided) {
    prove every i, part in divided.parts {
      not has_nested_sash(part) and (holder is :frame or not has_sash(part))
    } by {
      spec opening = division.openings[i]
      none_nested_in(
        line,
        blanks_end(line, opening.span.end),
        opening.contents,
        settings,
        holder,
        part,
      )
    }
  }
}
