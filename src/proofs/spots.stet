// Shows that whatever the layout may point to was read from the line.
import ../geometry { Holder }
import ../layout { marks_fault, marks_impossible }
import ../problem { Span }
import ../settings { Settings }
import ../spec/grammar { are_contents_at, blanks_end, contents_start, says }
import ../spec/space { Space, space_inside }
import ../window { Contents, Window }

pub proof fn spots_are_in_line(line: [u8], window: Window) {
  require any settings: Settings { says(line, window, settings) }
  claim every spot: Span {
    if marks_impossible(spot, window) { spot.start < spot.end <= line.size }
  }

  prove every settings: Settings {
    every spot: Span {
      if says(line, window, settings) and marks_impossible(spot, window) {
        spot.start < spot.end <= line.size
      }
    }
  } by {
    fault_is_in_line(
      line,
      contents_start(line),
      window.contents,
      settings,
      :frame,
      spot,
      space_inside(window),
    )
  }
}

proof fn fault_is_in_line(
  line: [u8],
  at: Int,
  contents: Contents,
  settings: Settings,
  around: Holder,
  spot: Span,
  space: Space,
) {
  require are_contents_at(line, at, contents, settings, around)
  claim if marks_fault(spot, space, contents) { spot.start < spot.end <= line.size }

  spec glazed = space.glazed(contents)
  if contents.division is some(division) {
    // A division's own mistake is on all of it, or on one opening's size.
    prove division.span.start < division.span.end <= line.size
    prove every opening in division.openings { opening.span.start < opening.span.end <= line.size }

    prove every i, opening in division.openings {
      if marks_fault(spot, glazed.part(division, i), opening.contents) {
        spot.start < spot.end <= line.size
      }
    } by {
      fault_is_in_line(
        line,
        blanks_end(line, opening.span.end),
        opening.contents,
        settings,
        contents.holder(around),
        spot,
        glazed.part(division, i),
      )
    }
  }
}
