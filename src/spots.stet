// Shows that whatever the layout may point to was read from the line.
import ./grammar { is_division_at, is_opening, says }
import ./layout { marks_fault, marks_impossible }
import ./problem { Span }
import ./settings { Settings }
import ./space { Space, space_inside }
import ./window { Contents, Division, Window }

pub proof fn spots_are_in_line(line: [u8], window: Window) {
  require any settings: Settings { says(line, window, settings) }
  claim every spot: Span {
    if marks_impossible(spot, window) { spot.start < spot.end <= line.size }
  }

  prove every settings: Settings {
    every spot: Span {
      if says(line, window, settings) and marks_impossible(spot, window) {
        spot.start < spot.end <= line.size
      }
    }
  } by {
    if window.contents.division is some(division)
        and marks_fault(spot, space_inside(window), window.contents) {
      fault_is_in_line(line, division, settings, spot, space_inside(window))
    }
  }
}

proof fn fault_is_in_line(
  line: [u8],
  division: Division,
  settings: Settings,
  spot: Span,
  space: Space,
) {
  require is_division_at(line, division.span.start, division, settings),
    marks_fault(spot, space, Contents { division })
  claim spot.start < spot.end <= line.size

  prove every i, opening in division.openings {
    if marks_fault(spot, space.part(division, i), opening.contents) {
      spot.start < spot.end <= line.size
    }
  } by {
    if opening.contents.division is some(inner) {
      fault_is_in_line(line, inner, settings, spot, space.part(division, i))
    }
  }
}
