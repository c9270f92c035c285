// Shows that a step changes no size or position in a window.
import ../layout { Layout, lay_out }
import ../window { Window }

// Every figure in the report but the cut sizes comes from the layout alone.
pub proof fn step_moves_nothing(window: Window) {
  claim attempt_layout(window) == attempt_layout(Window { ..window, step: none })
}

spec fn attempt_layout(window: Window) -> Layout? {
  lay_out(window) catch _ { return none }
}
