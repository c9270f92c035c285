// Helpers that the tests of several modules share.
import ./layout { lay_out }
import ./notation { parse }
import ./problem { Problem }
import ./report { report }

// Returns the problem that `attempt` fails with. The test fails if there's none.
pub fn problem_from<T>(attempt: fn() -> T fails Problem) -> Problem {
  _ = attempt() catch problem { return problem }
  panic("expected a problem, but it was accepted")
}

// Returns the report for `line`, or fails with its problem.
pub fn printed(line: Str) -> Text {
  window = parse(line)
  report(lay_out(window), window.step)
}
