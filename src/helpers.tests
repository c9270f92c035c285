// Helpers that the tests of several modules share.
import ./problem { Problem }

// Returns the problem that `attempt` fails with. The test fails if there's none.
pub fn problem_from<T>(attempt: fn() -> T fails Problem) -> Problem {
  _ = attempt() catch problem { return problem }
  panic("expected a problem, but it was accepted")
}
