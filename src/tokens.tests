import ./helpers { problem_from }

fn first_number(line: Str) -> Number {
  var tokens = Tokens.new(line)
  _ = tokens.skip_blanks()
  tokens.number("a size")
}

// Returns the start, the end and the message of the problem with the line's first number.
fn refusal(line: Str) -> (Int, Int, Text) {
  problem = problem_from(() => first_number(line))
  (problem.span.start, problem.span.end, problem.message)
}

expect first_number(" \t120x") == Number { value: 120, span: Span { start: 2, end: 5 } }
expect first_number("999999999").value == 999_999_999
expect first_number("0").positive("a size") fails Problem { message: "a size can't be 0", .. }

test refusal {
  "12.5|"                    => (0, 4, "a size must be a whole number")
  "1000000000"               => (0, 10, "a size can't be more than 999999999")
  "999999999999999999999999" => (0, 24, "a size can't be more than 999999999")
  " "                        => (1, 1, "expected a size, but found the end of the line")
  "wide 3"                   => (0, 4, `expected a size, but found "wide"`)
  "-3"                       => (0, 1, `expected a size, but found "-"`)
  "\n3"                      => (0, 1, "expected a size, but found a line break")
  "×"                        => (0, 2, "expected a size, but found the character U+00D7")
}
