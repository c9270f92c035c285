// Parses one line of the notation. README.md has the grammar.
import ./settings { read_settings }
import ./tokens { Number, Tokens }
import ./window { Outline, Window }

pub fn parse(line: Str) -> Window {
  var tokens = Tokens.new(line)
  start = tokens.skip_blanks()
  width = tokens.number("the window's width")
  if not tokens.eat_token("x") { fail tokens.unexpected(`"x"`) }
  _ = tokens.skip_blanks()
  height = tokens.number("the window's height")
  size_span = tokens.span_since(start)

  settings = read_settings(edit tokens)
  if not tokens.is_at_end() { fail tokens.unexpected("a setting") }

  frame = settings.frame(size_span)
  Window {
    across: Outline {
      size: width.positive("the window's width"),
      before: frame,
      after: frame,
      span: width.span,
    },
    down: Outline {
      size: height.positive("the window's height"),
      before: frame,
      after: frame,
      span: height.span,
    },
    division: none,
  }
}
