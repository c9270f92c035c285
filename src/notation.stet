// Parses one line of the notation. README.md has the grammar.
import ./geometry { Axis, Bar }
import ./grammar {
  after_opening, blanks_end, is_bar_at, is_division_at, is_opening, is_sizing_at, next_after, says,
}
import ./problem { Problem, Span }
import ./settings { Section, Settings, read_section, read_settings }
import ./sizing { Sizing }
import ./tokens { Number, Tokens }
import ./window { Division, Opening, Outline, Window }

// This keeps the recursion, here and in all that walks a window, from running out of stack.
const max_nesting = 1000

pub fn parse(line: Str) -> Window {
  claim if succeeds {
    any settings: Settings { says(line, result, settings) }
  }

  claim if fails problem { problem.span.is_in(line) } else { line.is_ascii() }

  var tokens = Tokens.new(line)
  start = tokens.skip_blanks()
  width = tokens.number("the window's width")
  if not tokens.eat_token("x") { fail tokens.unexpected(`"x"`) }
  _ = tokens.skip_blanks()
  height = tokens.number("the window's height")
  size_span = tokens.span_since(start)

  settings = read_settings(edit tokens)
  division = parse_any_division(edit tokens, settings) catch TooDeep {} {
    bracket = tokens.last_mark()
    fail Problem { span: bracket, message: "divisions can't be more than {max_nesting} deep" }
  }

  _ = tokens.skip_blanks()
  if not tokens.is_at_end() {
    fail tokens.unexpected(
      if division is none { `a setting or "["` } else { "the end of the line" }
    )
  }

  Window {
    across: Outline {
      size: width.positive("the window's width"),
      before: settings.side(:left, size_span),
      after: settings.side(:right, size_span),
      span: width.span,
    },
    down: Outline {
      size: height.positive("the window's height"),
      before: settings.side(:head, size_span),
      after: settings.side(:sill, size_span),
      span: height.span,
    },
    division,
  }
}

fn parse_any_division(edit tokens: Tokens, settings: Settings) -> Division? {
  spec line = old tokens.line()
  proved require settings.is_in(tokens.line())
  claim tokens.line() == line
  claim if fails Problem(problem) { problem.span.is_in(line) }
  claim if fails TooDeep {} { appears_at(line, "[", tokens.at() - 1) }
  claim if succeeds {
    is_division_at(line, blanks_end(line, old tokens.at()), result, settings)
      and blanks_end(line, tokens.at()) == next_after(line, old tokens.at(), result)
      and tokens.at() >= old tokens.at()
  }

  if tokens.eat_token("[") { parse_division(edit tokens, settings) } else { none }
}

// Parses what follows a "[".
fn parse_division(edit tokens: Tokens, settings: Settings) -> Division {
  max_depth max_nesting
  spec line = old tokens.line()
  proved require appears_at(tokens.line(), "[", tokens.at() - 1), settings.is_in(tokens.line())
  claim tokens.line() == line
  claim if fails Problem(problem) { problem.span.is_in(line) }
  claim if fails TooDeep {} { appears_at(line, "[", tokens.at() - 1) }
  claim if succeeds {
    is_division_at(line, old tokens.at() - 1, result, settings) and tokens.at() == result.span.end
  }

  start = tokens.last_mark().start
  var openings: List<Opening> = [parse_opening(edit tokens, settings)]
  var bars = List<Bar>()
  var axis: Axis? = none
  while not tokens.eat_token("]") {
    invariant tokens.line() == line
      and openings.size == bars.size + 1
      and (axis is none) == (bars.size == 0)
      and tokens.at() > start
    invariant openings[0].span.start == blanks_end(line, start + 1)
    invariant blanks_end(line, tokens.at()) == after_opening(line, openings[bars.size])
    invariant every opening in openings { is_opening(line, opening, settings) }
    invariant if axis is some(along) {
      every i, bar in bars {
        is_bar_at(
          line,
          after_opening(line, openings[i]),
          openings[i + 1].span.start,
          along,
          bar,
          settings,
        )
      }
    }

    (bar_axis, bar) = parse_bar(edit tokens, settings, axis)
    axis = bar_axis
    bars.push(bar)
    openings.push(parse_opening(edit tokens, settings))
  }

  span = tokens.span_since(start)
  Division {
    axis: axis else fail Problem {
      span,
      message: "a division needs at least two openings: for one pane, leave out the brackets and what's in them",
    },
    openings,
    bars,
    span,
  }
}

// `required` is the axis of the division's earlier bars, if it has any.
fn parse_bar(edit tokens: Tokens, settings: Settings, required: Axis?) -> (Axis, Bar) {
  spec line = old tokens.line()
  proved require settings.is_in(tokens.line())
  claim tokens.line() == line
  claim if fails problem { problem.span.is_in(line) }
  claim if succeeds {
    is_bar_at(
      line,
      blanks_end(line, old tokens.at()),
      blanks_end(line, tokens.at()),
      result.0,
      result.1,
      settings,
    ) and tokens.at() >= old tokens.at()
  }

  claim if succeeds and required is some(earlier) { result.0 == earlier }

  start = tokens.skip_blanks()
  axis: Axis = if tokens.eat("|") {
    :across
  } else if tokens.eat("--") {
    :down
  } else {
    fail tokens.unexpected(`"|", "--" or "]"`)
  }

  span = tokens.span_since(start)
  if required is some(earlier) and earlier != axis {
    fail Problem {
      span,
      message: "a {axis.bar} can't share a division with a {earlier.bar}: put one of them in brackets of its own",
    }
  }

  (axis, settings.bar(axis, parse_own_section(edit tokens), span))
}

fn parse_own_section(edit tokens: Tokens) -> Section? {
  if not tokens.eat_token("(") { return none }
  section = read_section(edit tokens)
  if not tokens.eat_token(")") { fail tokens.unexpected(`")"`) }
  section
}

fn parse_opening(edit tokens: Tokens, settings: Settings) -> Opening {
  spec line = old tokens.line()
  proved require settings.is_in(tokens.line())
  claim tokens.line() == line
  claim if fails Problem(problem) { problem.span.is_in(line) }
  claim if fails TooDeep {} { appears_at(line, "[", tokens.at() - 1) }
  claim if succeeds {
    is_opening(line, result, settings)
      and result.span.start == blanks_end(line, old tokens.at())
      and blanks_end(line, tokens.at()) == after_opening(line, result)
      and tokens.at() >= old tokens.at()
  }

  start = tokens.skip_blanks()
  sizing = parse_sizing(edit tokens)
  span = tokens.span_since(start)
  Opening { sizing, span, division: parse_any_division(edit tokens, settings) }
}

// No blank may come before a weight's "*". Otherwise "500 *", which lacks a bar, would be a share.
fn parse_sizing(edit tokens: Tokens) -> Sizing {
  spec line = old tokens.line()
  claim tokens.line() == line
  claim if fails problem { problem.span.is_in(line) }
  claim if succeeds {
    is_sizing_at(line, Span { start: old tokens.at(), end: tokens.at() }, result)
  }

  if tokens.eat("*") { return :share(1) }
  if not tokens.is_at_digit() {
    fail tokens.unexpected("a size such as 500, or a share such as * or 2*")
  }

  number = tokens.number("a size or a share")
  if tokens.eat("*") {
    :share(number.positive("a share"))
  } else {
    :fixed(number.positive("a size"))
  }
}
