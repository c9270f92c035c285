// Parses one line of the notation. README.md has the grammar.
import ./geometry { Axis, Bar, Holder }
import ./problem { Problem, Span }
import ./proofs/acceptance { bar_follows, goes_on, says_with, window_has_head }
import ./resolve { resolve_bar, resolve_sash, resolve_side, resolve_step }
import ./settings { Section, Settings, read_section, read_settings }
import ./sizing { Sizing }
import ./spec/grammar {
  after_contents, after_opening, are_contents_at, blanks_end, is_bar_at, is_division_at, is_opening,
  is_section_at, is_sizing_at, next_after, says, says_a_window, section_end,
}
import ./tokens { Number, Tokens }
import ./window { Contents, Division, Opening, Outline, Sash, Window }

// This keeps the recursion, here and in all that walks a window, from running out of stack.
const max_nesting = 1000
const too_deep: Text = "divisions can't be more than {max_nesting} deep"

pub fn parse(line: Str) -> Window {
  claim if succeeds {
    any settings: Settings { says(line, result, settings) }
  }

  claim if fails problem { problem.span.is_in(line) } else { line.is_ascii() }

  // A line that says a window is accepted, unless it's nested too deep.
  claim if says_a_window(line) and fails problem { problem.message == too_deep }

  proof window_has_head(line)
  var tokens = Tokens.new(line)
  start = tokens.skip_blanks()
  width = tokens.number("the window's width")
  if not tokens.eat_token("x") { fail tokens.unexpected(`"x"`) }
  _ = tokens.skip_blanks()
  height = tokens.number("the window's height")
  size_span = tokens.span_since(start)

  settings = read_settings(edit tokens)
  proof says_with(line, settings)
  contents = parse_contents(edit tokens, settings, :frame) catch TooDeep {} {
    bracket = tokens.last_mark()
    fail Problem { span: bracket, message: too_deep }
  }

  _ = tokens.skip_blanks()
  if not tokens.is_at_end() {
    fail tokens.unexpected(
      if contents == Contents {} { `a setting, "[" or "{"` } else { "the end of the line" }
    )
  }

  Window {
    across: Outline {
      size: width.positive("the window's width"),
      before: resolve_side(settings, :left, size_span),
      after: resolve_side(settings, :right, size_span),
      span: width.span,
    },
    down: Outline {
      size: height.positive("the window's height"),
      before: resolve_side(settings, :head, size_span),
      after: resolve_side(settings, :sill, size_span),
      span: height.span,
    },
    step: resolve_step(settings),
    contents,
  }
}

// Parses the sash or the division that may follow the settings, or an opening's size.
fn parse_contents(edit tokens: Tokens, settings: Settings, holder: Holder) -> Contents {
  spec line = old tokens.line()
  proved require settings.is_in(tokens.line())
  claim tokens.line() == line
  claim if fails Problem(problem) { problem.span.is_in(line) }
  claim if fails TooDeep {} { appears_at(line, "[", tokens.at() - 1) }
  claim if succeeds {
    are_contents_at(line, blanks_end(line, old tokens.at()), result, settings, holder)
      and blanks_end(line, tokens.at()) == after_contents(line, old tokens.at(), result)
      and tokens.at() >= old tokens.at()
  }

  claim every written: Contents {
    if are_contents_at(line, blanks_end(line, old tokens.at()), written, settings, holder) {
      (fails TooDeep {})
        or (succeeds
          and blanks_end(line, tokens.at()) == after_contents(line, old tokens.at(), written))
    }
  }

  if not tokens.eat_token("\{") {
    return Contents { division: parse_any_division(edit tokens, settings, holder) }
  }

  brace = tokens.last_mark()
  if holder is :sash { fail inside_another_sash(brace) }
  sash = resolve_sash(settings, brace)
  if tokens.eat_token("\{") { fail inside_another_sash(tokens.last_mark()) }
  division = parse_any_division(edit tokens, settings, :sash)
  if not tokens.eat_token("}") {
    fail tokens.unexpected(if division is none { `"[" or "}"` } else { `"}"` })
  }

  Contents { sash: Sash { ..sash, span: tokens.span_since(brace.start) }, division }
}

fn inside_another_sash(brace: Span) -> Problem {
  Problem { span: brace, message: "a sash can't be inside another sash" }
}

fn parse_any_division(edit tokens: Tokens, settings: Settings, holder: Holder) -> Division? {
  spec line = old tokens.line()
  proved require settings.is_in(tokens.line())
  claim tokens.line() == line
  claim if fails Problem(problem) { problem.span.is_in(line) }
  claim if fails TooDeep {} { appears_at(line, "[", tokens.at() - 1) }
  claim if succeeds {
    is_division_at(line, blanks_end(line, old tokens.at()), result, settings, holder)
      and blanks_end(line, tokens.at()) == next_after(line, old tokens.at(), result)
      and tokens.at() >= old tokens.at()
  }

  // Whatever the grammar can read here is accepted, and ends at the same place.
  claim every written: Division? {
    if is_division_at(line, blanks_end(line, old tokens.at()), written, settings, holder) {
      (fails TooDeep {})
        or (succeeds
          and blanks_end(line, tokens.at()) == next_after(line, old tokens.at(), written))
    }
  }

  if tokens.eat_token("[") { parse_division(edit tokens, settings, holder) } else { none }
}

// Parses what follows a "[".
fn parse_division(edit tokens: Tokens, settings: Settings, holder: Holder) -> Division {
  max_depth max_nesting
  spec line = old tokens.line()
  proved require appears_at(tokens.line(), "[", tokens.at() - 1), settings.is_in(tokens.line())
  claim tokens.line() == line
  claim if fails Problem(problem) { problem.span.is_in(line) }
  claim if fails TooDeep {} { appears_at(line, "[", tokens.at() - 1) }
  claim if succeeds {
    is_division_at(line, old tokens.at() - 1, result, settings, holder)
      and tokens.at() == result.span.end
  }

  claim every written: Division {
    if is_division_at(line, old tokens.at() - 1, written, settings, holder) {
      (fails TooDeep {}) or (succeeds and tokens.at() == written.span.end)
    }
  }

  start = tokens.last_mark().start
  var openings: List<Opening> = [parse_opening(edit tokens, settings, holder)]
  var bars = List<Bar>()
  var axis: Axis? = none
  while not tokens.eat_token("]") {
    invariant tokens.line() == line
      and openings.size == bars.size + 1
      and (axis is none) == (bars.size == 0)
      and tokens.at() > start
    invariant blanks_end(line, tokens.at()) == after_opening(line, openings[bars.size])

    // Each opening and bar so far is the one that the line has there.
    invariant every opening in openings { is_opening(line, opening, settings, holder) }
    invariant if axis is some(along) {
      every i, bar in bars {
        is_bar_at(
          line,
          after_opening(line, openings[i]),
          openings[i + 1].span.start,
          along,
          bar,
          settings,
          holder,
        )
      }
    }

    invariant every written: Division {
      if is_division_at(line, start, written, settings, holder) {
        bars.size <= written.bars.size
          and blanks_end(line, tokens.at()) == after_opening(line, written.openings[bars.size])
          and (axis is none or axis == written.axis)
      }
    }

    prove every written: Division {
      if is_division_at(line, start, written, settings, holder) {
        bars.size < written.bars.size and goes_on(line, written, settings, holder, bars.size)
      }
    } by {
      prove bars.size < written.bars.size
    }

    (bar_axis, bar) = parse_bar(edit tokens, settings, holder, axis)
    axis = bar_axis
    bars.push(bar)
    openings.push(parse_opening(edit tokens, settings, holder))
  }

  prove every written: Division {
    if is_division_at(line, start, written, settings, holder) { bars.size == written.bars.size }
  } by {
    // If the grammar had another bar, that would be here instead of the "]".
    if bars.size < written.bars.size {
      bar_follows(line, start, written, settings, holder, bars.size)
    }
  }

  span = tokens.span_since(start)
  Division {
    axis: axis else fail Problem {
      span,
      message: "a division needs at least two openings: {advice_for_one(openings[0].contents)}",
    },
    openings,
    bars,
    span,
  }
}

// Says how to write a division's only opening without it. A sash's division stays with the sash.
fn advice_for_one(held: Contents) -> Str {
  if held.sash is not none {
    "leave out these brackets and the opening's size, and keep its sash"
  } else if held.division is not none {
    "leave out these brackets and the opening's size, and keep its division"
  } else {
    "for one pane, leave out the brackets and what's in them"
  }
}

// `required` is the axis of the division's earlier bars, if it has any.
fn parse_bar(
  edit tokens: Tokens,
  settings: Settings,
  holder: Holder,
  required: Axis?,
) -> (Axis, Bar) {
  spec line = old tokens.line()
  proved require settings.is_in(tokens.line())
  claim tokens.line() == line
  claim if fails problem { problem.span.is_in(line) }
  claim if succeeds {
    is_bar_at(
      line,
      blanks_end(line, old tokens.at()),
      blanks_end(line, tokens.at()),
      result.0,
      result.1,
      settings,
      holder,
    ) and tokens.at() >= old tokens.at()
  }

  claim if succeeds and required is some(earlier) { result.0 == earlier }
  claim every along: Axis {
    every written: Bar {
      every next: Size {
        if is_bar_at(
          line,
          blanks_end(line, old tokens.at()),
          next,
          along,
          written,
          settings,
          holder,
        ) and (required is none or required == along) {
          succeeds and result.0 == along and blanks_end(line, tokens.at()) == next
        }
      }
    }
  }

  start = tokens.skip_blanks()
  axis: Axis = if tokens.eat("|") {
    :across
  } else if tokens.eat("--") {
    :down
  } else {
    fail tokens.unexpected(`"|", "--" or "]"`)
  }

  span = tokens.span_since(start)
  if required is some(earlier) and earlier != axis {
    fail Problem {
      span,
      message: "a {axis.bar(holder)} can't share a division with a {earlier.bar(holder)}: put one of them in brackets of its own",
    }
  }

  (axis, resolve_bar(settings, axis, holder, parse_own_section(edit tokens), span))
}

fn parse_own_section(edit tokens: Tokens) -> Section? {
  spec line = old tokens.line()
  spec open = blanks_end(line, old tokens.at())
  spec start = blanks_end(line, open + 1)
  spec close = blanks_end(line, section_end(line, start))
  claim tokens.line() == line
  claim if fails problem { problem.span.is_in(line) }
  claim if not appears_at(line, "(", open) {
    succeeds and result is none and tokens.at() == open
  } else if succeeds {
    result is some(own)
      and is_section_at(line, start, own)
      and own.is_in(line)
      and appears_at(line, ")", close)
      and tokens.at() == close + 1
  }

  claim every written: Section {
    if appears_at(line, "(", open)
        and is_section_at(line, start, written)
        and appears_at(line, ")", close) {
      succeeds and result == written
    }
  }

  if not tokens.eat_token("(") { return none }
  section = read_section(edit tokens)
  if not tokens.eat_token(")") { fail tokens.unexpected(`")"`) }
  section
}

fn parse_opening(edit tokens: Tokens, settings: Settings, holder: Holder) -> Opening {
  spec line = old tokens.line()
  proved require settings.is_in(tokens.line())
  claim tokens.line() == line
  claim if fails Problem(problem) { problem.span.is_in(line) }
  claim if fails TooDeep {} { appears_at(line, "[", tokens.at() - 1) }
  claim if succeeds {
    is_opening(line, result, settings, holder)
      and result.span.start == blanks_end(line, old tokens.at())
      and blanks_end(line, tokens.at()) == after_opening(line, result)
      and tokens.at() >= old tokens.at()
  }

  claim every written: Opening {
    if is_opening(line, written, settings, holder)
        and written.span.start == blanks_end(line, old tokens.at())
        and not appears_at(line, ".", after_opening(line, written)) {
      (fails TooDeep {})
        or (succeeds and blanks_end(line, tokens.at()) == after_opening(line, written))
    }
  }

  start = tokens.skip_blanks()
  sizing = parse_sizing(edit tokens)
  span = tokens.span_since(start)
  Opening { sizing, span, contents: parse_contents(edit tokens, settings, holder) }
}

// No blank may come before a weight's "*". Otherwise "500 *", which lacks a bar, would be a share.
fn parse_sizing(edit tokens: Tokens) -> Sizing {
  spec line = old tokens.line()
  claim tokens.line() == line
  claim if fails problem { problem.span.is_in(line) }
  claim if succeeds {
    is_sizing_at(line, Span { start: old tokens.at(), end: tokens.at() }, result)
  }

  claim every span: Span {
    every written: Sizing {
      if is_sizing_at(line, span, written)
          and span.start == old tokens.at()
          and not appears_at(line, ".", span.end) {
        succeeds and tokens.at() == span.end
      }
    }
  }

  if tokens.eat("*") { return :share(1) }
  if not tokens.is_at_digit() {
    fail tokens.unexpected("a size such as 500, or a share such as * or 2*")
  }

  number = tokens.number("a size or a share")
  if tokens.eat("*") {
    :share(number.positive("a share"))
  } else {
    :fixed(number.positive("a size"))
  }
}
