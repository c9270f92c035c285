// Follows the parser's advice for a division with one opening, on the model's made-up windows.
import ./helpers { problem_from }
import ./model { made_up }
import ./notation { parse }
import ./problem { Span }

// Does just what the error for a division with one opening says, by its words and its spot.
fn as_advised(line: Str) -> Text {
  problem = problem_from(() => parse(line))
  Span { start, end } = problem.span
  inside = line[start + 1..end - 1]
  kept = match problem.message.trim_prefix("a division needs at least two openings: ") {
    "for one pane, leave out the brackets and what's in them" => ""
    "leave out these brackets and the opening's size, and keep its sash" =>
      enclosed(inside, '{', '}')
    "leave out these brackets and the opening's size, and keep its division" =>
      enclosed(inside, '[', ']')
    else => panic("the advice isn't known: {problem.message}")
  }

  "{line[..start]}{kept}{line[end..]}"
}

// Returns all from the first `open` to the last `close`.
fn enclosed(text: Str, open: u8, close: u8) -> Str {
  start = text.bytes.find(open) else panic("there's no such thing to keep")
  end = text.bytes.find_last(close) else panic("what's to be kept is never closed")
  text[start..end + 1]
}

fn without_blanks(line: Str) -> Text { line.words().list().join("") }

test "wherever brackets hold one opening, doing as the error says gives back the window" {
  has_sashes = each(false, true)
  var kinds = Set<u8?>()
  for seed in 0..50 {
    model = made_up(seed, has_sashes)
    for Span { start, end } in model.contents {
      (before, held, after) = (model.line[..start], model.line[start..end], model.line[end..])
      size = ["*", "2*", " 500 "][start % 3]
      once = as_advised("{before}[{size}{held}]{after}")
      twice = as_advised(as_advised("{before}[*[{size}{held}] ]{after}"))
      for line in [once, twice] { expect without_blanks(line) == without_blanks(model.line) }
      kinds.add(held.trim().get(0))
    }
  }

  expect kinds.has(none) and kinds.has('[') and kinds.has('{') == has_sashes
}
