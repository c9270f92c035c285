import ./helpers { printed, problem_from }
import ./model { made_up }

fn described(line: Str, start: Size, end: Size) -> List<Text> {
  Problem { span: Span { start, end }, message: "wrong" }.describe(line)
    .lines()
    .map(each => "{each}")
}

test described {
  "a bcd e", 2, 5    => ["column 3: wrong", "  a bcd e", "    ^^^"]
  "abc", 3, 3        => ["column 4: wrong", "  abc", "     ^"]
  "", 0, 0           => ["column 1: wrong", "  ", "  ^"]
  "a\t\tb", 3, 4     => ["column 4: wrong", "  a  b", "     ^"]
  "9×9", 1, 3        => ["column 2: wrong", "  9×9", "   ^"]
  "ab\r\ncd", 2, 3   => ["column 3: wrong", "  ab", "    ^"]
  "a\u{1b}[0m", 1, 2 => ["column 2: wrong", "  a\u{fffd}[0m", "   ^"]
}

test "in a line of any length, the caret is under the spot and nothing wraps" {
  (before, after) = (each(0, 1, 34, 35, 36, 69, 70, 500), each(0, 1, 34, 35, 36, 69, 70, 500))
  lines = described("a".repeat(before) + "X" + "b".repeat(after), before, before + 1)
  expect lines[1].find('X') == lines[2].find('^')
  expect lines[1].size < 80
  expect lines[1].contains("...") == (before + 1 + after > 70)
}

test "the carets under a long spot stop where the excerpt does" {
  expect described("a".repeat(500), 0, 500)[2] == "  " + "^".repeat(70)
}

test "the carets are under the spot of an impossible size" {
  has_sashes = each(false, true)
  for seed in 0..1000 {
    model = made_up(seed, has_sashes)
    spot = model.spot else continue
    text = problem_from(() => printed(model.line)).describe(model.line)
    [_, excerpt, carets] = text.lines() else panic("expected three lines in the error")
    marked = excerpt[carets.find_or_end('^')..carets.size]
    expected = model.line[spot.start..spot.end].replace("\t", " ")
    is_cut_short = expected.starts_with(marked) and excerpt[carets.size..] == "..."
    expect marked == expected or is_cut_short
  }
}

test "a damaged line gives a report or points to a spot" (
  seed: u8,
  has_sashes: Bool,
  has_step: Bool,
  position: u16,
  new_byte: u8?,
) {
  var bytes = made_up(seed, has_sashes, if has_step { 5 } else { none }).line.into_bytes()
  at = Int(position) % bytes.size
  if new_byte is some(byte) { bytes[at] = byte } else { bytes.truncate(at) }
  line = bytes.utf8_lossy()
  _ = printed(line) catch problem {
    expect problem.span.start <= problem.span.end <= line.size
    expect line[..problem.span.start].is_ascii()
    problem.describe(line)
  }
}
