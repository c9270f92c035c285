// Compares the parser with README.md's grammar, on every line that's one slip away from a good one.
import ../notation { parse }

// Tries every way to read a line. Each method takes the places where its rule could start, and
// returns those where it could end. `reached` is the longest start of the line that could go on.
type Reader { line: Text, reached: Int = 0 }

fn Reader.text(edit self, starts: [Int], text: Str) -> List<Int> {
  var ends = List<Int>()
  for start in starts {
    var size = 0
    while size < text.size and @line.get(start + size) == text[size] { size += 1 }
    @reached = max(@reached, start + size)
    if size == text.size { ends.push(start + size) }
  }

  ends
}

fn Reader.one_or_more(edit self, starts: [Int], choices: [Str]) -> List<Int> {
  if starts.is_empty() { return [] }
  ends = choices.flat_map(choice => @text(starts, choice))
  ends + @one_or_more(ends, choices)
}

fn Reader.blanks(edit self, starts: [Int]) -> List<Int> {
  Set.of(starts + @one_or_more(starts, [" ", "\t"])).keys()
}

fn Reader.token(edit self, starts: [Int], text: Str) -> List<Int> { @text(@blanks(starts), text) }

fn Reader.number(edit self, starts: [Int]) -> List<Int> {
  @one_or_more(starts, ["0", "1", "2", "3", "4", "5", "6", "7", "8", "9"])
}

fn Reader.profile(edit self, starts: [Int]) -> List<Int> {
  var ends = @number(@blanks(starts))
  for letter in ["r", "c"] { ends.append(@number(@text(ends, letter))) }
  ends
}

fn Reader.settings(edit self, starts: [Int]) -> List<Int> {
  if starts.is_empty() { return [] }
  var ends = List<Int>()
  for name in [
    "frame", "left", "right", "head", "sill", "mullion", "transom", "sash", "bottomrail", "bar",
  ] {
    ends.append(@profile(@token(@token(starts, name), "=")))
  }

  for name in ["rebate", "clearance", "gap", "step"] {
    ends.append(@number(@blanks(@token(@token(starts, name), "="))))
  }

  starts + @settings(ends)
}

fn Reader.opening(edit self, starts: [Int]) -> List<Int> {
  here = @blanks(starts)
  numbers = @number(here)
  sizes = numbers + @text(here + numbers, "*")
  sizes + @division(sizes) + @sash(sizes)
}

fn Reader.sash(edit self, starts: [Int]) -> List<Int> {
  opened = @token(starts, "\{")
  @token(opened + @division(opened), "}")
}

fn Reader.division(edit self, starts: [Int]) -> List<Int> {
  opened = @token(starts, "[")
  if opened.is_empty() { return [] }
  first = @opening(opened)
  var ends = List<Int>()
  for mark in ["|", "--"] {
    var openings = copy first
    while not openings.is_empty() {
      bars = @token(openings, mark)
      openings = @opening(bars + @token(@profile(@token(bars, "(")), ")"))
      ends.append(@token(openings, "]"))
    }
  }

  ends
}

fn Reader.is_window(edit self) -> Bool {
  head = @settings(@number(@blanks(@token(@number(@blanks([0])), "x"))))
  @blanks(head + @division(head) + @sash(head)).has(@line.size)
}

// What's said of a line that follows the grammar, and still can't be made.
const other_refusals: List<Text> = [
  "can't be 0",
  "can't be more than",
  "is set twice",
  "add the setting",
  "nothing holds the glass",
  "mm wide",
  "inside another sash",
]

fn expect_the_grammar(line: Str) {
  var reader = Reader { line }
  is_grammatical = reader.is_window()
  _ = parse(line) catch problem {
    expect problem.span.start <= reader.reached
    if other_refusals.any(words => problem.message.contains(words)) { return }

    expect (line, is_grammatical) == (line, false)
    expect (line, reader.reached <= problem.span.end) == (line, true)
    return
  }

  expect (line, is_grammatical) == (line, true)
}

const samples: List<Text> = [
  "90x60 frame=9 rebate=2 clearance=1",
  "90 x 60 left=9r3c1 frame = 8r2 right=7c0 clearance = 1",
  "90x60 frame=9r2c1 mullion=9r2c1 [5 | 2* [*--( 7r2c1 )3] |(8) *] ",
  `9x9 frame=9r2c1 sash=8r2c1 gap = 1 bar=7r2c1 [5{} |(9r2c1) * { [*--3 [*|*]] } ]`,
  `9x9 frame=9r2c1 sash=8r2c1bottomrail=9gap=0 {[* |(7r2c1) *]} `,
  "90x60 frame=9step = 10rebate=2 clearance=1",
]

test "the parser accepts what the grammar does, and else points to where they part" {
  line = each(samples)
  expect parse(line) succeeds
  for at in 0..=line.size {
    (before, after) = (line[..at], line[at..])
    expect_the_grammar(before)
    for slip in [
      "",
      " ",
      "\t",
      "\n",
      "0",
      "7",
      ".",
      "x",
      "r",
      "c",
      "e",
      "=",
      "[",
      "]",
      "(",
      ")",
      "|",
      "-",
      "--",
      "*",
      "é",
      "\{",
      "}",
      "\{}",
    ] {
      expect_the_grammar("{before}{slip}{after}")
      if at < line.size { expect_the_grammar("{before}{slip}{after[1..]}") }
    }
  }
}
