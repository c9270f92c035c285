// Reads the notation's words, numbers and marks, and says what it found when one is missing.
import scan
import ./problem { Problem, Span }
import ./sizing { Length, max_number }
import ./spec/grammar {
  blanks_end, digits_end, has_suffix, has_whole_number, is_number_at, word_end,
}

// A line break isn't a blank, so two windows on two lines can't be read as one.
const blanks = ascii_set(" \t")
const digits = ascii_set("0123456789")
const letters = ascii_set_where(c => c is 'a'..='z' | 'A'..='Z')

pub type Whole = Int where 0 <= it <= max_number

pub data Number { value: Whole, span: Span }

// `what` names the number in the message, as in "a rebate".
pub fn Number.positive(self, what: Str) -> Length {
  claim if @value == 0 {
    fails problem and problem.span == @span
  } else {
    succeeds and result == @value
  }

  Length.of(@value) else fail Problem { span: @span, message: "{what} can't be 0" }
}

// Only `skip_blanks` and `eat_token` pass over blanks. The rest read what comes right next.
pub type Tokens { scanner: scan.Scanner }
  claim @scanner.rest == @line()[@at()..]
  claim every i in 0..@at() { @line()[i] < 128 }
  claim every method { @line() == old @line() }

pub spec fn Tokens.line(self) -> [u8] { @scanner.text }

// How much of the line has been read.
pub spec fn Tokens.at(self) -> Int { @scanner.text.size - @scanner.rest.size }

pub fn Tokens.new(line: Str) -> Tokens {
  claim result.line() == line and result.at() == 0

  Tokens { scanner: scan.new(line) }
}

// Returns where the next token starts.
pub fn Tokens.skip_blanks(edit self) -> Size {
  claim result == @at() and result == blanks_end(@line(), old @at())

  @scanner.skip_while(blanks)
  @scanner.offset()
}

pub fn Tokens.span_since(self, start: Size) -> Span { Span { start, end: @scanner.offset() } }

// Returns the span of the one-character mark that was just read.
pub fn Tokens.last_mark(self) -> Span { @span_since(@scanner.offset() - 1) }

pub fn Tokens.is_at_end(self) -> Bool { @scanner.is_at_end() }

pub fn Tokens.is_at_digit(self) -> Bool { @scanner.peek_byte() is some(next) and next.is_digit() }

pub fn Tokens.eat(edit self, mark: Str) -> Bool {
  proved require mark.is_ascii()
  claim result == appears_at(@line(), mark, old @at())
  claim @at() == old @at() + if result { mark.size } else { 0 }

  @scanner.eat(mark)
}

pub fn Tokens.eat_token(edit self, mark: Str) -> Bool {
  proved require mark.is_ascii()
  spec start = old blanks_end(@line(), @at())
  claim result == appears_at(@line(), mark, start)
  claim @at() == start + if result { mark.size } else { 0 }

  _ = @skip_blanks()
  @eat(mark)
}

// Reads the "r" or the "c" of a profile, unless it's only the start of a word such as "rebate".
pub fn Tokens.eat_suffix(edit self, letter: Str) -> Bool {
  proved require letter.is_ascii()
  claim result == has_suffix(@line(), old @at(), letter)
  claim @at() == old @at() + if result { letter.size } else { 0 }

  starts_word = @scanner.rest.get(letter.size) is some(next) and letters.has(next)
  not starts_word and @eat(letter)
}

// Returns an empty text if no letter comes next.
pub fn Tokens.word(edit self) -> Text {
  claim @at() == word_end(@line(), old @at()) and result == @line()[old @at()..@at()]

  @scanner.eat_while(letters)
}

pub fn Tokens.number(edit self, what: Str) -> Number {
  claim if succeeds {
    is_number_at(@line(), old @at(), result) and @at() == result.span.end
  }

  claim if fails problem {
    problem.span.is_in(@line()) and problem.span.start == old @at()
  }

  claim succeeds == has_whole_number(@line(), old @at())

  if not @is_at_digit() { fail @unexpected(what) }

  start = @scanner.offset()
  value = @scanner.eat_while(digits).parse_digits(10)
  if @eat(".") {
    @scanner.skip_while(digits)
    fail Problem { span: @span_since(start), message: "{what} must be a whole number" }
  }

  span = @span_since(start)
  if value is some(parsed) and Whole.of(parsed) is some(whole) {
    return Number { value: whole, span }
  }

  fail Problem { span, message: "{what} can't be more than {max_number}" }
}

// Returns the problem that something other than `expected` comes next.
pub fn Tokens.unexpected(self, expected: Str) -> Problem {
  claim result.span.is_in(@line()) and result.span.start == @at()
  claim result.span.start < result.span.end or @at() == @line().size

  var ahead = copy @scanner
  start = ahead.offset()
  found = describe_next(edit ahead)
  Problem {
    span: Span { start, end: ahead.offset() },
    message: "expected {expected}, but found {found}",
  }
}

fn describe_next(edit scanner: scan.Scanner) -> Text {
  start = scanner.offset()
  first = scanner.next() else return "the end of the line"
  match first {
    '\n' | '\r' => return "a line break"
    ' ' | '\t' => return "a space"
    '0'..='9' => scanner.skip_while(digits)
    'a'..='z' | 'A'..='Z' => scanner.skip_while(letters)
    '!'..='~' => {}
    // It may be invisible, or look just like the mark that was expected.
    else => return "the character U+{Int(first).hex(4).upper_ascii()}"
  }

  "\"{scanner.text_since(start)}\""
}
