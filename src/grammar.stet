// What a line says, by README.md's grammar. Only claims use this, and it shares no code with the
// parser. Each `at` is a position in the line.
import ./tokens { Number }

pub spec fn blanks_end(line: [u8], at: Int) -> Int { run_end(line, at, ascii_set(" \t")) }

pub spec fn digits_end(line: [u8], at: Int) -> Int { run_end(line, at, ascii_set("0123456789")) }

pub spec fn word_end(line: [u8], at: Int) -> Int {
  run_end(line, at, ascii_set("abcdefghijklmnopqrstuvwxyzABCDEFGHIJKLMNOPQRSTUVWXYZ"))
}

spec fn run_end(line: [u8], at: Int, set: AsciiSet) -> Int {
  if 0 <= at <= line.size { line.skip(at, set) } else { at }
}

// Whether `number` is the whole run of digits that starts at `at`.
pub spec fn is_number_at(line: [u8], at: Int, number: Number) -> Bool {
  end = digits_end(line, at)
  0 <= at < end <= line.size
    and number.span.start == at
    and number.span.end == end
    and number.value == value_of_digits(line[at..end], 10)
}

// Whether `letter` is at `at`, and doesn't start a longer word.
pub spec fn has_suffix(line: [u8], at: Int, letter: [u8]) -> Bool {
  appears_at(line, letter, at) and word_end(line, at + letter.size) == at + letter.size
}
