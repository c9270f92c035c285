// A mistake in the notation, and where it is.
import printf

// A range of bytes in the line.
pub data Span { start: Size, end: Size }

// Whether the span lies in `line`, with only ASCII before it, so that its start is also its column.
pub spec fn Span.is_in(self, line: [u8]) -> Bool {
  @start <= @end <= line.size and every i in 0..@start { line[i] < 128 }
}

pub data Problem { span: Span, message: Text }

// With an indent and an ellipsis at each end, this fits a terminal of 80 columns. A line that
// wrapped would no longer be above its carets.
const excerpt_size = 70

// Returns the column and the message, and below them the part of `line` around the spot, with
// carets under it. The notation is ASCII, so up to the first mistake a byte is a column.
pub fn Problem.describe(self, line: Str) -> Text {
  proved require @span.is_in(line)
  claim never panics
  claim result.starts_with("column {@span.start + 1}: {@message}\n")

  before = line[..@span.start]
  after = line[@span.start..].cut('\n').0.trim_end()
  shown_before = before.last_bytes(max(excerpt_size / 2, excerpt_size - after.size))
  shown_after = after.first_bytes(excerpt_size - shown_before.size)

  lead = (if shown_before.size < before.size { "  ..." } else { "  " }) + shown_before
  trail = if shown_after.size < after.size { "..." } else { "" }
  excerpt = printf.replace_control_chars("{lead}{shown_after}{trail}".replace("\t", " "))

  // The end of the line has no characters, and still gets a caret.
  carets = max(shown_after.first_bytes(@span.end - @span.start).char_count(), 1)
  "column {@span.start + 1}: {@message}\n{excerpt}\n{" ".repeat(lead.size)}{"^".repeat(carets)}"
}
