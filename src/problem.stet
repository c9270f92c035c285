// A mistake in the notation, and where it is.

// A range of bytes in the line.
pub data Span { start: Size, end: Size }

pub data Problem { span: Span, message: Text }
