// Runs of characters in a text.

// The characters from `start` up to, but not including, `end`. The text's first is number 0.
pub data Span { start: Size, end: Size } where start < end

pub fn Span.overlaps(self, other: Span) -> Bool { @start < other.end and other.start < @end }

// A span contains itself.
pub fn Span.contains(self, inner: Span) -> Bool { @start <= inner.start and inner.end <= @end }
