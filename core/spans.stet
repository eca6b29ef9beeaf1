// Ranges of bytes on the device.

must not panic

// The most for an offset plus a size, each of which is a Size.
pub const max_position = 1 << 57

pub type Position = Int where 0 <= it <= max_position

// The bytes from start up to, but not including, end.
pub data Span { start: Position, end: Position } where start < end

pub fn Span.size(self) -> Int { @end - @start }

pub fn Span.covers(self, other: Span) -> Bool {
  // Many other claims rest on this, so it has one in terms of bytes.
  claim result == (@has(other.start) and @has(other.end - 1))

  @start <= other.start and other.end <= @end
}

pub spec fn Span.has(self, byte: Int) -> Bool { @start <= byte < @end }

// Returns the smallest span that covers both.
pub fn Span.hull(self, other: Span) -> Span {
  claim result.covers(self) and result.covers(other)
  claim result.start == @start or result.start == other.start
  claim result.end == @end or result.end == other.end

  Span { start: min(@start, other.start), end: max(@end, other.end) }
}

// Returns the bytes that are in both, if there are any.
pub fn Span.overlap(self, other: Span) -> Span? {
  (start, end) = (max(@start, other.start), min(@end, other.end))
  if start < end { Span { start, end } } else { none }
}

// Returns the bytes that come before `other`, if there are any.
pub fn Span.below(self, other: Span) -> Span? {
  if @start < other.start { Span { start: @start, end: min(@end, other.start) } } else { none }
}

// Returns the bytes that come after `other`, if there are any.
pub fn Span.above(self, other: Span) -> Span? {
  if other.end < @end { Span { start: max(@start, other.end), end: @end } } else { none }
}
