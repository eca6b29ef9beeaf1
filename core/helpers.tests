import ./merging { Policy }
import ./spans { Position, Span }

pub fn span(start: Position, end: Position) -> Span { Span { start, end } }

// A trip costs as much as 10 bytes do, so gaps of up to 9 are read through.
pub fn policy(max_batch_bytes: Size = 1000) -> Policy {
  Policy { trip_cost: 10ms, bytes_per_second: 1000, max_batch_bytes }
}
