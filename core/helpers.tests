import ./planning { Policy }
import ./spans { Position, Span }

pub fn span(start: Position, end: Position) -> Span { Span { start, end } }

// A trip costs as much as 10 bytes do, so gaps of up to 9 are read through.
pub fn policy(max_batch_bytes: Size = 1000) -> Policy {
  Policy { trip_cost: 10ms, bytes_per_second: 1000, max_batch_bytes }
}

// The plain version of the rule on who may ride on a trip.
pub fn may_ride(wanted: Span, trip: Span, max_batch_bytes: Size) -> Bool {
  is_inside = trip.start <= wanted.start and wanted.end <= trip.end
  is_dwarfed = trip.size() > max_batch_bytes and trip.size() - wanted.size() > wanted.size()
  is_inside and not is_dwarfed
}

fn has_byte(spans: [Span], at: Int) -> Bool { spans.any(each => each.start <= at < each.end) }

// The plain version of the rule on gaps, for `policy`. Goes through a trip byte by byte, and says
// whether both of its ends are wanted, and every gap inside it is cheaper than a trip and has no
// suspect byte.
pub fn wastes_nothing(trip: Span, wanted: [Span], suspect: [Span] = []) -> Bool {
  var gap = 0
  for at in trip.start..trip.end {
    gap = if has_byte(wanted, at) { 0 } else { gap + 1 }
    if gap >= 10 or (gap > 0 and (at == trip.start or at == trip.end - 1)) { return false }
    if gap > 0 and has_byte(suspect, at) { return false }
  }

  true
}

// The plain version of the rule on reading ahead. Adds a byte at a time, for as long as it may.
pub fn read_past(batch: Span, limits: Policy, suspect: [Span] = []) -> Span {
  var trip = batch
  for extra in 1..=limits.read_ahead_bytes {
    is_full = trip.size() >= limits.max_batch_bytes or trip.size() >= limits.cache_bytes
    if is_full or 1s * extra >= limits.trip_cost * limits.bytes_per_second { break }
    if has_byte(suspect, trip.end) { break }
    trip = span(trip.start, trip.end + 1)
  }

  trip
}
