// Where the device's bad bytes seem to be.
//
// A bad sector in a busy region fails one batch after another. Trips that fail for one bad byte all
// contain it, so their overlap closes in on it, and a later batch can be split there at once. This
// only chooses where to split, so a wrong guess costs a few trips and never changes an answer.

must only panic explicitly

import ./spans { Span }

const max_hints = 16

// They don't overlap, and the one that failed a trip most recently is last.
pub type Hints { spans: List<Span> = [] }

pub fn Hints.new() -> Hints { Hints {} }

// Records a failed trip. Returns the part that its bad byte is likely in, if earlier failures have
// ruled out at least half of the trip.
pub fn Hints.narrow(edit self, trip: Span) -> Span? {
  at = @spans.find_last_where(span => span.overlap(trip) is not none) else {
    if @spans.size >= max_hints { _ = @spans.remove(0) }
    @spans.push(trip)
    return none
  }

  hint = @spans.remove(at).overlap(trip) else panic("it was found by its overlap")
  @spans.push(hint)
  if hint.size() <= trip.size() / 2 { hint } else { none }
}
