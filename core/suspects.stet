// The ranges that may have a slow bad byte in them, which trips stay out of where they can.
//
// A trip's range is suspect while it's late, and for a minute after that if it never brings its
// bytes. A trip that's called off counts until its fetch returns, as that may ignore the cancel.

must only panic explicitly

import ./schedule { TripId }
import ./spans { Span }

const time_remembered = 1m
const max_remembered = 16

data UnderWay { id: TripId, span: Span, late_after: MonotonicTime }
data Remembered { span: Span, until: MonotonicTime }

// Each list has its oldest first.
pub type Suspects { under_way: List<UnderWay> = [], remembered: List<Remembered> = [] }

pub fn Suspects.new() -> Suspects { Suspects {} }

// Returns the ranges that are suspect, which may overlap.
pub fn Suspects.at(self, now: MonotonicTime) -> List<Span> {
  claim every trip in @under_way {
    if now > trip.late_after { result.has(trip.span) }
  }

  claim every trip in @remembered {
    if now < trip.until { result.has(trip.span) }
  }

  @under_way.filter(trip => now > trip.late_after).map(trip => trip.span)
    + @remembered.filter(trip => now < trip.until).map(trip => trip.span)
}

pub fn Suspects.start(edit self, id: TripId, span: Span, late_after: MonotonicTime) {
  @under_way.push(UnderWay { id, span, late_after })
}

pub fn Suspects.end_with_bytes(edit self, id: TripId) { _ = @remove(id) }

pub fn Suspects.end_without_bytes(edit self, id: TripId, now: MonotonicTime) {
  trip = @remove(id) else return
  if now <= trip.late_after { return }
  if @remembered.size >= max_remembered { _ = @remembered.remove(0) }
  @remembered.push(Remembered { span: trip.span, until: now + time_remembered })
}

fn Suspects.remove(edit self, id: TripId) -> UnderWay? {
  @under_way.remove(try @under_way.find_where(trip => trip.id == id))
}
