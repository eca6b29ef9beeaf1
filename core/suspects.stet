// The ranges of late trips that ended without their bytes. Each may have a slow bad byte in it, so
// it stays suspect for a minute. `Schedule.suspect_ranges` adds the trips that are late now.

must only panic explicitly

import ./spans { Span }

const time_remembered = 1m
const max_remembered = 16

data Remembered { span: Span, until: MonotonicTime }

// The oldest is first.
pub type Suspects { remembered: List<Remembered> = [] }

pub fn Suspects.new() -> Suspects { Suspects {} }

// Returns the ranges that are still suspect, which may overlap.
pub fn Suspects.at(self, now: MonotonicTime) -> List<Span> {
  claim every trip in @remembered {
    if now < trip.until { result.has(trip.span) }
  }

  @remembered.filter(trip => now < trip.until).map(trip => trip.span)
}

pub fn Suspects.remember(edit self, span: Span, now: MonotonicTime) {
  if @remembered.size >= max_remembered { _ = @remembered.remove(0) }
  @remembered.push(Remembered { span, until: now + time_remembered })
}
