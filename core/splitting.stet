// Works out whom a failed trip concerns, and splits the other riders into two halves.

must only panic explicitly

import ./backlog { Request }
import ./spans { Span }

pub data Split { at_fault: List<Request>, lower: List<Request>, upper: List<Request> }

type Side = at_fault | lower | upper

// A start and an end. The ranges that sort before it belong in the lower half.
type Pivot = (Int, Int)

// Divides the riders of a failed trip. A device doesn't say which byte was bad, so only a request
// for the trip's exact range is at fault. The others are tried again, in two halves.
// They're parted at `hint`, if there is one and it has enough riders on both sides.
pub fn split(trip: Span, riders: [Request], hint: Span?) -> Split {
  claim result.at_fault == riders.filter(rider => rider.span == trip)

  // Each rider goes to just one place, so nobody is in both halves, or blamed and also retried.
  claim is_permutation(result.at_fault + result.lower + result.upper, riders)
  claim every rider in result.lower { not result.upper.has(rider) and rider.span != trip }
  claim every rider in result.upper { rider.span != trip }

  // The harm to rule out: a rider who's forgotten, or a half that repeats the trip forever.
  claim every rider in riders {
    result.at_fault.has(rider) or result.lower.has(rider) or result.upper.has(rider)
  }

  claim every rider in result.lower { riders.has(rider) }
  claim every rider in result.upper { riders.has(rider) }
  claim every a in result.lower {
    every b in result.lower { a.span.hull(b.span) != trip }
  }

  claim every a in result.upper {
    every b in result.upper { a.span.hull(b.span) != trip }
  }

  retried = riders.filter(rider => rider.span != trip)
  pivot = choose_pivot(retried, hint) else (0, 0)
  parts_ends = reach_both_ends(trip, retried)
  Split {
    at_fault: riders.filter(rider => side(trip, pivot, parts_ends, rider.span) is :at_fault),
    lower: riders.filter(rider => side(trip, pivot, parts_ends, rider.span) is :lower),
    upper: riders.filter(rider => side(trip, pivot, parts_ends, rider.span) is :upper),
  }
}

fn reach_both_ends(trip: Span, riders: [Request]) -> Bool {
  riders.any(rider => rider.span.start == trip.start)
    and riders.any(rider => rider.span.end == trip.end)
}

// A rider that covers the hint is left at the top of the lower half. When that fails too, the
// hint's start parts it from the rest.
fn choose_pivot(riders: [Request], hint: Span?) -> Pivot? {
  span = hint else return middle_range(riders)
  center = span.start + span.size() / 2
  fewer = smaller_side(riders, center)
  if fewer == 0 and smaller_side(riders, span.start) > 0 { return (span.start, 0) }

  // If nearly all went one way, they'd come back together and ride over the bad byte again.
  if fewer >= max(riders.size / 4, 1) { (center, 0) } else { middle_range(riders) }
}

// Counts the riders on whichever side of `at` has fewer.
fn smaller_side(riders: [Request], at: Int) -> Int {
  below = riders.count(rider => rider.span.start < at)
  min(below, riders.size - below)
}

// Repeats are counted once, so that a popular range doesn't make the halves lopsided.
fn middle_range(riders: [Request]) -> Pivot? {
  var ranges = riders.map(rider => (Int(rider.span.start), Int(rider.span.end)))
  ranges.sort()
  ranges.dedup()
  ranges.get(ranges.size / 2)
}

// If both ends of the trip are still wanted, they go to different halves, so each half is shorter
// than it. If only one is, the riders there mustn't be kept together, as they may be all there are.
fn side(trip: Span, pivot: Pivot, parts_ends: Bool, rider: Span) -> Side {
  if rider == trip { return :at_fault }
  if parts_ends and rider.start == trip.start { return :lower }
  if parts_ends and rider.end == trip.end { return :upper }
  if (Int(rider.start), Int(rider.end)) < pivot { :lower } else { :upper }
}
