// The rules that a whole trip keeps to, on its gaps, its size and suspect bytes. They're only for
// proofs, and say nothing of how a trip is planned.

import ./backlog { Request }
import ./planning { Policy }
import ./spans { Span }

// Whether a trip is worth making for some requests. Only those that lie inside it count.
pub spec fn justifies(policy: Policy, trip: Span, requests: [Request]) -> Bool {
  // It starts and ends with bytes that somebody asked for.
  (any each in requests { trip.covers(each.span) and each.span.start == trip.start })
    and (any each in requests { trip.covers(each.span) and each.span.end == trip.end })
    // Any stretch that nobody asked for takes less time to read than another trip would.
    and (every gap: Span {
      if is_gap(gap, trip, requests) {
        (gap.end - gap.start) * 1_000_000 < policy.trip_cost.micros() * policy.bytes_per_second
      }
    })
    // Only a single request's range may pass the limit on size.
    and (trip.end - trip.start <= policy.max_batch_bytes
      or any each in requests { each.span == trip })
}

// Whether `gap` is a part of the trip that none of the requests inside the trip touch.
spec fn is_gap(gap: Span, trip: Span, requests: [Request]) -> Bool {
  trip.covers(gap) and every each in requests {
    if trip.covers(each.span) { each.span.end <= gap.start or gap.end <= each.span.start }
  }
}

// Whether each suspect byte of a trip is wanted by one of the requests inside it.
pub spec fn avoids(suspect: [Span], trip: Span, requests: [Request]) -> Bool {
  every byte: Int {
    if trip.has(byte) and any range in suspect { range.has(byte) } {
      any each in requests { trip.covers(each.span) and each.span.has(byte) }
    }
  }
}

// A trip stays justified as it grows by a merge with one of the requests.
pub proof fn holds_after_merge(
  policy: Policy,
  batch: Span,
  span: Span,
  suspect: [Span],
  requests: [Request],
) {
  require justifies(policy, batch, requests), any each in requests { each.span == span }
  claim if policy.merged(batch, span, suspect) is some(grown) { justifies(policy, grown, requests) }
}

// A trip stays justified as long as it keeps the requests that it may carry.
pub proof fn holds_for_riders(policy: Policy, trip: Span, before: [Request], after: [Request]) {
  require justifies(policy, trip, before)
  require every each in before {
    if policy.may_carry(trip, each.span) { after.has(each) }
  }

  claim justifies(policy, trip, after)
}

// Its suspect bytes stay wanted too.
pub proof fn avoids_for_riders(
  policy: Policy,
  suspect: [Span],
  trip: Span,
  before: [Request],
  after: [Request],
) {
  require justifies(policy, trip, before), avoids(suspect, trip, before)
  require every each in before {
    if policy.may_carry(trip, each.span) { after.has(each) }
  }

  claim avoids(suspect, trip, after)
}
