// The costs and limits that trips are planned by. They decide which ranges merge, who may ride on a
// trip, how far it reads ahead, where suspect bytes cut it short, and when it's late.

must not panic

import ./spans { Position, Span, max_position }

pub data Policy {
  trip_cost: Duration,
  bytes_per_second: Int,
  max_batch_bytes: Size,
  cache_bytes: Size = 0,
  read_ahead_bytes: Size = 0,
} where trip_cost >= 0s, bytes_per_second > 0

// The most that can be read in less time than a trip takes, so a tie goes to the trip. It's in
// millionths of a byte, so that weighing a gap needs no division and rounds nothing.
fn Policy.cheap_millionths(self) -> i128 {
  max(i128(@trip_cost.micros()) * i128(@bytes_per_second) - 1, 0)
}

// Whether a trip may read through the gap between two positions, if there is one.
pub fn Policy.may_cross(self, from: Position, to: Position, suspect: [Span]) -> Bool {
  if to <= from { return true }
  is_cheap = i128(to - from) * 1_000_000 <= @cheap_millionths()
  is_cheap and not suspect.any(each => each.start < to and from < each.end)
}

// How long a trip should take, by the device's costs.
pub fn Policy.time_for(self, trip: Span) -> Duration {
  micros = Int.of(i128(trip.size()) * 1_000_000 / i128(@bytes_per_second)) else return forever
  @trip_cost + 1us * micros
}

// How long a trip may run before it's late.
pub fn Policy.time_until_late(self, trip: Span) -> Duration { max(20ms, @time_for(trip) * 10) }

// Whether a request may ride on a trip. One that's over the limit can take any length of time, so
// it's kept for the requests that would take at least half as long by themselves.
pub fn Policy.may_carry(self, trip: Span, request: Span) -> Bool {
  // Other claims rest on this, so it says who's turned away.
  spec whole = trip.end - trip.start
  spec unwanted = (request.start - trip.start) + (trip.end - request.end)

  claim (not result)
    == (not trip.covers(request) or (whole > @max_batch_bytes and 2 * unwanted > whole))

  trip.covers(request) and (trip.size() <= @max_batch_bytes or trip.size() <= 2 * request.size())
}

// Returns a batch that has grown to take in a request, or none if the two should travel apart.
pub fn Policy.merged(self, batch: Span, request: Span, suspect: [Span]) -> Span? {
  spec whole = max(batch.end, request.end) - min(batch.start, request.start)
  spec unwanted = whole - (batch.end - batch.start) - (request.end - request.start)
  spec pays = unwanted <= 0 or unwanted * 1_000_000 < @trip_cost.micros() * @bytes_per_second
  spec is_free = whole == batch.end - batch.start and whole <= 2 * (request.end - request.start)
  spec is_clear = unwanted <= 0 or every each in suspect {
    each.end <= min(batch.end, request.end) or max(batch.start, request.start) <= each.start
  }

  claim (result is not none) == (is_free or (pays and is_clear and whole <= @max_batch_bytes))
  claim if result is some(span) {
    span.start == min(batch.start, request.start) and span.end == max(batch.end, request.end)
  }

  // The harm to rule out: one merged trip never takes longer than the two that it replaces.
  claim if result is some(span) { @work(span) <= @work(batch) + @work(request) }

  if @may_carry(batch, request) { return batch }
  hull = batch.hull(request)
  (from, to) = (min(batch.end, request.end), max(batch.start, request.start))
  if hull.size() <= @max_batch_bytes and @may_cross(from, to, suspect) { hull } else { none }
}

// Returns a batch's range, followed by as many extra bytes as it may have.
pub fn Policy.with_read_ahead(self, batch: Span, suspect: [Span]) -> Span {
  claim @may_read_ahead(batch, result) and stops_short(batch, result, suspect)
  claim every trip: Span {
    if @may_read_ahead(batch, trip) and stops_short(batch, trip, suspect) { trip.end <= result.end }
  }

  // The harm to rule out: extra bytes that nobody comes to want double the wait for the batch.
  claim @work(result) < 2 * @work(batch)

  room = min(@max_batch_bytes, @cache_bytes) - batch.size()
  wanted = min(@read_ahead_bytes, room)
  if wanted <= 0 { return batch }
  extra = Int(min(i128(wanted), @cheap_millionths() / 1_000_000))
  var end = min(batch.end + extra, max_position)
  for each in suspect {
    if each.end > batch.end { end = min(end, max(each.start, batch.end)) }
  }

  Span { start: batch.start, end }
}

// Whether none of a trip's extra bytes are suspect.
spec fn stops_short(batch: Span, trip: Span, suspect: [Span]) -> Bool {
  trip.end <= batch.end or every each in suspect { each.end <= batch.end or trip.end <= each.start }
}

// Whether a trip is a batch, followed by no extra bytes or by some that keep to every limit.
pub spec fn Policy.may_read_ahead(self, batch: Span, trip: Span) -> Bool {
  extra = trip.end - batch.end
  whole = trip.end - trip.start
  trip == batch
    or (trip.start == batch.start
      and 0 < extra <= @read_ahead_bytes
      and extra * 1_000_000 < @trip_cost.micros() * @bytes_per_second
      and whole <= @max_batch_bytes
      and whole <= @cache_bytes)
}

// The microseconds that a trip takes, multiplied by the rate.
spec fn Policy.work(self, span: Span) -> Int {
  @trip_cost.micros() * @bytes_per_second + (span.end - span.start) * 1_000_000
}
