// The requests that are waiting for a trip, by age and by position.
//
// Nothing is merged until a fetcher is ready to leave. So the busier the device is, the more each
// trip takes along, and a request that's withdrawn leaves no batch to repair.

must only panic explicitly

import sorted { SortedMap }
import ./merging { Policy }
import ./spans { Position, Span }

// Names a request. A later request has a higher ticket.
pub type Ticket = Size

pub data Request { ticket: Ticket, span: Span }

data Held { span: Span, due: MonotonicTime }

pub type Backlog {
  by_age: SortedMap<Ticket, Held> = SortedMap.new(),
  by_start: SortedMap<(Int, Int), Request> = SortedMap.new(),

  // No waiting request is longer than this, which limits how far back a search has to look.
  longest: Position = 0,
}

pub fn Backlog.new() -> Backlog { Backlog {} }

pub fn Backlog.is_empty(self) -> Bool { @by_age.is_empty() }

// Returns the request that has waited longest, and the time when it's due to leave.
pub fn Backlog.oldest(self) -> (Request, MonotonicTime)? {
  entry = try @by_age.first()
  (Request { ticket: entry.key, span: entry.value.span }, entry.value.due)
}

pub fn Backlog.add(edit self, request: Request, due: MonotonicTime) {
  @longest = if @is_empty() { request.span.size() } else { max(@longest, request.span.size()) }
  _ = @by_age.put(request.ticket, Held { span: request.span, due })
  _ = @by_start.put((request.span.start, request.ticket), request)
}

// Returns false if the request wasn't here.
pub fn Backlog.remove(edit self, ticket: Ticket) -> Bool {
  held = @by_age.remove(ticket) else return false
  _ = @by_start.remove((held.span.start, ticket))
  true
}

// Grows a span, first down and then up, until no waiting request is worth adding to it.
pub fn Backlog.batch_around(self, seed: Span, policy: Policy) -> Span {
  var batch = seed
  for entry in @by_start.iter().less_than((seed.start, 0)).descending() {
    span = entry.value.span

    // A short request that's too far away doesn't end the search, as a long one may start below it.
    is_in_reach = policy.is_worth_reading(batch.start - span.start - @longest)
    if not is_in_reach or batch.end - span.start > policy.max_batch_bytes { break }
    if policy.merged(batch, span) is some(grown) { batch = grown }
  }

  for entry in @by_start.iter().at_least((seed.start, 0)) {
    span = entry.value.span
    is_in_reach = policy.is_worth_reading(span.start - batch.end)
    if not is_in_reach or span.start - batch.start >= policy.max_batch_bytes { break }
    if policy.merged(batch, span) is some(grown) { batch = grown }
  }

  batch
}

// Removes and returns the requests that lie wholly inside a span.
pub fn Backlog.take_inside(edit self, batch: Span) -> List<Request> {
  inside = @by_start.iter()
    .at_least((batch.start, 0))
    .less_than((batch.end, 0))
    .filter_map((_, request) => if batch.covers(request.span) { request } else { none })

  for request in inside { _ = @remove(request.ticket) }
  inside
}
