// A long backlog, sorted by age and by position, so that no step has to look at all of it.

must only panic explicitly

import sorted { SortedMap }
import ./backlog { Held, Request, Ticket }
import ./merging { Policy }
import ./spans { Position, Span }

pub type Index {
  by_age: SortedMap<Ticket, Held> = SortedMap.new(),
  by_start: SortedMap<(Int, Int), Request> = SortedMap.new(),

  // No waiting request is longer than this, which limits how far back a search has to look.
  longest: Position = 0,
}

pub fn Index.new() -> Index { Index {} }

pub fn Index.size(self) -> Int { @by_age.size }

pub fn Index.oldest(self) -> Held? { (try @by_age.first()).value }

pub fn Index.oldest_first(self) -> List<Held> { @by_age.values() }

pub fn Index.add(edit self, held: Held) {
  request = held.request
  @longest = if @size() == 0 { request.span.size() } else { max(@longest, request.span.size()) }
  _ = @by_age.put(request.ticket, held)
  _ = @by_start.put((request.span.start, request.ticket), request)
}

pub fn Index.remove(edit self, ticket: Ticket) -> Bool {
  held = @by_age.remove(ticket) else return false
  _ = @by_start.remove((held.request.span.start, ticket))
  true
}

pub fn Index.batch_around(self, seed: Span, policy: Policy) -> Span {
  var batch = seed
  for entry in @by_start.iter().less_than((seed.start, 0)).descending() {
    span = entry.value.span

    // A short request that's too far away doesn't end the search, as a long one may start below it.
    is_in_reach = policy.is_worth_reading(batch.start - span.start - @longest)
    if not is_in_reach or batch.end - span.start > policy.max_batch_bytes { break }
    if policy.merged(batch, span) is some(grown) { batch = grown }
  }

  for entry in @by_start.iter().at_least((seed.start, 0)) {
    span = entry.value.span
    is_in_reach = policy.is_worth_reading(span.start - batch.end)
    if not is_in_reach or span.start - batch.start >= policy.max_batch_bytes { break }
    if policy.merged(batch, span) is some(grown) { batch = grown }
  }

  batch
}

pub fn Index.take_inside(edit self, batch: Span) -> List<Request> {
  inside = @by_start.iter()
    .at_least((batch.start, 0))
    .less_than((batch.end, 0))
    .filter_map((_, request) => if batch.covers(request.span) { request } else { none })

  for request in inside { _ = @remove(request.ticket) }
  inside
}
