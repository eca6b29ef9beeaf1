// A long backlog, sorted by age and by position, so that no step has to look at all of it.

must only panic explicitly

import sorted { SortedMap }
import ./backlog { Held, Request, Ticket }
import ./trip_rules
import ./planning { Policy }
import ./spans { Position, Span }

pub type Index {
  by_age: SortedMap<Ticket, Held> = SortedMap.new(),
  by_start: SortedMap<(Int, Int), Request> = SortedMap.new(),

  // No waiting request that could be merged is longer than this, which limits how far back a search
  // has to look. One that's over `max_batch_bytes` never is, so it doesn't slow the others.
  longest: Position = 0,
}
  claim @by_age.is_valid() and @by_start.is_valid()

  // The two maps have the same requests.
  claim every entry in @by_age.entries() {
    request = entry.value.request
    entry.key == request.ticket and @by_start.get((request.span.start, request.ticket)) == request
  }

  claim every entry in @by_start.entries() {
    request = entry.value
    entry.key == (request.span.start, request.ticket) and @span_of(request.ticket) == request.span
  }

// Returns the range of the request with this ticket, if it's here.
pub spec fn Index.span_of(self, ticket: Ticket) -> Span? { @by_age.get(ticket)?.request.span }

pub spec fn Index.requests(self) -> [Request] {
  claim every request: Request {
    result.has(request) == (@span_of(request.ticket) == request.span)
  }

  @by_start.entries().map(entry => entry.value)
}

pub fn Index.new() -> Index {
  claim every ticket: Ticket { result.span_of(ticket) is none }

  Index {}
}

pub fn Index.size(self) -> Int { @by_age.size }

pub fn Index.oldest(self) -> Held? {
  claim (result is none) == (@size() == 0)
  claim if result is some(held) { @span_of(held.request.ticket) == held.request.span }
  claim every ticket: Ticket {
    if @span_of(ticket) is not none { result is some(held) and held.request.ticket <= ticket }
  }

  (try @by_age.first()).value
}

pub fn Index.oldest_first(self) -> List<Held> {
  claim backlog.is_oldest_first(result)
  claim every held in result { @span_of(held.request.ticket) == held.request.span }
  claim every ticket: Ticket {
    if @span_of(ticket) is not none {
      any held in result { held.request.ticket == ticket }
    }
  }

  @by_age.values()
}

internal fn Index.add(edit self, held: Held, policy: Policy) {
  proved require @span_of(held.request.ticket) is none
  claim @size() > 0
  claim every ticket: Ticket {
    @span_of(ticket)
      == if ticket == held.request.ticket { held.request.span } else { (old self).span_of(ticket) }
  }

  request = held.request
  if @size() == 0 { @longest = 0 }
  if request.span.size() <= policy.max_batch_bytes { @longest = max(@longest, request.span.size()) }
  _ = @by_age.put(request.ticket, held)
  _ = @by_start.put((request.span.start, request.ticket), request)
}

pub fn Index.remove(edit self, ticket: Ticket) -> Bool {
  claim result == ((old self).span_of(ticket) is not none)
  claim @span_of(ticket) is none
  claim every other: Ticket {
    other == ticket or @span_of(other) == (old self).span_of(other)
  }

  held = @by_age.remove(ticket) else return false
  _ = @by_start.remove((held.request.span.start, ticket))
  true
}

internal fn Index.batch_around(self, seed: Span, policy: Policy, suspect: [Span]) -> Span {
  proved require any request in @requests() { request.span == seed }
  claim policy.may_carry(result, seed) and trip_rules.justifies(policy, result, @requests())
  claim trip_rules.avoids(suspect, result, @requests())

  var batch = seed
  for entry in @by_start.iter().less_than((seed.start, 0)).descending() {
    invariant policy.may_carry(batch, seed) and trip_rules.justifies(policy, batch, @requests())
    invariant trip_rules.avoids(suspect, batch, @requests())
    invariant every each in _rest.entries() { @requests().has(each.value) }

    span = entry.value.span
    proof trip_rules.holds_after_merge(policy, batch, span, suspect, @requests())

    // A short request that's too far away doesn't end the search, as a long one may start below it.
    is_in_reach = policy.may_cross(min(span.start + @longest, batch.start), batch.start, suspect)
    if not is_in_reach or batch.end - span.start > policy.max_batch_bytes { break }
    if policy.merged(batch, span, suspect) is some(grown) { batch = grown }
  }

  for entry in @by_start.iter().at_least((seed.start, 0)) {
    span = entry.value.span
    proof trip_rules.holds_after_merge(policy, batch, span, suspect, @requests())
    is_in_reach = policy.may_cross(batch.end, span.start, suspect)
    if not is_in_reach or span.start - batch.start >= policy.max_batch_bytes { break }
    if policy.merged(batch, span, suspect) is some(grown) { batch = grown }
  }

  batch
}

pub fn Index.take_riders(edit self, batch: Span, policy: Policy) -> List<Request> {
  claim every request: Request {
    result.has(request)
      == ((old self).span_of(request.ticket) == request.span
        and policy.may_carry(batch, request.span))
  }

  claim every ticket: Ticket {
    @span_of(ticket)
      == if (old self).span_of(ticket) is some(span) and not policy.may_carry(batch, span) {
        span
      } else {
        none
      }
  }

  riders = @find_riders(batch, policy)
  for at, request in riders {
    invariant every ticket: Ticket {
      @span_of(ticket)
        == if riders[..at].any(each => each.ticket == ticket) {
          none
        } else {
          (old self).span_of(ticket)
        }
    }

    _ = @remove(request.ticket)
  }

  riders
}

fn Index.find_riders(self, batch: Span, policy: Policy) -> List<Request> {
  claim every request in result {
    @span_of(request.ticket) == request.span and policy.may_carry(batch, request.span)
  }

  claim every request in @requests() {
    if policy.may_carry(batch, request.span) { result.has(request) }
  }

  near = @by_start.iter().at_least((batch.start, 0)).less_than((batch.end, 0))

  var riders = List<Request>()
  for entry in near {
    invariant every each in _rest.entries() { @requests().has(each.value) }
    invariant every each in near.entries() {
      if policy.may_carry(batch, each.value.span) {
        riders.has(each.value) or _rest.entries().has(each)
      }
    }

    if policy.may_carry(batch, entry.value.span) { riders.push(entry.value) }
  }

  riders
}
