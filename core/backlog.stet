// The requests that are waiting for a trip.
//
// Nothing is merged until a fetcher is ready to leave. So the busier the device is, the more each
// trip takes along, and a request that's withdrawn leaves no batch to repair.

must only panic explicitly

import ./trip_rules
import ./index { Index }
import ./planning { Policy }
import ./spans { Span }

// Names a request. A later request has a higher ticket.
pub type Ticket = Size

pub data Request { ticket: Ticket, span: Span }

// Whether no ticket has two different ranges.
pub spec fn agree(requests: [Request]) -> Bool {
  every a in requests {
    every b in requests { a.ticket != b.ticket or a == b }
  }
}

// Adds each request's range to a map, under its ticket.
internal fn record(edit spans: Map<Ticket, Span>, requests: [Request]) {
  proved require agree(requests)
  claim every request in requests { spans.get(request.ticket) == request.span }
  claim every ticket: Ticket {
    requests.any(each => each.ticket == ticket) or spans.get(ticket) == (old spans).get(ticket)
  }

  for request in requests { spans[request.ticket] = request.span }
}

// A request, and the time when it's due to leave.
pub data Held { request: Request, due: MonotonicTime }

pub spec fn is_oldest_first(items: [Held]) -> Bool {
  every j in 0..items.size {
    every i in 0..j { items[i].request.ticket < items[j].request.ticket }
  }
}

// A short backlog is all in `queue`, oldest first. Many threads add to it with the lock held, and
// a push writes far less shared memory than keeping it sorted would. A long one is all in `index`.
pub type Backlog { queue: Deque<Held> = Deque(), index: Index = Index.new(), max_queued: Size }
  claim @queue.is_empty() or @index.size() == 0
  claim is_oldest_first(@queue.items())

// Returns the range of the request with this ticket, if it's here. The claims below describe a
// backlog by this alone, so they say the same however it's stored.
pub spec fn Backlog.span_of(self, ticket: Ticket) -> Span? {
  span_in(@queue.items(), ticket) else @index.span_of(ticket)
}

spec fn span_in(queue: [Held], ticket: Ticket) -> Span? {
  queue.first_where(held => held.request.ticket == ticket)?.request.span
}

pub spec fn Backlog.requests(self) -> [Request] {
  claim every request: Request {
    result.has(request) == (@span_of(request.ticket) == request.span)
  }

  if @is_long() { @index.requests() } else { @queue.items().map(held => held.request) }
}

pub fn Backlog.new(max_queued: Size = 256) -> Backlog {
  claim every ticket: Ticket { result.span_of(ticket) is none }

  Backlog { max_queued }
}

fn Backlog.is_long(self) -> Bool { @index.size() > 0 }

pub fn Backlog.is_empty(self) -> Bool {
  claim result == every ticket: Ticket { @span_of(ticket) is none }

  prove if @oldest() is some((request, _)) { @span_of(request.ticket) is not none }
  @queue.is_empty() and not @is_long()
}

// Returns the request that has waited longest, and the time when it's due to leave.
pub fn Backlog.oldest(self) -> (Request, MonotonicTime)? {
  claim if result is some((request, _)) { @span_of(request.ticket) == request.span }
  claim every ticket: Ticket {
    if @span_of(ticket) is not none { result is some((request, _)) and request.ticket <= ticket }
  }

  held = try if @is_long() { @index.oldest() } else { @queue.first() }
  (held.request, held.due)
}

internal fn Backlog.add(edit self, request: Request, due: MonotonicTime, policy: Policy) {
  proved require every ticket: Ticket { ticket < request.ticket or @span_of(ticket) is none }
  claim @span_of(request.ticket) == request.span
  claim every other: Ticket {
    other == request.ticket or @span_of(other) == (old self).span_of(other)
  }

  if not @is_long() and @queue.size < @max_queued {
    @queue.push_back(Held { request, due })
    return
  }

  while @queue.pop_front() is some(held) {
    invariant is_oldest_first(@queue.items())
    invariant every each in @queue { @index.span_of(each.request.ticket) is none }
    invariant every ticket: Ticket {
      (span_in(@queue.items(), ticket) else @index.span_of(ticket)) == (old self).span_of(ticket)
    }

    @index.add(held, policy)
  }

  @index.add(Held { request, due }, policy)
}

// Returns false if the request wasn't here.
pub fn Backlog.remove(edit self, ticket: Ticket) -> Bool {
  claim result == ((old self).span_of(ticket) is not none)
  claim @span_of(ticket) is none
  claim every other: Ticket {
    other == ticket or @span_of(other) == (old self).span_of(other)
  }

  if @is_long() { return @index.remove(ticket) }
  for at in 0..@queue.size {
    if @queue[at].request.ticket == ticket {
      @queue.remove(at)
      return true
    }
  }

  false
}

// Grows a span, first down and then up, until no waiting request is worth adding to it.
internal fn Backlog.batch_around(self, seed: Span, policy: Policy, suspect: [Span]) -> Span {
  proved require any request in @requests() { request.span == seed }
  claim policy.may_carry(result, seed) and trip_rules.justifies(policy, result, @requests())
  claim trip_rules.avoids(suspect, result, @requests())

  if @is_long() { return @index.batch_around(seed, policy, suspect) }
  var near = @queue.filter_map(held => {
    span = held.request.span
    may_fit = seed.hull(span).size() <= policy.max_batch_bytes
    if may_fit and not seed.covers(span) { span } else { none }
  })

  near.sort_by(span => span.start)
  var batch = seed
  for span in reverse near {
    invariant policy.may_carry(batch, seed) and trip_rules.justifies(policy, batch, @requests())
    invariant trip_rules.avoids(suspect, batch, @requests())

    if span.start < seed.start { batch = policy.merged(batch, span, suspect) else batch }
  }

  for span in near {
    if span.start >= seed.start { batch = policy.merged(batch, span, suspect) else batch }
  }

  batch
}

// Removes and returns the requests that a batch may carry, in order of their starts.
pub fn Backlog.take_riders(edit self, batch: Span, policy: Policy) -> List<Request> {
  claim every request: Request {
    result.has(request)
      == ((old self).span_of(request.ticket) == request.span
        and policy.may_carry(batch, request.span))
  }

  claim every ticket: Ticket {
    @span_of(ticket)
      == if (old self).span_of(ticket) is some(span) and not policy.may_carry(batch, span) {
        span
      } else {
        none
      }
  }

  if @is_long() {
    @take_from_index(batch, policy)
  } else {
    take_from_queue(edit @queue, batch, policy)
  }
}

fn take_from_queue(edit queue: Deque<Held>, batch: Span, policy: Policy) -> List<Request> {
  spec all = (old queue).items()

  claim every request in result {
    policy.may_carry(batch, request.span) and any held in all { held.request == request }
  }

  claim every held in all {
    if policy.may_carry(batch, held.request.span) { result.has(held.request) }
  }

  claim queue.items() == all.filter(held => not policy.may_carry(batch, held.request.span))

  // The oldest often travels alone, and then the others needn't move.
  var riders = List<Request>()
  while queue.first() is some(held) and policy.may_carry(batch, held.request.span) {
    invariant riders.size <= all.size and queue.items() == all[riders.size..]
    invariant every i, each in riders {
      each == all[i].request and policy.may_carry(batch, each.span)
    }

    riders.push(held.request)
    queue.pop_front()
  }

  at_front = riders.size
  for at, held in queue {
    invariant every i in 0..at_front + at {
      if policy.may_carry(batch, all[i].request.span) { riders.has(all[i].request) }
    }

    if policy.may_carry(batch, held.request.span) { riders.push(held.request) }
  }

  spec rest = queue.items()
  prove all[..at_front].filter(held => not policy.may_carry(batch, held.request.span)).size == 0
  prove if riders.size <= at_front {
    rest.filter(held => not policy.may_carry(batch, held.request.span)) == rest
  }

  if riders.size > at_front {
    queue.retain(held => not policy.may_carry(batch, held.request.span))
  }

  riders.sort_by(request => request.span.start)
  riders
}

// A backlog that has halved goes back to the queue.
fn Backlog.take_from_index(edit self, batch: Span, policy: Policy) -> List<Request> {
  riders = @index.take_riders(batch, policy)
  if @index.size() <= @max_queued / 2 {
    @queue = Deque.of(replace(edit @index, Index.new()).oldest_first())
  }

  riders
}
