// The requests whose trips failed or were interrupted, and that are waiting for another. They stay
// out of the backlog, which would merge them again.

must only panic explicitly

import ./backlog { Request, Ticket }
import ./merging { Policy }
import ./spans { Span }
import ./splitting { Batch }

// What a retry inherits from the trips before it (see schedule.stet). `stopped` is a range that has
// had one stop, and is owed a second try.
pub data History { rounds_left: Size, stopped: Span? = none }

// Requests that may travel together.
data Half { requests: List<Request>, history: History }

pub type Retries {
  halves: Deque<Half> = Deque(),

  // The requests in `halves` that are still wanted. The others are dropped when their turn comes.
  wanted: Map<Ticket, Span> = Map(),
}
  // Each of them has a turn coming.
  claim every ticket, span in @wanted {
    any half in @halves { half.requests.has(Request { ticket, span }) }
  }

// Returns the range of the request with this ticket, if it's here and still wanted.
pub spec fn Retries.span_of(self, ticket: Ticket) -> Span? { @wanted.get(ticket) }

// Whether some retry is on record as following a stop of this range.
pub spec fn Retries.follows_stop(self, span: Span) -> Bool {
  any half in @halves { half.history.stopped == span }
}

pub fn Retries.new() -> Retries { Retries {} }

// This may be false for a while after the last request has been removed.
pub fn Retries.is_empty(self) -> Bool {
  claim if result {
    every ticket: Ticket { @span_of(ticket) is none }
  }

  @halves.is_empty()
}

// Adds requests that may travel together, but never with those of another call.
internal fn Retries.add(edit self, take half: List<Request>, history: History) {
  proved require backlog.agree(half)
  claim every request in old half { @span_of(request.ticket) == request.span }
  claim every ticket: Ticket {
    (old half).any(each => each.ticket == ticket) or @span_of(ticket) == (old self).span_of(ticket)
  }

  claim every span: Span {
    if @follows_stop(span) { (old self).follows_stop(span) or history.stopped == span }
  }

  backlog.record(edit @wanted, half)
  if not half.is_empty() { @halves.push_back(Half { requests: half, history }) }
}

// Returns false if the request wasn't here.
pub fn Retries.remove(edit self, ticket: Ticket) -> Bool { @wanted.swap_remove(ticket) is not none }

// Removes the requests for the next trip, and returns its plan and its history. Returns none only
// if none are wanted.
pub fn Retries.take_batch(edit self, policy: Policy, suspect: [Span]) -> (Batch, History)? {
  claim if result is some((batch, _)) {
    batch.is_planned_by(policy, suspect)
      and every request in batch.requests { (old self).span_of(request.ticket) == request.span }
  }

  claim if result is none {
    every ticket: Ticket { (old self).span_of(ticket) is none }
  }

  claim every ticket: Ticket {
    is_taken = result is some((batch, _)) and batch.requests.any(each => each.ticket == ticket)
    @span_of(ticket) == if is_taken { none } else { (old self).span_of(ticket) }
  }

  claim if result is some((_, history)) and history.stopped is some(span) {
    (old self).follows_stop(span)
  }

  claim every span: Span {
    if @follows_stop(span) { (old self).follows_stop(span) }
  }

  while @halves.pop_front() is some(half) {
    invariant every each in @halves { (old @halves).items().has(each) }
    invariant every ticket, span in @wanted {
      any each in @halves { each.requests.has(Request { ticket, span }) }
    }

    var batches = plan(half, @wanted, policy, suspect)
    spec planned = batches
    next = batches.pop() else continue
    prove planned == batches + [next]
    prove every ticket, span in @wanted {
      request = Request { ticket, span }
      not half.requests.has(request)
        or next.requests.has(request)
        or any batch in batches { batch.requests.has(request) }
    }

    forget(edit @wanted, next.requests)
    prove every ticket, span in @wanted {
      request = Request { ticket, span }
      if half.requests.has(request) {
        any batch in batches { batch.requests.has(request) }
      } else {
        any each in @halves { each.requests.has(request) }
      }
    }

    put_first(edit @halves, batches, half.history)
    return (next, half.history)
  }

  none
}

// Plans trips for those of a half's requests that are still wanted.
fn plan(half: Half, wanted: Map<Ticket, Span>, policy: Policy, suspect: [Span]) -> List<Batch> {
  claim every batch in result {
    batch.is_planned_by(policy, suspect)
      and every each in batch.requests { wanted.get(each.ticket) == each.span }
  }

  claim every each in half.requests {
    if wanted.get(each.ticket) == each.span {
      any batch in result { batch.requests.has(each) }
    }
  }

  requests = half.requests.filter(each => wanted.get(each.ticket) == each.span)
  splitting.regroup(requests, policy, suspect)
}

fn forget(edit wanted: Map<Ticket, Span>, requests: [Request]) {
  claim every ticket: Ticket {
    is_named = requests.any(each => each.ticket == ticket)
    wanted.get(ticket) == if is_named { none } else { (old wanted).get(ticket) }
  }

  for request in requests { _ = wanted.swap_remove(request.ticket) }
}

fn put_first(edit halves: Deque<Half>, take batches: List<Batch>, history: History) {
  claim every half in old halves { halves.items().has(half) }
  claim every half in halves { (old halves).items().has(half) or half.history == history }
  claim every batch in old batches {
    halves.items().has(Half { requests: batch.requests, history })
  }

  for batch in take batches {
    halves.push_front(Half { requests: batch.requests, history })
  }
}
