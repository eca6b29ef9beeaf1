// The requests whose trips failed or were interrupted, and that are waiting for another, and the
// planning of those trips. They stay out of the backlog, which would merge them again.

must only panic explicitly

import ./backlog { Request, Ticket }
import ./trip_rules
import ./planning { Policy }
import ./spans { Span }

// What a retry inherits from the trips before it (see schedule.stet). `stopped` is a range that has
// had one stop, and is owed a second try.
pub data History { rounds_left: Size, stopped: Span? = none }

// Requests that may travel together: half of a failed trip's riders, all of an interrupted trip's,
// or those who are owed a second try.
data Group { requests: List<Request>, history: History }

// One trip's worth of a group.
pub data Batch { span: Span, requests: List<Request> }

pub spec fn Batch.is_planned_by(self, policy: Policy, suspect: [Span]) -> Bool {
  trip_rules.justifies(policy, @span, @requests)
    and trip_rules.avoids(suspect, @span, @requests)
    and every request in @requests { policy.may_carry(@span, request.span) }
}

pub type Retries {
  groups: Deque<Group> = Deque(),

  // The requests in `groups` that are still wanted. The others are dropped when their turn comes.
  wanted: Map<Ticket, Span> = Map(),
}
  // Each of them has a turn coming.
  claim every ticket, span in @wanted {
    any group in @groups { group.requests.has(Request { ticket, span }) }
  }

// Returns the range of the request with this ticket, if it's here and still wanted.
pub spec fn Retries.span_of(self, ticket: Ticket) -> Span? { @wanted.get(ticket) }

// Whether some retry is on record as following a stop of this range.
pub spec fn Retries.follows_stop(self, span: Span) -> Bool {
  any group in @groups { group.history.stopped == span }
}

pub fn Retries.new() -> Retries { Retries {} }

// This may be false for a while after the last request has been removed.
pub fn Retries.is_empty(self) -> Bool {
  claim if result {
    every ticket: Ticket { @span_of(ticket) is none }
  }

  @groups.is_empty()
}

// Adds requests that may travel together, but never with those of another call.
internal fn Retries.add(edit self, take requests: List<Request>, history: History) {
  proved require backlog.agree(requests)
  claim every request in old requests { @span_of(request.ticket) == request.span }
  claim every ticket: Ticket {
    (old requests).any(each => each.ticket == ticket)
      or @span_of(ticket) == (old self).span_of(ticket)
  }

  claim every span: Span {
    if @follows_stop(span) { (old self).follows_stop(span) or history.stopped == span }
  }

  backlog.record(edit @wanted, requests)
  if not requests.is_empty() { @groups.push_back(Group { requests, history }) }
}

// Returns false if the request wasn't here.
pub fn Retries.remove(edit self, ticket: Ticket) -> Bool { @wanted.swap_remove(ticket) is not none }

// Removes the requests for the next trip, and returns its plan and its history. Returns none only
// if none are wanted.
pub fn Retries.take_batch(edit self, policy: Policy, suspect: [Span]) -> (Batch, History)? {
  claim if result is some((batch, _)) {
    batch.is_planned_by(policy, suspect)
      and every request in batch.requests { (old self).span_of(request.ticket) == request.span }
  }

  claim if result is none {
    every ticket: Ticket { (old self).span_of(ticket) is none }
  }

  claim every ticket: Ticket {
    is_taken = result is some((batch, _)) and batch.requests.any(each => each.ticket == ticket)
    @span_of(ticket) == if is_taken { none } else { (old self).span_of(ticket) }
  }

  claim if result is some((_, history)) and history.stopped is some(span) {
    (old self).follows_stop(span)
  }

  claim every span: Span {
    if @follows_stop(span) { (old self).follows_stop(span) }
  }

  while @groups.pop_front() is some(group) {
    invariant every each in @groups { (old @groups).items().has(each) }
    invariant every ticket, span in @wanted {
      any each in @groups { each.requests.has(Request { ticket, span }) }
    }

    var batches = plan(group, @wanted, policy, suspect)
    spec planned = batches
    next = batches.pop() else continue
    prove planned == batches + [next]
    prove every ticket, span in @wanted {
      request = Request { ticket, span }
      not group.requests.has(request)
        or next.requests.has(request)
        or any batch in batches { batch.requests.has(request) }
    }

    forget(edit @wanted, next.requests)
    prove every ticket, span in @wanted {
      request = Request { ticket, span }
      if group.requests.has(request) {
        any batch in batches { batch.requests.has(request) }
      } else {
        any each in @groups { each.requests.has(request) }
      }
    }

    put_first(edit @groups, batches, group.history)
    return (next, group.history)
  }

  none
}

// Plans trips for those of a group's requests that are still wanted.
fn plan(group: Group, wanted: Map<Ticket, Span>, policy: Policy, suspect: [Span]) -> List<Batch> {
  claim every batch in result {
    batch.is_planned_by(policy, suspect)
      and every each in batch.requests { wanted.get(each.ticket) == each.span }
  }

  claim every each in group.requests {
    if wanted.get(each.ticket) == each.span {
      any batch in result { batch.requests.has(each) }
    }
  }

  requests = group.requests.filter(each => wanted.get(each.ticket) == each.span)
  regroup(requests, policy, suspect)
}

// Plans trips for one group. It may need several, if what bridged a gap has left or went to another
// group, or if a gap has become suspect.
fn regroup(take requests: List<Request>, policy: Policy, suspect: [Span]) -> List<Batch> {
  claim every batch in result { batch.is_planned_by(policy, suspect) }
  claim every batch in result {
    every request in batch.requests { (old requests).has(request) }
  }

  claim every request in old requests {
    any batch in result { batch.requests.has(request) }
  }

  requests.sort_by(request => (request.span.start, -request.span.end))
  var batches = List<Batch>()
  for at, request in requests {
    invariant every batch in batches { batch.is_planned_by(policy, suspect) }

    invariant every each in requests[..at] {
      any batch in batches { batch.requests.has(each) }
    }

    if edit batches.last() is some(batch)
        and policy.merged(batch.span, request.span, suspect) is some(span) {
      batch.span = span
      batch.requests.push(request)
    } else {
      batches.push(Batch { span: request.span, requests: [request] })
    }
  }

  batches
}

fn forget(edit wanted: Map<Ticket, Span>, requests: [Request]) {
  claim every ticket: Ticket {
    is_named = requests.any(each => each.ticket == ticket)
    wanted.get(ticket) == if is_named { none } else { (old wanted).get(ticket) }
  }

  for request in requests { _ = wanted.swap_remove(request.ticket) }
}

fn put_first(edit groups: Deque<Group>, take batches: List<Batch>, history: History) {
  claim every group in old groups { groups.items().has(group) }
  claim every group in groups { (old groups).items().has(group) or group.history == history }
  claim every batch in old batches {
    groups.items().has(Group { requests: batch.requests, history })
  }

  for batch in take batches {
    groups.push_front(Group { requests: batch.requests, history })
  }
}
