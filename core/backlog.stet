// The requests that are waiting for a trip.
//
// Nothing is merged until a fetcher is ready to leave. So the busier the device is, the more each
// trip takes along, and a request that's withdrawn leaves no batch to repair.

must only panic explicitly

import ./index { Index }
import ./merging { Policy }
import ./spans { Span }

// Names a request. A later request has a higher ticket.
pub type Ticket = Size

pub data Request { ticket: Ticket, span: Span }

// A request, and the time when it's due to leave.
pub data Held { request: Request, due: MonotonicTime }

// A short backlog is all in `queue`, oldest first. Many threads add to it with the lock held, and
// a push writes far less shared memory than keeping it sorted would. A long one is all in `index`.
pub type Backlog { queue: Deque<Held> = Deque(), index: Index = Index.new(), max_queued: Size }

pub fn Backlog.new(max_queued: Size = 256) -> Backlog { Backlog { max_queued } }

fn Backlog.is_long(self) -> Bool { @index.size() > 0 }

pub fn Backlog.is_empty(self) -> Bool { @queue.is_empty() and not @is_long() }

// Returns the request that has waited longest, and the time when it's due to leave.
pub fn Backlog.oldest(self) -> (Request, MonotonicTime)? {
  held = try if @is_long() { @index.oldest() } else { @queue.first() }
  (held.request, held.due)
}

pub fn Backlog.add(edit self, request: Request, due: MonotonicTime) {
  @queue.push_back(Held { request, due })
  if @is_long() or @queue.size > @max_queued {
    while @queue.pop_front() is some(held) { @index.add(held) }
  }
}

// Returns false if the request wasn't here.
pub fn Backlog.remove(edit self, ticket: Ticket) -> Bool {
  if @is_long() { return @index.remove(ticket) }
  for at in 0..@queue.size {
    if @queue[at].request.ticket == ticket {
      @queue.remove(at)
      return true
    }
  }

  false
}

// Grows a span, first down and then up, until no waiting request is worth adding to it.
pub fn Backlog.batch_around(self, seed: Span, policy: Policy) -> Span {
  if @is_long() { return @index.batch_around(seed, policy) }
  var near = @queue.filter_map(held => {
    span = held.request.span
    may_fit = seed.hull(span).size() <= policy.max_batch_bytes
    if may_fit and not seed.covers(span) { span } else { none }
  })

  near.sort_by(span => span.start)
  var batch = seed
  for span in reverse near {
    if span.start < seed.start { batch = policy.merged(batch, span) else batch }
  }

  for span in near {
    if span.start >= seed.start { batch = policy.merged(batch, span) else batch }
  }

  batch
}

// Removes and returns the requests that lie wholly inside a span, in order of their starts.
pub fn Backlog.take_inside(edit self, batch: Span) -> List<Request> {
  if @is_long() { return @take_from_index(batch) }

  // The oldest often travels alone, and then the others needn't move.
  var inside = List<Request>()
  while @queue.first() is some(held) and batch.covers(held.request.span) {
    inside.push(held.request)
    @queue.pop_front()
  }

  at_front = inside.size
  for held in @queue {
    if batch.covers(held.request.span) { inside.push(held.request) }
  }

  if inside.size > at_front { @queue.retain(held => not batch.covers(held.request.span)) }
  inside.sort_by(request => request.span.start)
  inside
}

// A backlog that has halved goes back to the queue.
fn Backlog.take_from_index(edit self, batch: Span) -> List<Request> {
  inside = @index.take_inside(batch)
  if @index.size() <= @max_queued / 2 {
    @queue = Deque.of(replace(edit @index, Index.new()).oldest_first())
  }

  inside
}
