// Decides which trip each request rides on, and when that trip leaves. It has no threads, clock or
// bytes, so a test can take it through any order of events.

must only panic explicitly

import ./backlog { Backlog, Request, Ticket }
import ./trip_rules
import ./hints { Hints }
import ./planning { Policy }
import ./retries { History, Retries }
import ./span_map { SpanSet }
import ./spans { Span }
import ./splitting
import ./suspects { Suspects }

pub type TripId = Size

// A trip fetches `span`, which is its `batch` followed by any extra bytes.
//
// It's made again if it has riders whose earlier trip failed or was interrupted. A second try is
// for a range whose earlier trip was stopped. It stays one if it's interrupted and made again, and
// only its stop fails a read.
pub data Trip {
  id: TripId,
  span: Span,
  batch: Span,
  is_made_again: Bool = false,
  is_second_try: Bool = false,
}

// Whether a request gets its trip's error. A stop may have had nothing to do with the range.
pub spec fn Trip.blames(self, span: Span, is_stop: Bool) -> Bool {
  span == @span and (@is_second_try or not is_stop)
}

// What a fetcher should do next.
pub type Job = fetch(Trip) | wait_until(MonotonicTime) | idle

// A trip, from when it leaves until its fetcher says how it ended. If its riders all withdraw, it's
// called off. It stays on record even then, since its fetch may ignore the cancel and be late.
//
// Each failure uses up one of its `rounds_left`, and a retry that has none takes on no other
// requests. Otherwise latecomers could keep both halves nearly as long as the trip that failed,
// again and again, and all other reads would wait behind them.
type Flight {
  trip: Trip,
  riders: Map<Ticket, Span>,
  rounds_left: Size,
  late_after: MonotonicTime,
  fresh: SpanSet,  // The trip's bytes that haven't been reported as changed since it left.
}

fn Flight.is_needed(self) -> Bool { not @riders.is_empty() }

fn Flight.is_late(self, now: MonotonicTime) -> Bool { now > @late_after }

fn Flight.is_open(self, now: MonotonicTime) -> Bool {
  @is_needed() and @rounds_left > 0 and not @is_late(now)
}

fn Flight.can_take(self, span: Span, policy: Policy, now: MonotonicTime) -> Bool {
  claim result == (@is_open(now) and policy.may_carry(@trip.span, span) and @fresh.has_all(span))

  @is_open(now) and policy.may_carry(@trip.span, span) and @fresh.covering(span) is not none
}

// A reported change. The requests and trips that came before it have lower numbers than these.
pub data Change { span: Span, next_ticket: Ticket, next_trip: TripId }

// Whether a byte has been reported as changed since a trip left.
pub spec fn is_outdated(changes: [Change], id: TripId, byte: Int) -> Bool {
  any change in changes { id < change.next_trip and change.span.has(byte) }
}

pub type Rounds = Size where it >= 1

pub type Schedule {
  pub readonly policy: Policy,
  hold: Duration,
  open_rounds: Rounds,  // The `rounds_left` of a first trip.
  backlog: Backlog = Backlog.new(),

  // There's at most one for each fetcher, so searching them in order is quick.
  flights: List<Flight> = [],

  retries: Retries = Retries.new(),
  hints: Hints = Hints.new(),
  suspects: Suspects = Suspects.new(),
  pub readonly next_ticket: Ticket = 0,
  pub readonly next_trip: TripId = 0,

  // The range of each trip that has been reported as stopped.
  stopped: ProofOnly<List<Span>> = proof_only([]),

  // Every change that has been reported.
  pub readonly changes: ProofOnly<List<Change>> = proof_only([]),
}
  // A trip covers each of its riders.
  claim every flight in @flights {
    every _, span in flight.riders { flight.trip.span.covers(span) }
  }

  // The harm to rule out: nobody rides on a trip that's both over the limit and more than twice
  // the size of their own range.
  claim every flight in @flights {
    every _, span in flight.riders {
      flight.trip.span.size() <= max(@policy.max_batch_bytes, 2 * span.size())
    }
  }

  // Extra bytes keep to their limits, and a trip that's made again has none.
  claim every flight in @flights {
    @policy.may_read_ahead(flight.trip.batch, flight.trip.span)
      and if flight.trip.is_made_again {
        flight.trip.span == flight.trip.batch
      } else {
        flight.rounds_left == @open_rounds
      }
  }

  // No request is in two places, and no ticket or id is used twice.
  claim every ticket: Ticket {
    is_held = @backlog.span_of(ticket) is not none
    is_retried = @retries.span_of(ticket) is not none
    not (is_held and is_retried) and (ticket < @next_ticket or not (is_held or is_retried))
  }

  claim every flight in @flights {
    flight.trip.id < @next_trip and every ticket, _ in flight.riders {
      ticket < @next_ticket
        and @backlog.span_of(ticket) is none
        and @retries.span_of(ticket) is none
    }
  }

  claim are_apart(@flights)

  // Only new requests enter the backlog, so nobody in it has been on a trip.
  claim every method {
    every ticket in 0..old @next_ticket {
      if @backlog.span_of(ticket) is not none { (old @backlog).span_of(ticket) is not none }
    }
  }

  // A second try always follows a stopped trip for the very same range.
  claim every flight in @flights {
    if flight.trip.is_second_try { @stopped.has(flight.trip.span) }
  }

  claim every span: Span {
    if @retries.follows_stop(span) { @stopped.has(span) }
  }

  claim every method except [report_failure] { @stopped == old @stopped }

  // A trip's fresh bytes are just those that no report has touched since it left.
  claim every flight in @flights { is_fresh_after(@changes, flight.trip, flight.fresh) }

  // The harm to rule out: nobody who came after a report rides on a trip that left before it, if
  // they want any of its bytes.
  claim every flight in @flights {
    every ticket, span in flight.riders { is_in_time(@changes, ticket, span, flight.trip.id) }
  }

  claim every change in @changes {
    change.next_ticket <= @next_ticket and change.next_trip <= @next_trip
  }

  claim every method except [report_change] { @changes == old @changes }
  claim every method { @next_trip >= old @next_trip }

pub spec fn is_fresh_after(changes: [Change], trip: Trip, fresh: SpanSet) -> Bool {
  opaque

  every byte: Int {
    fresh.has(byte) == (trip.span.has(byte) and not is_outdated(changes, trip.id, byte))
  }
}

// Whether a trip left after each change to a request's bytes that was reported before the request.
spec fn is_in_time(changes: [Change], ticket: Ticket, span: Span, id: TripId) -> Bool {
  opaque

  every change in changes {
    if ticket >= change.next_ticket
        and span.start < change.span.end
        and change.span.start < span.end {
      id >= change.next_trip
    }
  }
}

spec fn are_apart(flights: [Flight]) -> Bool {
  every i, a in flights {
    every j, b in flights {
      i == j
        or (a.trip.id != b.trip.id and every ticket, _ in a.riders { not b.riders.has(ticket) })
    }
  }
}

// Where a request is, and its range. The claims below say what each event does to every request.
pub type Status = absent | waiting(Span) | riding(Span, Trip)

pub spec fn Schedule.status(self, ticket: Ticket) -> Status {
  opaque

  claim if result is :riding(span, trip) { trip.span.covers(span) and @is_needed(trip.id) }

  if (@backlog.span_of(ticket) else @retries.span_of(ticket)) is some(span) {
    return :waiting(span)
  }

  seat_in(@flights, ticket)
}

spec fn seat_in(flights: [Flight], ticket: Ticket) -> Status {
  flight = flights.first_where(each => each.riders.has(ticket)) else return :absent
  :riding(flight.riders[ticket], flight.trip)
}

// Lists the requests that ride on a trip.
pub spec fn Schedule.aboard(self, id: TripId) -> [Request] {
  claim every request: Request {
    result.has(request)
      == (@status(request.ticket) is :riding(span, trip) and trip.id == id and span == request.span)
  }

  // A trip is needed for just as long as anyone is on it.
  claim (result.size > 0) == @is_needed(id)

  flight = @flights.first_where(each => each.trip.id == id) else return []
  flight.riders.entry_list().map(entry => Request { ticket: entry.key, span: entry.value })
}

pub spec fn Status.is_on(self, id: TripId) -> Bool { self is :riding(_, trip) and trip.id == id }

// Whether a trip is under way, and hasn't been called off.
pub fn Schedule.is_needed(self, id: TripId) -> Bool {
  @flights.any(flight => flight.trip.id == id and flight.is_needed())
}

// Returns the ranges that trips should stay out of where they can, which may overlap.
fn Schedule.suspect_ranges(self, now: MonotonicTime) -> List<Span> {
  claim every flight in @flights {
    if now > flight.late_after { result.has(flight.trip.span) }
  }

  claim every span in @suspects.at(now) { result.has(span) }

  @flights.filter_map(flight => if flight.is_late(now) { flight.trip.span } else { none })
    + @suspects.at(now)
}

// Eight rounds of halving are enough to isolate one of 256 reads.
pub fn Schedule.new(policy: Policy, hold: Duration, open_rounds: Rounds = 8) -> Schedule {
  claim every ticket: Ticket { result.status(ticket) is :absent }
  claim every id: TripId { not result.is_needed(id) }

  Schedule { policy, hold, open_rounds }
}

// Whether any request may still need a trip to be started.
pub fn Schedule.has_waiting(self) -> Bool {
  claim every ticket: Ticket {
    if @status(ticket) is :waiting(_) { result }
  }

  not (@backlog.is_empty() and @retries.is_empty())
}

// Whether it has no requests. A trip that was called off may still be under way.
pub fn Schedule.is_empty(self) -> Bool {
  claim if result {
    every ticket: Ticket { @status(ticket) is :absent }
  }

  not @has_waiting() and not @flights.any(flight => flight.is_needed())
}

pub fn Schedule.time_for(self, trip: Trip) -> Duration { @policy.time_for(trip.span) }

// Puts a request on a trip that's under way and may carry it, or else in the backlog.
pub fn Schedule.submit(edit self, span: Span, now: MonotonicTime) -> Ticket {
  claim (old self).status(result) is :absent
  claim result == old @next_ticket and @next_ticket == result + 1
  claim @status(result) is :waiting(own) | :riding(own, _) and own == span
  claim (@status(result) is :riding(_, _)) == any flight in old @flights {
    flight.riders.size > 0
      and flight.rounds_left > 0
      and now <= flight.late_after
      and @policy.may_carry(flight.trip.span, span)
      and flight.fresh.has_all(span)
  }

  claim every other: Ticket {
    other == result or @status(other) == (old self).status(other)
  }

  claim every id: TripId { @is_needed(id) == (old self).is_needed(id) }

  ticket = @next_ticket
  @next_ticket += 1
  if edit @flights.first_where(flight => flight.can_take(span, @policy, now)) is some(flight) {
    proof may_join(@changes, flight.trip, flight.fresh, ticket, span)
    flight.riders[ticket] = span
  } else {
    @backlog.add(Request { ticket, span }, now + @hold, @policy)
  }

  ticket
}

proof fn may_join(changes: [Change], trip: Trip, fresh: SpanSet, ticket: Ticket, span: Span) {
  require is_fresh_after(changes, trip, fresh), fresh.has_all(span)
  claim is_in_time(changes, ticket, span, trip.id)

  prove every change in changes {
    first = max(span.start, change.span.start)
    if span.has(first) {
      fresh.has(first) and not is_outdated(changes, trip.id, first)
    }
  }
}

// Has the trips that are under way take no more requests that touch `span`. Their riders stay.
pub fn Schedule.report_change(edit self, span: Span) {
  claim @changes
    == old @changes + [Change { span, next_ticket: @next_ticket, next_trip: @next_trip }]
  claim @next_ticket == old @next_ticket and @next_trip == old @next_trip

  // It moves nobody, and ends no trip.
  claim every ticket: Ticket { @status(ticket) == (old self).status(ticket) }
  claim every id: TripId { @is_needed(id) == (old self).is_needed(id) }

  @changes =
    proof_only(@changes + [Change { span, next_ticket: @next_ticket, next_trip: @next_trip }])
  for at in 0..@flights.size {
    invariant every i, flight in @flights {
      before = (old @flights)[i]
      identical(flight, Flight { ..before, fresh: flight.fresh })
        and is_fresh_after(if i < at { @changes } else { old @changes }, flight.trip, flight.fresh)
    }

    span_map.subtract(edit @flights[at].fresh, span)
  }
}

// Starts a trip if one is due. Retries go first, as they've had their wait. Any other trip is built
// around the oldest request, so none is left behind.
pub fn Schedule.next_job(edit self, now: MonotonicTime, skips_hold: Bool = false) -> Job {
  // Every gap in the batch pays, counting only the requests that ride on it.
  claim if result is :fetch(trip) { trip_rules.justifies(@policy, trip.batch, @aboard(trip.id)) }
  claim if result is :fetch(trip) { @policy.may_read_ahead(trip.batch, trip.span) }
  claim if result is :fetch(trip) { not (old self).is_needed(trip.id) }
  claim every id: TripId {
    @is_needed(id) == ((old self).is_needed(id) or (result is :fetch(trip) and trip.id == id))
  }

  // The harm to rule out: a trip that reads a suspect byte which none of its riders wants.
  claim if result is :fetch(trip) {
    trip_rules.avoids((old self).suspect_ranges(now), trip.span, @aboard(trip.id))
  }

  // Some waiting requests may board it, and nothing else changes.
  claim every ticket: Ticket {
    before = (old self).status(ticket)
    @status(ticket) == before
      or (result is :fetch(trip)
        and before is :waiting(span)
        and @status(ticket) == :riding(span, trip))
  }

  claim if result is :idle {
    every ticket: Ticket { @status(ticket) is not :waiting(_) }
  }

  // Unless there's a retry to make, it carries the oldest request, so none can be passed over.
  claim if result is :fetch(trip)
      and (every ticket: Ticket { (old @retries).span_of(ticket) is none }) {
    every ticket: Ticket {
      if @status(ticket) is :waiting(_) {
        any rider in @aboard(trip.id) { rider.ticket < ticket }
      }
    }
  }

  // The harm to rule out: a read that's sent back to the extra bytes that held it up.
  claim if result is :fetch(trip) and trip.span != trip.batch {
    every rider in @aboard(trip.id) { (old @backlog).span_of(rider.ticket) is not none }
  }

  // With no retry to make, it reads as far ahead as it may.
  claim if result is :fetch(trip)
      and (every ticket: Ticket { (old @retries).span_of(ticket) is none }) {
    trip.span == @policy.with_read_ahead(trip.batch, (old self).suspect_ranges(now))
  }

  suspect = @suspect_ranges(now)
  if @retries.take_batch(@policy, suspect) is some((batch, history)) {
    trip = @depart(batch.span, batch.requests, history, suspect, now)
    proof trip_rules.holds_for_riders(@policy, trip.batch, batch.requests, @aboard(trip.id))
    proof trip_rules.avoids_for_riders(
      @policy,
      suspect,
      trip.batch,
      batch.requests,
      @aboard(trip.id),
    )
    return :fetch(trip)
  }

  (oldest, due) = @backlog.oldest() else return :idle
  if now < due and not skips_hold { return :wait_until(due) }
  spec held = @backlog.requests()
  batch = @backlog.batch_around(oldest.span, @policy, suspect)
  trip = @depart(batch, [], History { rounds_left: @open_rounds }, suspect, now)
  proof trip_rules.holds_for_riders(@policy, trip.batch, held, @aboard(trip.id))
  proof trip_rules.avoids_for_riders(@policy, suspect, trip.batch, held, @aboard(trip.id))
  prove @aboard(trip.id).has(oldest)
  :fetch(trip)
}

// Returns the requests that `deliver` would, in the same order.
pub fn Schedule.riders_on(self, id: TripId) -> List<Request> {
  flight = @flights.first_where(each => each.trip.id == id) else return []
  flight.requests()
}

// Returns a trip's bytes that haven't been reported as changed, or none unless it's needed.
pub fn Schedule.fresh_on(self, id: TripId) -> read SpanSet? {
  claim (result is not none) == @is_needed(id)
  claim if result is some(fresh) {
    id < @next_trip
      and every byte: Int { not (fresh.has(byte) and is_outdated(@changes, id, byte)) }
  }

  (try @flights.first_where(each => each.trip.id == id and each.is_needed())).fresh
}

// Ends a trip that brought its bytes, and returns the requests that it answers.
pub fn Schedule.deliver(edit self, id: TripId) -> List<Request> {
  claim every request: Request {
    result.has(request)
      == ((old self).status(request.ticket) is :riding(span, trip)
        and trip.id == id
        and span == request.span)
  }

  claim has_no_repeats(result)
  claim every ticket: Ticket {
    before = (old self).status(ticket)
    @status(ticket) == if before.is_on(id) { :absent } else { before }
  }

  claim every other: TripId {
    @is_needed(other) == (other != id and (old self).is_needed(other))
  }

  flight = @land(id) else return []
  flight.requests()
}

// Ends a trip that failed or was stopped, and returns the requests that its error concerns. The
// rest are retried.
pub fn Schedule.report_failure(
  edit self,
  id: TripId,
  now: MonotonicTime,
  is_stop: Bool = false,
) -> List<Request> {
  // A request is blamed only if the trip was for exactly its range, and never for a first stop.
  claim every request: Request {
    result.has(request)
      == ((old self).status(request.ticket) is :riding(span, trip)
        and trip.id == id
        and span == request.span
        and trip.blames(span, is_stop))
  }

  // The harm to rule out: a stop that fails a read before two trips for its range were stopped.
  claim every request in result {
    if is_stop { @stopped.count(span => span == request.span) >= 2 }
  }

  claim @stopped == old @stopped
    or (is_stop and any flight in old @flights {
      flight.trip.id == id and @stopped == old @stopped + [flight.trip.span]
    })

  claim every ticket: Ticket {
    @status(ticket) == match (old self).status(ticket) {
      :riding(span, trip) if trip.id == id => if trip.blames(span, is_stop) {
        :absent
      } else {
        :waiting(span)
      }
      before => before
    }
  }

  claim every other: TripId {
    @is_needed(other) == (other != id and (old self).is_needed(other))
  }

  flight = @land_without_bytes(id, now) else return []

  // A trip that was called off concerns nobody, and leaves no hint.
  if not flight.is_needed() { return [] }
  span = flight.trip.span
  if is_stop { @stopped = proof_only(@stopped + [span]) }
  hint = @hints.narrow(span)
  splitting.Split { at_fault, lower, upper } = splitting.split(span, flight.requests(), hint)
  rounds_left = max(flight.rounds_left - 1, 0)
  @retries.add(lower, History { rounds_left })
  @retries.add(upper, History { rounds_left })
  if not is_stop or flight.trip.is_second_try { return at_fault }
  @retries.add(at_fault, History { rounds_left, stopped: span })
  []
}

// Ends a trip that was interrupted through no fault of its range, and retries all of its riders.
pub fn Schedule.give_back(edit self, id: TripId, now: MonotonicTime) {
  claim every ticket: Ticket {
    @status(ticket) == match (old self).status(ticket) {
      :riding(span, trip) if trip.id == id => :waiting(span)
      before => before
    }
  }

  claim every other: TripId {
    @is_needed(other) == (other != id and (old self).is_needed(other))
  }

  flight = @land_without_bytes(id, now) else return
  stopped = if flight.trip.is_second_try { some(flight.trip.span) } else { none }
  @retries.add(flight.requests(), History { rounds_left: flight.rounds_left, stopped })
}

// Forgets a request. If it was the last rider on a trip, that's called off, and this returns its
// id. The trip doesn't land until its fetch has returned.
pub fn Schedule.withdraw(edit self, ticket: Ticket) -> TripId? {
  // Everyone else stays where they were, so a trip goes on as long as anyone is on it.
  claim @status(ticket) is :absent
  claim every other: Ticket {
    other == ticket or @status(other) == (old self).status(other)
  }

  claim if result is some(id) { (old self).status(ticket).is_on(id) }
  claim every id: TripId {
    @is_needed(id) == (result != id and (old self).is_needed(id))
  }

  if @backlog.remove(ticket) or @retries.remove(ticket) { return none }
  at = try @flights.find_where(flight => flight.riders.has(ticket))
  _ = @flights[at].riders.swap_remove(ticket)
  if @flights[at].is_needed() { none } else { @flights[at].trip.id }
}

// Starts a trip for some retried requests, if any. If it's open, it also takes all that it may
// carry from the backlog.
fn Schedule.depart(
  edit self,
  batch: Span,
  retried: [Request],
  history: History,
  suspect: [Span],
  now: MonotonicTime,
) -> Trip {
  proved require every request in retried {
    @policy.may_carry(batch, request.span)
      and request.ticket < @next_ticket
      and @status(request.ticket) is :absent
  }

  proved require backlog.agree(retried)
  proved require if history.stopped is some(span) { @stopped.has(span) }
  proved require retried.size > 0
    or (history.rounds_left == @open_rounds
      and any request in @backlog.requests() { @policy.may_carry(batch, request.span) })
  claim result.batch == batch and not (old self).is_needed(result.id)
  claim result.is_made_again == (retried.size > 0)
  claim result.span
    == if result.is_made_again { batch } else { @policy.with_read_ahead(batch, suspect) }
  claim every id: TripId {
    @is_needed(id) == (id == result.id or (old self).is_needed(id))
  }

  claim every request in retried { @status(request.ticket) == :riding(request.span, result) }
  claim every ticket: Ticket {
    retried.any(request => request.ticket == ticket)
      or @status(ticket)
        == if history.rounds_left > 0
            and (old @backlog).span_of(ticket) is some(own)
            and @policy.may_carry(result.span, own) {
              :riding(own, result)
            } else {
              (old self).status(ticket)
            }
  }

  // A trip that's made again has no extra bytes, since they may be why the last one never landed.
  is_made_again = not retried.is_empty()
  span = if is_made_again { batch } else { @policy.with_read_ahead(batch, suspect) }
  rounds_left = history.rounds_left

  // If those who asked for the stopped range have all left, any who ask now start afresh.
  is_second_try = history.stopped == span and retried.any(each => each.span == span)
  trip = Trip { id: @next_trip, span, batch, is_made_again, is_second_try }
  @next_trip += 1
  var riders = Map<Ticket, Span>()
  backlog.record(edit riders, retried)
  held = if rounds_left > 0 { @backlog.take_riders(span, @policy) } else { List<Request>() }
  prove every request in retried { not held.any(each => each.ticket == request.ticket) }
  backlog.record(edit riders, held)
  prove every request in retried { riders.get(request.ticket) == request.span }
  prove retried.size > 0 or held.size > 0
  prove riders.has(if retried.size > 0 { retried[0].ticket } else { held[0].ticket })
  prove every ticket, own in riders {
    @policy.may_carry(span, own)
      and ticket < @next_ticket
      and @backlog.span_of(ticket) is none
      and @retries.span_of(ticket) is none
  }

  prove every flight in @flights {
    every ticket, _ in riders { not flight.riders.has(ticket) }
  }

  // This step is for speed: the last claim needs the longer search without it.
  prove every ticket: Ticket {
    retried.any(request => request.ticket == ticket)
      or if riders.get(ticket) is some(own) {
        rounds_left > 0 and (old @backlog).span_of(ticket) == own
      } else {
        @backlog.span_of(ticket) == (old @backlog).span_of(ticket)
          and not (rounds_left > 0
            and @backlog.span_of(ticket) is some(own)
            and @policy.may_carry(span, own))
      }
  }

  fresh = span_map.set_of(span)
  prove is_fresh_after(@changes, trip, fresh)
  prove every ticket, own in riders { is_in_time(@changes, ticket, own, trip.id) }
  late_after = now + @policy.time_until_late(span)
  @flights.push(Flight { trip, riders, rounds_left, late_after, fresh })
  trip
}

// If the trip was late, its range stays suspect.
fn Schedule.land_without_bytes(edit self, id: TripId, now: MonotonicTime) -> Flight? {
  flight = try @land(id)
  if flight.is_late(now) { @suspects.remember(flight.trip.span, now) }
  flight
}

// Takes a trip off the record, with all who are on it.
fn Schedule.land(edit self, id: TripId) -> Flight? {
  claim (result is some(flight) and flight.is_needed()) == (old self).is_needed(id)
  claim if result is some(flight) {
    flight.trip.id == id and every ticket: Ticket {
      before = (old self).status(ticket)
      if flight.riders.get(ticket) is some(span) {
        before == :riding(span, flight.trip) and ticket < @next_ticket
      } else {
        not before.is_on(id)
      }
    }
  }

  claim every ticket: Ticket {
    before = (old self).status(ticket)
    @status(ticket) == if before.is_on(id) { :absent } else { before }
  }

  claim every other: TripId {
    @is_needed(other) == (other != id and (old self).is_needed(other))
  }

  @flights.remove(try @flights.find_where(flight => flight.trip.id == id))
}

fn Flight.requests(self) -> List<Request> {
  claim every request: Request {
    result.has(request) == (@riders.get(request.ticket) == request.span)
  }

  claim has_no_repeats(result)

  @riders.map((ticket, span) => Request { ticket, span })
}

pub spec fn has_no_repeats(requests: [Request]) -> Bool {
  every j in 0..requests.size {
    every i in 0..j { requests[i].ticket != requests[j].ticket }
  }
}
