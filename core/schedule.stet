// Decides which trip each request rides on, and when that trip leaves. It has no threads, clock or
// bytes, so a test can take it through any order of events.

must only panic explicitly

import ./backlog { Backlog, Request, Ticket }
import ./merging { Policy }
import ./retries { Retries }
import ./spans { Span }
import ./splitting
import ./suspects { Suspects }

pub type TripId = Size

pub data Trip { id: TripId, span: Span }

// What a fetcher should do next.
pub type Job = fetch(Trip) | wait_until(MonotonicTime) | idle

// A trip that's under way. It covers each of its riders.
type Flight { trip: Trip, riders: Map<Ticket, Span> }

pub type Schedule {
  policy: Policy,
  hold: Duration,
  backlog: Backlog = Backlog.new(),

  // There's at most one for each fetcher, so searching them in order is quick.
  flights: List<Flight> = [],

  retries: Retries = Retries.new(),
  suspects: Suspects = Suspects.new(),
  next_ticket: Ticket = 0,
  next_trip: TripId = 0,
}
  claim every ticket: Ticket { ticket < @next_ticket or @backlog.span_of(ticket) is none }

pub fn Schedule.new(policy: Policy, hold: Duration) -> Schedule { Schedule { policy, hold } }

// Whether any request may still need a trip to be started.
pub fn Schedule.has_waiting(self) -> Bool { not (@backlog.is_empty() and @retries.is_empty()) }

pub fn Schedule.is_empty(self) -> Bool { not @has_waiting() and @flights.is_empty() }

pub fn Schedule.time_for(self, trip: Trip) -> Duration { @policy.time_for(trip.span) }

// Puts a request on a trip that's already fetching all of its bytes, or else in the backlog.
pub fn Schedule.submit(edit self, span: Span, now: MonotonicTime) -> Ticket {
  ticket = @next_ticket
  @next_ticket += 1
  if edit @flights.first_where(flight => flight.trip.span.covers(span)) is some(flight) {
    flight.riders[ticket] = span
  } else {
    @backlog.add(Request { ticket, span }, now + @hold)
  }

  ticket
}

// Starts a trip if one is due. Retries go first, as they've had their wait. Any other trip is built
// around the oldest request, so none is left behind.
pub fn Schedule.next_job(edit self, now: MonotonicTime) -> Job {
  if @retries.take_batch(@policy) is some(batch) {
    return :fetch(@depart(batch.span, batch.requests))
  }

  (oldest, due) = @backlog.oldest() else return :idle
  if now < due { return :wait_until(due) }
  :fetch(@depart(@backlog.batch_around(oldest.span, @policy), []))
}

// Returns the requests that `deliver` would, in the same order.
pub fn Schedule.riders_on(self, id: TripId) -> List<Request> {
  flight = @flights.first_where(each => each.trip.id == id) else return []
  flight.requests()
}

// Ends a trip that brought its bytes, and returns the requests that it answers.
pub fn Schedule.deliver(edit self, id: TripId) -> List<Request> {
  flight = @land(id) else return []
  flight.requests()
}

// Ends a trip that failed, and returns the requests that its error concerns. The rest are retried.
pub fn Schedule.report_failure(edit self, id: TripId) -> List<Request> {
  flight = @land(id) else return []
  span = flight.trip.span
  suspect = @suspects.narrow(span)
  splitting.Split { at_fault, lower, upper } = splitting.split(span, flight.requests(), suspect)
  @retries.add(lower)
  @retries.add(upper)
  at_fault
}

// Ends a trip that was interrupted through no fault of its range, and retries all of its riders.
pub fn Schedule.give_back(edit self, id: TripId) {
  if @land(id) is some(flight) { @retries.add(flight.requests()) }
}

// Forgets a request. If it was the last rider on a trip, this ends the trip and returns its id.
pub fn Schedule.withdraw(edit self, ticket: Ticket) -> TripId? {
  if @backlog.remove(ticket) or @retries.remove(ticket) { return none }
  at = try @flights.find_where(flight => flight.riders.has(ticket))
  _ = @flights[at].riders.swap_remove(ticket)
  if @flights[at].riders.is_empty() { @flights.remove(at).trip.id } else { none }
}

// Starts a trip for some retried requests, if any, and for all that it covers in the backlog.
fn Schedule.depart(edit self, span: Span, retried: [Request]) -> Trip {
  trip = Trip { id: @next_trip, span }
  @next_trip += 1
  var riders = Map.of(retried, request => (request.ticket, request.span))
  for request in @backlog.take_inside(span) { riders[request.ticket] = request.span }
  @flights.push(Flight { trip, riders })
  trip
}

fn Schedule.land(edit self, id: TripId) -> Flight? {
  @flights.remove(try @flights.find_where(flight => flight.trip.id == id))
}

fn Flight.requests(self) -> List<Request> {
  @riders.map((ticket, span) => Request { ticket, span })
}
