// Decides which trip each request rides on, and when that trip leaves. It has no threads, clock or
// bytes, so a test can take it through any order of events.

must only panic explicitly

import ./backlog { Backlog, Request, Ticket }
import ./merging { Policy }
import ./spans { Span }

pub type TripId = Size

pub data Trip { id: TripId, span: Span }

// What a fetcher should do next.
pub type Job = fetch(Trip) | wait_until(MonotonicTime) | idle

// A trip that's under way. It covers each of its riders.
type Flight { trip: Trip, riders: Map<Ticket, Span> }

pub type Schedule {
  policy: Policy,
  hold: Duration,
  backlog: Backlog = Backlog.new(),

  // There's at most one for each fetcher, so searching them in order is quick.
  flights: List<Flight> = [],
  next_ticket: Ticket = 0,
  next_trip: TripId = 0,
}

pub fn Schedule.new(policy: Policy, hold: Duration) -> Schedule { Schedule { policy, hold } }

// Puts a request on a trip that's already fetching all of its bytes, or else in the backlog.
pub fn Schedule.submit(edit self, span: Span, now: MonotonicTime) -> Ticket {
  ticket = @next_ticket
  @next_ticket += 1
  if edit @flights.first_where(flight => flight.trip.span.covers(span)) is some(flight) {
    flight.riders[ticket] = span
  } else {
    @backlog.add(Request { ticket, span }, now + @hold)
  }

  ticket
}

// Starts a trip if one is due. Each is built around the oldest request, so none is left behind.
pub fn Schedule.next_job(edit self, now: MonotonicTime) -> Job {
  (oldest, due) = @backlog.oldest() else return :idle
  if now < due { return :wait_until(due) }
  :fetch(@depart(@backlog.batch_around(oldest.span, @policy)))
}

// Ends a trip that brought its bytes, and returns the requests that it answers.
pub fn Schedule.deliver(edit self, id: TripId) -> List<Request> {
  flight = @land(id) else return []
  flight.requests()
}

fn Schedule.depart(edit self, span: Span) -> Trip {
  trip = Trip { id: @next_trip, span }
  @next_trip += 1
  riders = Map.of(@backlog.take_inside(span), request => (request.ticket, request.span))
  @flights.push(Flight { trip, riders })
  trip
}

fn Schedule.land(edit self, id: TripId) -> Flight? {
  @flights.remove(try @flights.find_where(flight => flight.trip.id == id))
}

fn Flight.requests(self) -> List<Request> {
  @riders.map((ticket, span) => Request { ticket, span })
}
