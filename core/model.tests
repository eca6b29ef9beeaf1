// Takes a Schedule through any order of events, and checks each answer against the rules in
// NOTES.md. The model only knows who's still waiting, and which trips it has been told to make.

import random
import ./backlog { Request, Ticket }
import ./helpers { may_ride, policy, read_past, span, wastes_nothing }
import ./planning { Policy }
import ./schedule { Schedule, Trip }
import ./spans { Span }

type Start = Int where 0 <= it < 120
type Length = Int where 1 <= it <= 30

// Trips are late after 110 to 700 ms, and these steps often end right at a limit.
table Pause | time: Duration {
  short     | 10ms
  long      | 200ms
  very_long | 30s
}

// A step's u8 picks one of the callers or trips that there are.
type Step =
  | ask(Start, Length)
  | tick
  | wait(Pause)
  | start
  | succeed(u8)
  | go_wrong(u8)
  | stop(u8)
  | interrupt(u8)
  | give_up(u8)
  | change(Start, Length)

const hold = 2ms

data Caller {
  ticket: Ticket,
  span: Span,
  since: MonotonicTime,
  trip: Int?,
  is_retried: Bool,
  failures: Int = 0,
  is_on_last_try: Bool = false,
}

type World {
  schedule: Schedule,
  limits: Policy,
  open_rounds: Int,
  now: MonotonicTime = MonotonicTime.distant_past(),
  callers: List<Caller> = [],
  trips: List<Trip> = [],

  // The ids of the trips that nobody needs. They go on until their fetchers say how they ended.
  called_off: Set<Int> = Set(),

  // When each trip left, by id.
  departures: Map<Int, MonotonicTime> = Map(),

  // The range of each late trip that has ended without its bytes, and when it did.
  letdowns: List<(Span, MonotonicTime)> = [],

  // For each trip that has left, by id, how many failures in a row led to it.
  failures: Map<Int, Int> = Map(),

  // The ids of the trips whose stop would be the second for their range.
  last_tries: Set<Int> = Set(),

  // Each range that was reported as changed, with the id of a trip that was under way.
  changes: List<(Int, Span)> = [],
}

// The usual eight rounds are seldom used up in a run. Most reads are larger than the lower limit.
fn new_world() -> World {
  (max_batch_bytes, open_rounds) = (each(60, 12), each(2, 8))
  limits = Policy { ..policy(max_batch_bytes), cache_bytes: 40, read_ahead_bytes: each(0, 7) }
  World { schedule: Schedule.new(limits, hold, open_rounds), limits, open_rounds }
}

// A trip costs 10 ms, and 1 ms for each byte.
fn World.is_late(self, trip: Trip) -> Bool {
  age = @now - @departures[trip.id]
  age > 20ms and age > (10ms + 1ms * trip.span.size()) * 10
}

fn World.suspect(self) -> List<Span> {
  @trips.filter(trip => @is_late(trip)).map(trip => trip.span)
    + @letdowns.last_items(16).filter(((_, ended)) => @now - ended < 1m).map(((range, _)) => range)
}

// Whether a trip has to take on a read that isn't a retry.
fn World.takes(self, trip: Trip, wanted: Span) -> Bool {
  @failures[trip.id] < @open_rounds
    and not @called_off.has(trip.id)
    and not @is_late(trip)
    and may_ride(wanted, trip.span, @limits.max_batch_bytes)
    and not @changes.any(((id, changed)) => id == trip.id and changed.overlap(wanted) is not none)
}

fn World.take_step(edit self, step: Step) {
  match step {
    :ask(start, size) => @ask(span(start, start + size))
    :tick => @now += 1ms
    :wait(pause) => @now += pause.time
    :start => @start()
    :succeed(pick) => if not @trips.is_empty() { @succeed(@trips.remove(Int(pick) % @trips.size)) }
    :go_wrong(pick) | :stop(pick) => if not @trips.is_empty() {
      @go_wrong(@trips.remove(Int(pick) % @trips.size), is_stop: step is :stop(_))
    }
    :interrupt(pick) => if not @trips.is_empty() {
      @interrupt(@trips.remove(Int(pick) % @trips.size))
    }
    :give_up(pick) => if not @callers.is_empty() { @give_up(Int(pick) % @callers.size) }
    :change(start, size) => @change(span(start, start + size))
  }
}

fn World.change(edit self, changed: Span) {
  @schedule.report_change(changed)
  @changes.extend(@trips.map(trip => (trip.id, changed)))
}

fn World.ask(edit self, wanted: Span) {
  ticket = @schedule.submit(wanted, @now)
  trip = @trips.first_where(each => @takes(each, wanted))?.id
  @callers.push(Caller { ticket, span: wanted, since: @now, trip, is_retried: false })
}

fn World.start(edit self) {
  waiting = @callers.filter(caller => caller.trip is none)
  is_due = waiting.any(caller => caller.is_retried or caller.since + hold <= @now)
  match @schedule.next_job(@now) {
    :idle => expect waiting.is_empty()
    :wait_until(time) => expect not is_due and time == waiting[0].since + hold
    :fetch(trip) => {
      expect is_due
      suspect = @suspect()
      @trips.push(trip)
      @departures[trip.id] = @now

      // A copy of the schedule says who's aboard, since the retries could be grouped in many ways.
      var peek = copy @schedule
      aboard = peek.deliver(trip.id)
      limit = @limits.max_batch_bytes
      expect trip.span.size() <= limit or aboard.any(each => each.span == trip.span)
      expect wastes_nothing(trip.batch, aboard.map(request => request.span), suspect)
      expect aboard.all(request => waiting.any(caller => request_of(caller) == request))
      expect aboard.all(request => may_ride(request.span, trip.span, limit))
      expect waiting.any(caller => caller.is_retried) or aboard.has(request_of(waiting[0]))
      @failures[trip.id] = waiting
          .filter(caller => aboard.has(request_of(caller)))
          .map(caller => caller.failures)
          .max()
        else 0
      is_made_again = waiting.any(caller => caller.is_retried and aboard.has(request_of(caller)))
      expect trip.is_made_again == is_made_again
      expect trip.span
        == if is_made_again { trip.batch } else { read_past(trip.batch, @limits, suspect) }
      expect aboard.all(request => trip.batch.covers(request.span))
      for caller in waiting {
        if caller.is_on_last_try and aboard.has(request_of(caller)) {
          expect trip.span == caller.span
          @last_tries.add(trip.id)
        }

        if not caller.is_retried {
          expect aboard.has(request_of(caller)) == @takes(trip, caller.span)
        }
      }

      for edit caller in @callers {
        if aboard.has(request_of(caller)) { caller.trip = trip.id }
      }
    }
  }
}

fn request_of(caller: Caller) -> Request { Request { ticket: caller.ticket, span: caller.span } }

fn World.succeed(edit self, trip: Trip) {
  answered = @schedule.deliver(trip.id).sorted_by(request => request.ticket)
  expect answered == @callers.filter(caller => caller.trip == trip.id).map(request_of)
  @callers.retain(caller => caller.trip != trip.id)
}

fn World.go_wrong(edit self, trip: Trip, is_stop: Bool) {
  blamed = @schedule.report_failure(trip.id, @now, is_stop).sorted_by(request => request.ticket)
  is_final = not is_stop or @last_tries.has(trip.id)
  failed =
    @callers.filter(caller => is_final and caller.trip == trip.id and caller.span == trip.span)
  expect blamed == failed.map(request_of)
  @callers.retain(caller => not failed.has(caller))
  @retry_riders(trip, @failures[trip.id] + 1, has_had_stop: is_stop)
}

fn World.interrupt(edit self, trip: Trip) {
  @schedule.give_back(trip.id, @now)
  @retry_riders(trip, @failures[trip.id], has_had_stop: @last_tries.has(trip.id))
}

fn World.retry_riders(edit self, trip: Trip, failures: Int, has_had_stop: Bool) {
  if @is_late(trip) { @letdowns.push((trip.span, @now)) }
  for edit caller in @callers {
    if caller.trip == trip.id {
      is_on_last_try = has_had_stop and caller.span == trip.span
      caller = Caller { ..caller, trip: none, is_retried: true, failures, is_on_last_try }
    }
  }
}

fn World.give_up(edit self, index: Int) {
  caller = @callers.remove(index)
  is_shared = @callers.any(other => other.trip == caller.trip)
  called_off = @schedule.withdraw(caller.ticket)
  expect called_off == if is_shared { none } else { caller.trip }
  if called_off is some(id) { @called_off.add(id) }
}

// Even if every trip fails from now on, each caller is answered within two trips for each of them.
// If every trip is stopped, that takes one more for each.
fn World.expect_to_drain(edit self) {
  (trips_each, step) = each((2, Step.go_wrong(0)), (3, Step.stop(0)))
  @now += hold
  for _ in 0..trips_each * @callers.size + @trips.size {
    @start()
    @take_step(step)
  }

  expect @callers.is_empty() and @schedule.next_job(@now) == :idle
}

test "a schedule keeps the rules in any order of events" (steps: List<Step>) {
  var world = new_world()
  for step in steps { world.take_step(step) }
  world.expect_to_drain()
}

// Generated lists are short, so they seldom fail a retry that a latecomer has joined.
test "a schedule keeps the rules in a long, busy run" (seed: u32) {
  var world = new_world(), rng = random.new(seed)
  for _ in 0..360 {
    pick = u8(rng.below(256))
    world.take_step(match rng.below(18) {
      0..=3 => :ask(rng.below(120), 1 + rng.below(30))
      4 => :tick
      5..=7 => :start
      8 => :succeed(pick)
      9..=10 => :go_wrong(pick)
      11 => :interrupt(pick)
      12..=13 => :stop(pick)
      14 => :change(rng.below(120), 1 + rng.below(30))
      15..=16 => :wait(if pick < 16 { :very_long } else if pick < 64 { :short } else { :long })
      else => :give_up(pick)
    })
  }

  world.expect_to_drain()
}
