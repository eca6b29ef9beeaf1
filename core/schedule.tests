import random
import ./helpers { policy, span }

fn at(ms: Int) -> MonotonicTime { MonotonicTime.distant_past() + 1ms * ms }

// Returns a schedule with a hold of 2 ms. The requests came at time 0, and have tickets from 0.
fn schedule_of(wanted: [Span]) -> Schedule {
  var schedule = Schedule.new(policy(), 2ms)
  for each in wanted { _ = schedule.submit(each, at(0)) }
  schedule
}

fn Schedule.start(edit self) -> Trip {
  :fetch(trip) = @next_job(at(100)) else panic("no trip is due")
  trip
}

fn tickets(requests: [Request]) -> List<Ticket> { requests.map(each => each.ticket).sorted() }

test "a request is held, and takes along neighbors that aren't due yet" {
  var schedule = schedule_of([span(0, 5)])
  expect schedule.next_job(at(0)) == :wait_until(at(2))
  _ = schedule.submit(span(8, 12), at(1))
  _ = schedule.submit(span(90, 95), at(1))
  expect schedule.next_job(at(1)) == :wait_until(at(2))
  expect schedule.next_job(at(2)) == :fetch(Trip { id: 0, span: span(0, 12), batch: span(0, 12) })
  expect schedule.next_job(at(2)) == :wait_until(at(3))
  expect schedule.next_job(at(3)) == :fetch(Trip { id: 1, span: span(90, 95), batch: span(90, 95) })
  expect schedule.next_job(at(3)) == :idle
  expect tickets(schedule.deliver(1)) == [2]
  expect tickets(schedule.deliver(0)) == [0, 1]
  expect schedule.deliver(0).is_empty()
}

test "the oldest request leaves first, even if later ones make a fuller batch" {
  var schedule = schedule_of([span(500, 501), span(0, 5), span(5, 10), span(10, 15)])
  expect schedule.start().span == span(500, 501)
  expect schedule.start().span == span(0, 15)
}

test "a latecomer joins a trip that covers it, even in a gap" {
  var schedule = schedule_of([span(0, 5), span(10, 20)])
  trip = schedule.start()
  for late in [span(0, 20), span(6, 9), span(19, 20)] { _ = schedule.submit(late, at(100)) }
  expect schedule.next_job(at(200)) == :idle
  expect tickets(schedule.deliver(trip.id)) == [0, 1, 2, 3, 4]
}

test "a latecomer joins a trip until it's late, and its riders stay on it after that" {
  var schedule = schedule_of([span(0, 20)])
  trip = schedule.start()
  for time in [at(400), at(400) + 1us] { _ = schedule.submit(span(0, 20), time) }
  expect schedule.next_job(at(500)) is :fetch(own) and tickets(schedule.deliver(own.id)) == [2]
  expect tickets(schedule.deliver(trip.id)) == [0, 1]
}

// A trip of 10 bytes that `start` began is late after this.
const late_after = at(100) + 200ms

test "a range is suspect from when its trip is late until that brings its bytes" {
  var schedule = schedule_of([span(0, 10)])
  trip = schedule.start()
  if each(false, true) { expect schedule.withdraw(0) == trip.id }
  expect schedule.suspect_ranges(late_after).is_empty()
  expect schedule.suspect_ranges(late_after + each(1us, 1h)) == [span(0, 10)]
  _ = schedule.deliver(trip.id)
  expect schedule.suspect_ranges(late_after + 1us).is_empty()
}

fn lone_range(i: Int) -> Span { span(100 * i, 100 * i + 10) }

// Returns a schedule whose trips 0, 1 and so on are under way, each for its `lone_range`.
fn schedule_with_trips(count: Size) -> Schedule {
  var schedule = schedule_of(List.filled_by(count, lone_range))
  for _ in 0..count { _ = schedule.start() }
  schedule
}

test "a trip that ends without its bytes is remembered for a minute, if it was late" {
  var schedule = schedule_with_trips(2)
  (is_called_off, is_failure) = (each(false, true), each(false, true))
  for id, time in [late_after, at(1000)] {
    if is_called_off { _ = schedule.withdraw(id) }
    if is_failure { _ = schedule.report_failure(id, time) } else { schedule.give_back(id, time) }
  }

  expect schedule.suspect_ranges(at(61_000) - 1us) == [lone_range(1)]
  expect schedule.suspect_ranges(at(61_000)).is_empty()
}

test "the last 16 to end are remembered, however many are under way" {
  var schedule = schedule_with_trips(40)
  for id in reverse 0..20 { schedule.give_back(id, at(1000)) }
  expect schedule.suspect_ranges(at(1000)).sorted_by(range => range.start)
    == List.filled_by(36, i => lone_range(if i < 16 { i } else { i + 4 }))
}

test "a trip that was called off leaves no hint if it fails, and keeps no fetcher waiting" {
  var schedule = schedule_with_trips(1)
  expect schedule.withdraw(0) == 0 and schedule.is_empty()
  expect schedule.report_failure(0, at(100)).is_empty()
  expect schedule.hints.narrow(span(5, 100)) is none
}

test "a latecomer that sticks out, or comes after the landing, needs its own trip" {
  var schedule = schedule_of([span(0, 20)])
  trip = schedule.start()
  _ = schedule.submit(span(15, 21), at(0))
  expect tickets(schedule.deliver(trip.id)) == [0]
  _ = schedule.submit(span(0, 1), at(0))
  expect schedule.start().span == span(15, 21)
  expect schedule.start().span == span(0, 1)
}

data Outcome { trips: Int = 0, failed: List<Ticket> = [], served: Int = 0 }

// Makes every trip, on a device that fails those which touch a bad span.
fn Schedule.drain(edit self, bad: Span) -> Outcome {
  var outcome = Outcome {}
  while @next_job(at(100)) is :fetch(trip) {
    outcome.trips += 1
    if trip.span.start < bad.end and bad.start < trip.span.end {
      outcome.failed.extend(tickets(@report_failure(trip.id, at(100))))
    } else {
      outcome.served += @deliver(trip.id).size
    }
  }

  outcome
}

test "one bad range among 64 is found in two trips for each halving" {
  var schedule = schedule_of(List.filled_by(64, i => span(i * 10, i * 10 + 8)))
  bad = each(0..64)
  outcome = schedule.drain(span(bad * 10 + 3, bad * 10 + 4))
  expect outcome == Outcome { trips: 1 + 2 * 6, failed: [bad], served: 63 }
}

// Asks for 64 neighboring ranges, and makes every trip.
fn Schedule.read_a_row(edit self, bad: Span) -> Outcome {
  for i in 0..64 { _ = @submit(span(i * 10, i * 10 + 8), at(0)) }
  @drain(bad)
}

test "a bad range that was found before is isolated in two splits, or by halving near an end" {
  var schedule = schedule_of([])
  bad = each(0..64)
  _ = schedule.read_a_row(span(bad * 10 + 3, bad * 10 + 4))
  outcome = schedule.read_a_row(span(bad * 10 + 3, bad * 10 + 4))
  splits = if 16 <= bad < 48 { 2 } else { 6 }
  expect outcome.trips <= 1 + 2 * splits and outcome.failed == [64 + bad] and outcome.served == 63
}

test "a hint near a trip's end doesn't leave nearly all of its riders together" {
  var schedule = schedule_of([])
  _ = schedule.read_a_row(span(43, 44))
  for i in 0..64 { _ = schedule.submit(span(i * 10, i * 10 + 8), at(0)) }
  expect schedule.report_failure(schedule.start().id, at(100)).is_empty()
  expect [schedule.start().span, schedule.start().span] == [span(0, 318), span(320, 638)]
}

test "a bad range that has healed fails nobody, and hardly slows the search for another" {
  var schedule = schedule_of([])
  _ = schedule.read_a_row(span(203, 204))
  bad = each(0..64)
  outcome = schedule.read_a_row(span(bad * 10 + 3, bad * 10 + 4))
  expect outcome.trips <= 1 + 2 * 7 and outcome.failed == [64 + bad] and outcome.served == 63
}

test "a bad byte in a gap fails nobody" {
  var schedule = schedule_of([span(0, 5), span(10, 15)])
  expect schedule.drain(span(7, 8)) == Outcome { trips: 3, served: 2 }
}

test "callers of the same bad range share its one trip" {
  var schedule = schedule_of([span(0, 5), span(0, 5), span(0, 5)])
  expect schedule.drain(span(0, 1)) == Outcome { trips: 1, failed: [0, 1, 2] }
}

test "a retry doesn't read through a gap that only the failed request bridged" {
  var schedule = schedule_of([span(0, 100), span(1, 2), span(30, 31), span(60, 61), span(90, 91)])
  expect tickets(schedule.report_failure(schedule.start().id, at(100))) == [0]
  expect List.filled_by(4, _ => schedule.start().span.size()) == [1, 1, 1, 1]
}

test "a latecomer isn't blamed for the rest of the trip that it joined" {
  var schedule = schedule_of([span(0, 20)])
  trip = schedule.start()
  _ = schedule.submit(span(0, 5), at(100))
  expect tickets(schedule.report_failure(trip.id, at(100))) == [0]
  expect schedule.start().span == span(0, 5)
}

fn Schedule.stop(edit self, trip: Trip) -> List<Ticket> {
  tickets(@report_failure(trip.id, at(100), is_stop: true))
}

test "a stopped trip's other riders are split, and each range gets its own second try" {
  var schedule = schedule_of([span(0, 20), span(0, 5), span(15, 20)])
  expect schedule.stop(schedule.start()).is_empty()
  trips = List.filled_by(3, _ => schedule.start())
  expect trips.map(trip => trip.span) == [span(0, 5), span(15, 20), span(0, 20)]
  expect trips.flat_map(trip => schedule.stop(trip)) == [0]
  expect schedule.stop(schedule.start()) == [1]
  expect schedule.stop(schedule.start()) == [2]
}

test "an interrupted try neither counts as a stop nor clears one, even for a latecomer" {
  var schedule = schedule_of([span(0, 10)])
  schedule.give_back(schedule.start().id, at(100))
  expect schedule.stop(schedule.start()).is_empty()
  second = schedule.start()
  late = schedule.submit(span(0, 10), at(100))
  expect schedule.withdraw(0) is none
  schedule.give_back(second.id, at(100))
  expect schedule.stop(schedule.start()) == [late]
}

test "a stop is forgotten once its callers have left, even if others merge into the same range" {
  var schedule = schedule_of([span(0, 10)])
  expect schedule.stop(schedule.start()).is_empty()
  second = schedule.start()
  for late in [span(0, 5), span(5, 10)] { _ = schedule.submit(late, at(100)) }
  schedule.give_back(second.id, at(100))
  expect schedule.withdraw(0) is none
  _ = schedule.submit(span(0, 10), at(100))
  trip = schedule.start()
  expect trip.span == span(0, 10) and schedule.stop(trip).is_empty()
}

test "a trip is called off only when its last rider withdraws" {
  var schedule = schedule_of([span(0, 5), span(5, 10)])
  trip = schedule.start()
  late = schedule.submit(span(2, 7), at(100))
  expect schedule.withdraw(0) is none
  expect schedule.withdraw(1) is none
  expect schedule.withdraw(late) == trip.id

  // Nobody may join a trip that's been called off.
  _ = schedule.submit(span(2, 7), at(0))
  expect schedule.deliver(trip.id).is_empty()
  expect schedule.start().span == span(2, 7)
}

test "a request that withdraws while it waits is never fetched" {
  var schedule = schedule_of([span(0, 5), span(5, 10), span(10, 15)])
  expect schedule.withdraw(2) is none
  trip = schedule.start()
  expect trip.span == span(0, 10)
  expect schedule.report_failure(trip.id, at(100)).is_empty()
  expect schedule.withdraw(0) is none
  expect schedule.start().span == span(5, 10)
  expect schedule.next_job(at(100)) == :idle
}

// Each failure leaves two trips that are a byte shorter, so their number could double for thousands
// of rounds. But only 255 trips are open, and each of the 513 riders then costs at most two more.
test "latecomers who join every retry can't keep an earlier read waiting" {
  (nearby, far) = (span(500, 510), span(9000, 9001))
  var schedule = schedule_of([span(0, 4096), nearby, far]), served = List<Ticket>()
  for _ in 0..255 + 2 * 513 {
    trip = schedule.start()
    if trip.span.covers(span(2000, 2001)) {
      Span { start, end } = trip.span
      for late in [span(start, end - 1), span(start + 1, end)] { _ = schedule.submit(late, at(0)) }
      _ = schedule.report_failure(trip.id, at(100))
    } else {
      served.extend(tickets(schedule.deliver(trip.id)))
    }
  }

  expect served == [1, 2]
}

// Makes all the trips that are due at once, round after round, and counts the rounds.
fn Schedule.count_rounds(edit self, bad: Span) -> Int {
  var rounds = 0
  while not @is_empty() {
    rounds += 1
    var trips = List<Trip>()
    while @next_job(at(100)) is :fetch(trip) { trips.push(trip) }
    for trip in trips {
      _ = if trip.span.overlap(bad) is none {
        @deliver(trip.id)
      } else {
        @report_failure(trip.id, at(100))
      }
    }
  }

  rounds
}

// Perfect halving would take eight rounds. The later batches are split at hints too.
test "128 reads of any shape are answered within twice the rounds of halving" (seed: u32) {
  var rng = random.new(seed), schedule = schedule_of([])
  (starts, ends) = (1 << rng.below(9), 1 << rng.below(9))
  lowest_end = 1 + rng.below(256)
  for _ in 0..3 {
    for _ in 0..128 {
      start = rng.below(starts)
      _ = schedule.submit(span(start, max(lowest_end + rng.below(ends), start + 1)), at(0))
    }

    bad = rng.below(lowest_end + ends)
    expect schedule.count_rounds(span(bad, bad + (1 << rng.below(9)))) <= 16
  }
}
