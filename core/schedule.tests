import ./helpers { policy, span }

fn at(ms: Int) -> MonotonicTime { MonotonicTime.distant_past() + 1ms * ms }

// Returns a schedule with a hold of 2 ms. The requests came at time 0, and have tickets from 0.
fn schedule_of(wanted: [Span]) -> Schedule {
  var schedule = Schedule.new(policy(), 2ms)
  for each in wanted { _ = schedule.submit(each, at(0)) }
  schedule
}

fn Schedule.start(edit self) -> Trip {
  :fetch(trip) = @next_job(at(100)) else panic("no trip is due")
  trip
}

fn tickets(requests: [Request]) -> List<Ticket> { requests.map(each => each.ticket).sorted() }

test "a request is held, and takes along neighbors that aren't due yet" {
  var schedule = schedule_of([span(0, 5)])
  expect schedule.next_job(at(0)) == :wait_until(at(2))
  _ = schedule.submit(span(8, 12), at(1))
  _ = schedule.submit(span(90, 95), at(1))
  expect schedule.next_job(at(1)) == :wait_until(at(2))
  expect schedule.next_job(at(2)) == :fetch(Trip { id: 0, span: span(0, 12) })
  expect schedule.next_job(at(2)) == :wait_until(at(3))
  expect schedule.next_job(at(3)) == :fetch(Trip { id: 1, span: span(90, 95) })
  expect schedule.next_job(at(3)) == :idle
  expect tickets(schedule.deliver(1)) == [2]
  expect tickets(schedule.deliver(0)) == [0, 1]
  expect schedule.deliver(0).is_empty()
}

test "the oldest request leaves first, even if later ones make a fuller batch" {
  var schedule = schedule_of([span(500, 501), span(0, 5), span(5, 10), span(10, 15)])
  expect schedule.start().span == span(500, 501)
  expect schedule.start().span == span(0, 15)
}

test "a latecomer joins a trip that covers it, even in a gap" {
  var schedule = schedule_of([span(0, 5), span(10, 20)])
  trip = schedule.start()
  for late in [span(0, 20), span(6, 9), span(19, 20)] { _ = schedule.submit(late, at(100)) }
  expect schedule.next_job(at(200)) == :idle
  expect tickets(schedule.deliver(trip.id)) == [0, 1, 2, 3, 4]
}

test "a latecomer that sticks out, or comes after the landing, needs its own trip" {
  var schedule = schedule_of([span(0, 20)])
  trip = schedule.start()
  _ = schedule.submit(span(15, 21), at(0))
  expect tickets(schedule.deliver(trip.id)) == [0]
  _ = schedule.submit(span(0, 1), at(0))
  expect schedule.start().span == span(15, 21)
  expect schedule.start().span == span(0, 1)
}
