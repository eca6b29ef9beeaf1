// What only shows from inside. The tests in tests/ use the package as its users do.

data Broken {}

fn new_batcher(cache_bytes: Size = 0) -> Batcher<Broken> {
  new<Broken>(Options { trip_cost: 10ms, bytes_per_second: 1000, hold: 0s, cache_bytes })
}

fn Batcher.ask(edit self, start: Size, end: Size) -> Ticket {
  :taken(ticket, _) =
    @submit(Span { start, end }, Notify.new()) else panic("it's closed, or the bytes are kept")
  ticket
}

fn Batcher.start(edit self) -> Trip {
  :fetch(errand, _) = @next_job(Notify.new()) else panic("no trip is due")
  errand.trip
}

test "a caller that's woken too early goes on waiting, and one that gives up late is answered" {
  var batcher = new_batcher()
  ticket = batcher.ask(0, 2)
  expect batcher.collect(ticket, is_giving_up: false) is none
  trip = batcher.start()
  expect batcher.finish(trip, :bytes(Haul.new(trip.span, [7, 8], () => []))).size == 1
  expect batcher.collect(ticket, is_giving_up: true) is some(:bytes(part))
    and part.into_bytes() == [7, 8]
}

test "nothing is kept for callers who have left, at whatever stage" {
  var batcher = new_batcher()
  retried = [batcher.ask(0, 5), batcher.ask(5, 10)]
  expect batcher.finish(batcher.start(), :failed(:device(Broken {}))).is_empty()
  called_off = batcher.start()
  held = batcher.ask(100, 105)
  for ticket in [retried[0], retried[1], held] {
    expect batcher.collect(ticket, is_giving_up: true) is some(:failed(:gave_up))
  }

  expect batcher.finish(called_off, :interrupted).is_empty()
  _ = tasks.sleep(1s)  // A fetcher only stands by at first.
  expect batcher.next_job(Notify.new()) is :wait(:sleep)
  expect batcher.callers.is_empty() and batcher.fetches.is_empty() and batcher.schedule.is_empty()
}

test "a trip that leaves retries wakes the sleeping fetchers, without waiting for its own to ask" {
  var batcher = new_batcher()
  _ = [batcher.ask(0, 5), batcher.ask(5, 10)]
  trip = batcher.start()
  _ = tasks.sleep(1s)
  expect batcher.next_job(Notify.new()) is :wait(:sleep)
  outcome = each(Outcome<Broken>.interrupted, Outcome<Broken>.failed(:device(Broken {})))
  expect batcher.finish(trip, outcome) == [batcher.alarm]
}

fn Batcher.haul_of(self, trip: Trip) -> Haul {
  var haul = Haul.new(trip.span, List.filled(trip.span.size(), u8(7)), () => [])
  haul.cut_to_keep(@fresh_parts_of(trip))
  haul
}

test "a report that comes between the cutting and the landing still counts" {
  var batcher = new_batcher(cache_bytes: 100)
  _ = batcher.ask(0, 10)
  trip = batcher.start()
  haul = batcher.haul_of(trip)
  batcher.report_change(4, 2)
  expect batcher.finish(trip, :bytes(haul)).size == 1 and batcher.cached_bytes() == 8
}

test "a trip that's called off as it lands keeps nothing, since reports no longer reach it" {
  var batcher = new_batcher(cache_bytes: 100)
  ticket = batcher.ask(0, 10)
  trip = batcher.start()
  haul = batcher.haul_of(trip)
  expect batcher.collect(ticket, is_giving_up: true) is some(:failed(:gave_up))
  expect batcher.finish(trip, :bytes(haul)).is_empty() and batcher.cached_bytes() == 0
}
