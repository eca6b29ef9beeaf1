// Gathers small reads from many threads into a few large trips to a slow device.
//
// Callers call `read`, and each fetcher calls `serve`. They meet in a Batcher, which a program
// shares through a port of its own, as in `locked port Reads = batcher.Batcher<DiskError>`.

pub module

must only panic explicitly

import tasks { Notify }
import ./core/backlog { Request, Ticket }
import ./core/merging { Policy }
import ./core/schedule { Schedule, Trip, TripId }
import ./core/spans { Span }

pub data Options {
  // What the device takes for a trip, however small, and how fast it then reads. Together they
  // decide which gaps are read through.
  trip_cost: Duration,
  bytes_per_second: Int,

  // How long a read waits for company, if a fetcher is free.
  hold: Duration = 200us,

  // Merging stops at this size. A single read may be larger, and is then fetched whole.
  max_batch_bytes: Size = 1 << 20,
} where trip_cost >= 0s, bytes_per_second > 0, hold >= 0s

// Why a read has no bytes. The first two describe a trip for exactly the caller's range.
pub type Cause<E> =
  | device(E)         // The fetch failed with this.
  | wrong_size(Size)  // The fetch returned this many bytes, as it may at the device's end.
  | gave_up           // The caller was canceled, or passed its deadline.
  | closed            // The read came after `close`.

pub data ReadError<E> { offset: Size, size: Size, cause: Cause<E> }

ReadError<E: Shown> is Shown {
  fn text(self) -> Text {
    why = match @cause {
      :device(error) => "{error}"
      :wrong_size(size) => "the device returned {size}"
      :gave_up => "the caller gave up"
      :closed => "the batcher is closed"
    }

    "can't read {@size} bytes at {@offset}: {why}"
  }
}

// Callers share a trip's bytes, and each copies out its own part after it has left the lock.
internal type Answer<E> = bytes(Frozen<List<u8>>, from: Size) | failed(Cause<E>)

type Caller<E> { wake: Notify, answer: Answer<E>? = none }

internal type Job = fetch(Trip) | sleep(Duration) | idle | done

// E is the type that the fetch function fails with.
pub port type Batcher<E: Copy + Owned> {
  schedule: Schedule,
  callers: Map<Ticket, Caller<E>> = Map(),

  // Fetchers wait on this, and are woken one at a time: one when a request arrives and no other is
  // waiting, and another whenever a fetcher starts a trip that leaves some behind.
  has_work: Notify,
  is_closed: Bool = false,
}

pub fn new<E: Copy + Owned>(options: Options) -> Batcher<E> uses tasks {
  Options { trip_cost, bytes_per_second, hold, max_batch_bytes } = options
  policy = Policy { trip_cost, bytes_per_second, max_batch_bytes }
  Batcher { schedule: Schedule.new(policy, hold), has_work: Notify.new() }
}

// Waits for `size` bytes at `offset`, and returns exactly those. To give up, put a deadline around
// the call, as with `tasks.limit_waits`, or cancel its task. An empty read succeeds at once.
pub fn read<E: Copy + Owned>(batcher: port Batcher<E>, offset: Size, size: Size) -> List<u8>
    fails ReadError<E> uses tasks {
  if size == 0 { return [] }
  match wait_for_answer(batcher, Span { start: offset, end: offset + size }) {
    :bytes(batch, from) => cut_out(batch, from, size)
    :failed(cause) => fail ReadError { offset, size, cause }
  }
}

fn wait_for_answer<E: Copy + Owned>(batcher: port Batcher<E>, span: Span) -> Answer<E> {
  if not tasks.may_wait() { return :failed(:gave_up) }
  wake = Notify.new()
  ticket = batcher.submit(span, wake) else return :failed(:closed)
  loop {
    // Nothing may wait between a call of the batcher and this, or a wake could be missed.
    is_giving_up = wake.wait() is not :woke
    if batcher.collect(ticket, is_giving_up) is some(answer) { return answer }
  }
}

fn cut_out(take batch: Frozen<List<u8>>, from: Size, size: Size) -> List<u8> {
  if from == 0 and size == batch.size { return batch.into_owned() }
  copy batch.slice(from, from + size) else panic("a trip covers each of its riders")
}

// Acts as one fetcher, which makes one trip at a time by calling `fetch(offset, size)`. Returns
// when the batcher is closed and has no reads left, or when this task is canceled.
pub fn serve<E: Copy + Owned>(batcher: port Batcher<E>, fetch: fn(Size, Size) -> List<u8> fails E)
    uses tasks, Timer {
  has_work = batcher.work_signal()
  while tasks.may_wait() {
    match batcher.next_job() {
      :fetch(trip) => make_trip(batcher, trip, fetch)

      // A Notify's own timeout is in whole milliseconds, which is longer than most holds.
      :sleep(time) => _ = tasks.cancel_on_wake(has_work, () => Timer.sleep(time))
      :idle => _ = has_work.wait()
      :done => break
    }
  }

  // The others may be done too, or may have to take over a wake that this one was given.
  has_work.wake_all()
}

fn make_trip<E: Copy + Owned>(
  batcher: port Batcher<E>,
  trip: Trip,
  fetch: fn(Size, Size) -> List<u8> fails E,
) {
  offset = Size.of(trip.span.start) else panic("a trip starts where a read does")
  size = Size.of(trip.span.size()) else panic("a trip is one read, or fits max_batch_bytes")
  bytes = fetch(offset, size) catch error {
    batcher.report_failure(trip.id, :device(error))
    return
  }

  if bytes.size == size {
    batcher.deliver(trip, Frozen.of(bytes))
  } else {
    batcher.report_failure(trip.id, :wrong_size(bytes.size))
  }
}

// Refuses new reads. Those that were accepted are still answered, and are no longer held.
pub fn Batcher.close(edit self) uses tasks {
  @is_closed = true
  @has_work.wake_all()
}

internal fn Batcher.work_signal(self) -> Notify { @has_work }

// Returns none if the batcher is closed.
internal fn Batcher.submit(edit self, span: Span, wake: Notify) -> Ticket? uses tasks, Clock {
  if @is_closed { return none }
  had_waiting = @schedule.has_waiting()
  ticket = @schedule.submit(span, Clock.monotonic())
  @callers[ticket] = Caller { wake }
  if @schedule.has_waiting() and not had_waiting { @has_work.wake_one() }
  ticket
}

// Returns the caller's answer and forgets the caller, or returns none if it should go on waiting.
internal fn Batcher.collect(edit self, ticket: Ticket, is_giving_up: Bool) -> Answer<E>? {
  caller = @callers.swap_remove(ticket) else panic("a caller collects one answer")
  if caller.answer is not none { return take caller.answer }
  if not is_giving_up {
    @callers[ticket] = caller
    return none
  }

  _ = @schedule.withdraw(ticket)
  :failed(:gave_up)
}

internal fn Batcher.next_job(edit self) -> Job uses tasks, Clock {
  now = if @is_closed { MonotonicTime.distant_future() } else { Clock.monotonic() }
  match @schedule.next_job(now) {
    :fetch(trip) => {
      if @schedule.has_waiting() { @has_work.wake_one() }
      :fetch(trip)
    }
    :wait_until(due) => :sleep(due - now)

    // A trip that's under way may yet fail, and leave more to do.
    :idle => if @is_closed and @schedule.is_empty() { :done } else { :idle }
  }
}

internal fn Batcher.deliver(edit self, trip: Trip, bytes: Frozen<List<u8>>) uses tasks {
  for rider in @schedule.deliver(trip.id) {
    from = Size.of(rider.span.start - trip.span.start) else panic("a trip covers its riders")
    @answer(rider.ticket, :bytes(bytes, from))
  }
}

internal fn Batcher.report_failure(edit self, id: TripId, cause: Cause<E>) uses tasks {
  for rider in @schedule.report_failure(id) { @answer(rider.ticket, :failed(cause)) }
}

fn Batcher.answer(edit self, ticket: Ticket, take answer: Answer<E>) {
  edit caller = @callers.get(ticket) else panic("a caller that leaves withdraws its request")
  caller.answer = answer
  caller.wake.wake_all()
}
