// Gathers small reads from many threads into a few large trips to a slow device.
//
// Callers call `read`, and each fetcher calls `serve`. They meet in a Batcher, which a program
// shares through a port of its own, as in `locked port Reads = batcher.Batcher<DiskError>`.

pub module

must only panic explicitly

import tasks { EndWake, Notify, UnitId }
import ./core/backlog { Request, Ticket }
import ./core/merging { Policy }
import ./core/roster { Roster }
import ./core/schedule { Schedule, Trip, TripId }
import ./core/spans { Span }

pub data Options {
  // What the device takes for a trip, however small, and how fast it then reads. Together they
  // decide which gaps are read through.
  trip_cost: Duration,
  bytes_per_second: Int,

  // How long a read waits for company, if a fetcher is free.
  hold: Duration = 200us,

  // Merging stops at this size. A single read may be larger, and is then fetched whole.
  max_batch_bytes: Size = 1 << 20,
} where trip_cost >= 0s, bytes_per_second > 0, hold >= 0s

// Why a read has no bytes. The first three describe a trip for exactly the caller's range.
pub type Cause<E> =
  | device(E)         // The fetch failed with this.
  | wrong_size(Size)  // The fetch returned this many bytes, as it may at the device's end.
  | fetcher_stopped   // A panic or a limit stopped the fetcher's unit of work.
  | gave_up           // The caller was canceled, or passed its deadline.
  | closed            // The read came after `close`.

pub data ReadError<E> { offset: Size, size: Size, cause: Cause<E> }

ReadError<E: Shown> is Shown {
  fn text(self) -> Text {
    why = match @cause {
      :device(error) => "{error}"
      :wrong_size(size) => "the device returned {size}"
      :fetcher_stopped => "the fetcher was stopped"
      :gave_up => "the caller gave up"
      :closed => "the batcher is closed"
    }

    "can't read {@size} bytes at {@offset}: {why}"
  }
}

// Callers share a trip's bytes, and each copies out its own part after it has left the lock.
internal type Answer<E> = bytes(Frozen<List<u8>>, from: Size) | failed(Cause<E>)

// A panic or a limit can stop a caller while it waits, as in a server's request. It
// then never comes back to the batcher, so `on_stop` wakes a fetcher to clear up after it.
type Caller<E> { unit: UnitId, on_stop: EndWake, wake: Notify, answer: Answer<E>? = none }

// A trip's outcome is `interrupted` if its fetch was canceled, whatever the fetch then returned.
internal type Outcome<E> = bytes(Frozen<List<u8>>) | failed(Cause<E>) | interrupted

// What the batcher keeps for a trip that's under way and still needed.
type Fetcher { unit: UnitId, called_off: Notify }

internal type Job = fetch(Trip, called_off: Notify, helper: Notify?) | sleep(Duration) | idle | done

// E is the type that the fetch function fails with.
//
// On the usual path, a method doesn't wake a thread but returns its key. A thread that was woken
// under the lock would only wait for the lock. If a stop loses a wake, the clearing up makes it.
pub port type Batcher<E: Copy + Owned> {
  schedule: Schedule,
  callers: Map<Ticket, Caller<E>> = Map(),
  fetchers: Map<TripId, Fetcher> = Map(),

  // Fetchers are woken one at a time: one when a request arrives and no other is waiting, and
  // another whenever a fetcher starts a trip that leaves some behind.
  roster: Roster = Roster.new(),

  // They all wait on this as well, for rare news: a close, a stop, or a fetcher that has left.
  alarm: Notify,
  owners: Size,

  // What `tasks.end_wake_count` was when stopped callers and fetchers were last looked for.
  stops_seen: Int = 0,
}

// Returns a batcher that stays open until `close` has been called once for each of its `owners`. If
// every calling thread is an owner, the fetchers stop when the last of them is done.
pub fn new<E: Copy + Owned>(options: Options, owners: Size = 1) -> Batcher<E> uses tasks {
  require owners >= 1

  Options { trip_cost, bytes_per_second, hold, max_batch_bytes } = options
  policy = Policy { trip_cost, bytes_per_second, max_batch_bytes }
  Batcher { schedule: Schedule.new(policy, hold), alarm: Notify.new(), owners }
}

// Waits for `size` bytes at `offset`, and returns exactly those. To give up, put a deadline around
// the call, as with `tasks.limit_waits`, or cancel its task. An empty read succeeds at once.
pub fn read<E: Copy + Owned>(batcher: port Batcher<E>, offset: Size, size: Size) -> List<u8>
    fails ReadError<E> uses tasks {
  if size == 0 { return [] }
  match wait_for_answer(batcher, Span { start: offset, end: offset + size }) {
    :bytes(batch, from) => cut_out(batch, from, size)
    :failed(cause) => fail ReadError { offset, size, cause }
  }
}

fn wait_for_answer<E: Copy + Owned>(batcher: port Batcher<E>, span: Span) -> Answer<E> {
  if not tasks.may_wait() { return :failed(:gave_up) }
  wake = Notify.new()
  (ticket, fetcher) = batcher.submit(span, wake) else return :failed(:closed)
  if fetcher is some(key) { key.wake_all() }
  loop {
    // Nothing may wait between a call of the batcher and this, or a wake could be missed.
    is_giving_up = wake.wait() is not :woke
    if batcher.collect(ticket, is_giving_up) is some(answer) { return answer }
  }
}

fn cut_out(take batch: Frozen<List<u8>>, from: Size, size: Size) -> List<u8> {
  if from == 0 and size == batch.size { return batch.into_owned() }
  copy batch.slice(from, from + size) else panic("a trip covers each of its riders")
}

// Acts as one fetcher, which makes one trip at a time by calling `fetch(offset, size)`. Returns
// when the batcher is closed and has no reads left, or when this task is canceled.
//
// Once every caller on a trip has given up, the waits in `fetch` are canceled.
pub fn serve<E: Copy + Owned>(batcher: port Batcher<E>, fetch: fn(Size, Size) -> List<u8> fails E)
    uses tasks, Timer {
  alarm = batcher.alarm_key()
  on_stop = alarm.wake_one_at_end()
  wake = Notify.new()
  while tasks.may_wait() {
    match batcher.next_job(wake) {
      :fetch(trip, called_off, helper) => {
        if helper is some(key) { key.wake_all() }
        outcome = tasks.cancel_when(
          () => make_trip(trip.span, fetch),
          () => {
            _ = called_off.wait_until(() => not batcher.is_needed(trip.id))
          },
        )

        for caller in batcher.finish(trip, outcome) { caller.wake_all() }
      }

      // A Notify's own timeout is in whole milliseconds, which is longer than most holds.
      :sleep(time) => _ =
        tasks.cancel_on_wake(alarm, () => { tasks.cancel_on_wake(wake, () => Timer.sleep(time)) })
      :idle => _ = tasks.cancel_on_wake(alarm, () => wake.wait())
      :done => break
    }
  }

  // The others may be done too, or may have to take over a wake that this one was given.
  batcher.wake_every_fetcher()
  on_stop.cancel()
}

fn make_trip<E: Copy + Owned>(span: Span, fetch: fn(Size, Size) -> List<u8> fails E) -> Outcome<E> {
  offset = Size.of(span.start) else panic("a trip starts where a read does")
  size = Size.of(span.size()) else panic("a trip is one read, or fits max_batch_bytes")
  bytes = fetch(offset, size) catch error {
    return if tasks.is_canceled() { :interrupted } else { :failed(:device(error)) }
  }

  // A fetch that ignored its cancel may have returned a buffer that it never filled.
  if tasks.is_canceled() { return :interrupted }
  if bytes.size == size { :bytes(Frozen.of(bytes)) } else { :failed(:wrong_size(bytes.size)) }
}

// Says that one owner is done. Once they all are, new reads are refused. Those that were accepted
// are still answered, and are no longer held.
pub fn Batcher.close(edit self) uses tasks {
  if @is_closed() { return }
  @owners -= 1
  if @is_closed() { @wake_every_fetcher() }
}

fn Batcher.is_closed(self) -> Bool { @owners == 0 }

internal fn Batcher.alarm_key(self) -> Notify { @alarm }

// The fetchers that are still running put themselves back on the roster, so the others drop off it.
internal fn Batcher.wake_every_fetcher(edit self) uses tasks {
  @roster = Roster.new()
  @alarm.wake_all()
}

// Returns a ticket and any fetcher to wake, or none if the batcher is closed.
internal fn Batcher.submit(edit self, span: Span, wake: Notify) -> (Ticket, Notify?)?
    uses tasks, Clock {
  if @is_closed() { return none }
  had_waiting = @schedule.has_waiting()
  @clear_up_after_stops()  // Every fetcher may be busy, on trips that only stopped callers wanted.
  ticket = @schedule.submit(span, Clock.monotonic())
  @callers[ticket] = Caller { unit: tasks.current_unit(), on_stop: @alarm.wake_one_at_end(), wake }

  (ticket, if @schedule.has_waiting() and not had_waiting { @roster.pick() } else { none })
}

// Returns the caller's answer and forgets the caller, or returns none if it should go on waiting.
internal fn Batcher.collect(edit self, ticket: Ticket, is_giving_up: Bool) -> Answer<E>?
    uses tasks {
  caller = @callers.get(ticket) else panic("a caller collects one answer")
  if caller.answer is none and not is_giving_up { return none }
  @remove_caller(ticket) else :failed(:gave_up)
}

// Returns the caller's answer if it has one, and otherwise withdraws its request.
fn Batcher.remove_caller(edit self, ticket: Ticket) -> Answer<E>? {
  Caller { on_stop, answer, .. } = @callers.swap_remove(ticket) else panic("a caller leaves once")
  on_stop.cancel()
  if answer is none { @withdraw(ticket) }
  answer
}

fn Batcher.withdraw(edit self, ticket: Ticket) {
  id = @schedule.withdraw(ticket) else return
  fetcher = @fetchers.swap_remove(id) else panic("each trip has a fetcher")
  fetcher.called_off.wake_all()
}

internal fn Batcher.next_job(edit self, fetcher: Notify) -> Job uses tasks, Clock {
  @roster.remove(fetcher)
  @clear_up_after_stops()
  now = if @is_closed() { MonotonicTime.distant_future() } else { Clock.monotonic() }
  match @schedule.next_job(now) {
    :fetch(trip) => {
      called_off = Notify.new()
      @fetchers[trip.id] = Fetcher { unit: tasks.current_unit(), called_off }
      :fetch(trip, called_off, if @schedule.has_waiting() { @roster.pick() } else { none })
    }
    :wait_until(due) => if @roster.keep_time(fetcher) { :sleep(due - now) } else { :idle }

    // A trip that's under way may yet fail, and leave more to do.
    :idle => if @is_closed() and @schedule.is_empty() {
      :done
    } else {
      @roster.rest(fetcher)
      :idle
    }
  }
}

fn Batcher.clear_up_after_stops(edit self) {
  stops = tasks.end_wake_count()
  if stops == @stops_seen { return }
  @stops_seen = stops
  @wake_every_fetcher()
  gone = @callers.filter_map((key, caller) => if caller.unit.has_ended() { key } else { none })
  for ticket in gone { _ = @remove_caller(ticket) }

  // The range may be what stopped the fetcher, so the trip counts as failed and isn't just
  // repeated.
  lost = @fetchers.filter_map((key, fetcher) => if fetcher.unit.has_ended() { key } else { none })
  for id in lost {
    _ = @fetchers.swap_remove(id)
    _ = @fail_trip(id, :fetcher_stopped)
  }

  // That may have answered some, and a fetcher may have been stopped before it woke its callers.
  for _, caller in @callers {
    if caller.answer is not none { caller.wake.wake_all() }
  }
}

internal fn Batcher.is_needed(self, id: TripId) -> Bool { @fetchers.has(id) }

// Answers a trip's callers, and returns the keys that wake them. If it leaves retries, the fetcher
// that made it wakes another when it next asks for a job, or leaves.
internal fn Batcher.finish(edit self, trip: Trip, outcome: Outcome<E>) -> List<Notify> {
  _ = @fetchers.swap_remove(trip.id)
  match outcome {
    :bytes(bytes) => @schedule.deliver(trip.id).map(rider => {
      from = Size.of(rider.span.start - trip.span.start) else panic("a trip covers its riders")
      @answer(rider.ticket, :bytes(bytes, from))
    })
    :failed(cause) => @fail_trip(trip.id, cause)
    :interrupted => {
      @schedule.give_back(trip.id)
      []
    }
  }
}

fn Batcher.fail_trip(edit self, id: TripId, cause: Cause<E>) -> List<Notify> {
  @schedule.report_failure(id).map(rider => @answer(rider.ticket, :failed(cause)))
}

fn Batcher.answer(edit self, ticket: Ticket, take answer: Answer<E>) -> Notify {
  edit caller = @callers.get(ticket) else panic("a caller that leaves withdraws its request")
  caller.answer = answer
  caller.wake
}
