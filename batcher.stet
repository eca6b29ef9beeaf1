// Gathers small reads from many threads into a few large trips to a slow device.
//
// Callers call `read`, and each fetcher calls `serve`. They meet in a Batcher, which a program
// shares through a port of its own, as in `locked port Reads = batcher.Batcher<DiskError>`.

pub module

part callers, state, stops

must only panic explicitly

import tasks { EndWake, Notify, UnitId }
import ./core/backlog { Request, Ticket }
import ./core/cache { Cache, Hit }
import ./core/trip_rules
import ./core/haul { Haul, Loans, Part }
import ./core/planning { Policy }
import ./core/pacer { Pacer }
import ./core/roster { Roster, Wait }
import ./core/schedule { Change, Schedule, Trip, TripId }
import ./core/spans { Span }

pub data Options {
  // What the device takes for a trip, however small, and how fast it then reads. Together they
  // decide which gaps are read through.
  trip_cost: Duration,
  bytes_per_second: Int,

  // How long a read waits for company, if a fetcher is free.
  hold: Duration = 200us,

  // Merging stops at this size. A single read may be larger. It's then fetched whole, on a trip
  // that carries only reads of at least half its size.
  max_batch_bytes: Size = 1 << 20,

  // How many of the bytes that trips bring back are kept, to answer later reads with no trip. Their
  // bookkeeping isn't counted. They count against a fetcher's memory limit (see README.md).
  cache_bytes: Size = 0,

  // How far a trip goes on past its batch, so that those bytes are kept too. It reads only as many
  // as take less time than a trip, and leave it within `max_batch_bytes` and `cache_bytes`. They
  // may be past the device's end. A trip that's made again, for any reason, has none.
  read_ahead_bytes: Size = 0,
} where trip_cost >= 0s, bytes_per_second > 0, hold >= 0s

// Why a read has no bytes. The first three describe a trip for exactly the caller's range.
pub type Cause<E> =
  | device(E)         // The fetch failed with this.
  | wrong_size(Size)  // The fetch returned this many bytes, as it may at the device's end.
  | fetcher_stopped   // A panic or a limit stopped the fetcher's unit of work, on two trips.
  | gave_up           // The caller was canceled, or passed its deadline.
  | closed            // The read came after `close`.

pub data ReadError<E> { offset: Size, size: Size, cause: Cause<E> }

ReadError<E: Shown> is Shown {
  fn text(self) -> Text {
    why = match @cause {
      :device(error) => "{error}"
      :wrong_size(size) => "the device returned {size} bytes"
      :fetcher_stopped => "the fetcher was stopped"
      :gave_up => "the caller gave up"
      :closed => "the batcher is closed"
    }

    "can't read {@size} bytes at {@offset}: {why}"
  }
}

// Returns a batcher that stays open until `close` has been called once for each of its `owners`. If
// every calling thread is an owner, the fetchers stop when the last of them is done.
pub fn new<E: Copy + Owned>(options: Options, owners: Size = 1) -> Batcher<E> uses tasks {
  require owners >= 1
  claim result.owners == owners and result.cache.limit == options.cache_bytes
  claim result.schedule.policy == Policy {
    trip_cost: options.trip_cost,
    bytes_per_second: options.bytes_per_second,
    max_batch_bytes: options.max_batch_bytes,
    cache_bytes: options.cache_bytes,
    read_ahead_bytes: options.read_ahead_bytes,
  }

  Options { trip_cost, bytes_per_second, hold, max_batch_bytes, cache_bytes, read_ahead_bytes } =
    options
  policy = Policy { trip_cost, bytes_per_second, max_batch_bytes, cache_bytes, read_ahead_bytes }
  cache = Cache.new(cache_bytes)
  Batcher { schedule: Schedule.new(policy, hold), cache, alarm: Notify.new(), owners }
}

// Waits for `size` bytes at `offset`, and returns exactly those. To give up, put a deadline around
// the call, as with `tasks.limit_waits`, or cancel its task. An empty read succeeds at once, and so
// does one whose bytes are all kept.
pub fn read<E: Copy + Owned>(batcher: port Batcher<E>, offset: Size, size: Size) -> List<u8>
    fails ReadError<E> uses tasks {
  // The bytes are those of an answer for this very range, and an error names that range.
  claim succeeds or fails ReadError { offset, size, .. }
  claim succeeds or any wait_for_answer<E>(span: span) returned :failed(cause) {
    span.start == offset and span.end == offset + size and fails ReadError { cause, .. }
  }

  claim if succeeds {
    if size == 0 {
      result.size == 0
    } else {
      any wait_for_answer<E>(span: span) returned :bytes(part) {
        span.start == offset and span.end == offset + size and result == part.bytes()
      }
    }
  }

  if size == 0 { return [] }
  match wait_for_answer(batcher, Span { start: offset, end: offset + size }) {
    :bytes(part) => part.into_bytes()
    :failed(cause) => fail ReadError { offset, size, cause }
  }
}

fn wait_for_answer<E: Copy + Owned>(batcher: port Batcher<E>, span: Span) -> Answer<E> {
  if not tasks.may_wait() { return :failed(:gave_up) }
  wake = Notify.new()
  ticket = match batcher.submit(span, wake) {
    :refused => return :failed(:closed)
    :kept(hit) => return :bytes(Part.of(copy_kept_bytes(hit)))
    :taken(ticket, to_wake) => {
      if to_wake is some(key) { key.wake_all() }
      ticket
    }
  }

  loop {
    // Nothing may wait between a call of the batcher and this, or a wake could be missed.
    is_giving_up = wake.wait() is not :woke
    if batcher.collect(ticket, is_giving_up) is some(answer) { return answer }
  }
}

// A long copy lets the thread's other tasks run. The read has been answered, so after a cancel it's
// finished in one go, as a task that kept on yielding then would be stopped.
fn copy_kept_bytes(hit: Hit) -> List<u8> {
  var may_yield = true
  hit.copy_bytes(() => if may_yield { may_yield = tasks.yield_now() })
}

// Acts as one fetcher, which makes one trip at a time by calling `fetch(offset, size)`. Returns
// when the batcher is closed and has no reads left, or when this task is canceled.
//
// `fetch` has to return all of the bytes or fail, and should limit its own time if the device can
// hang. Once every caller on a trip has given up or been stopped, its waits are canceled. Being
// late doesn't cancel it, but has other trips read only what's wanted of its range (see README.md).
//
// A unit of work must serve only one batcher. Otherwise a panic in one's fetch can fail good reads
// of the other, which has no way to tell whose it was.
//
// So as not to oversleep, the fetcher polls for up to `max_poll` as each hold or trip is due to
// end. Pass 0s to save that processor time.
pub fn serve<E: Copy + Owned>(
  batcher: port Batcher<E>,
  fetch: fn(Size, Size) -> List<u8> fails E,
  max_poll: Duration = 200us,
) uses tasks, Timer {
  require max_poll >= 0s

  alarm = batcher.alarm_key()
  on_stop = alarm.wake_one_at_end()
  wake = Notify.new()
  var pacer = Pacer.new(max_poll), loans = Loans.new()
  while tasks.may_wait() {
    match batcher.next_job(wake) {
      :fetch(errand, to_wake) => {
        if to_wake is some(key) { key.wake_all() }
        outcome = tasks.cancel_when_with(
          edit pacer,
          () => make_trip(batcher, errand.trip, errand.may_be_kept, fetch),
          (edit lent) => wait_until_unneeded(batcher, errand, alarm, edit lent),
        )

        for key in batcher.finish(errand.trip, outcome) { key.wake_all() }
        if outcome is :bytes(haul) { loans.add(haul) }
      }
      :wait(:keep_time(due)) => tasks.cancel_on_wake(alarm, () => {
        tasks.cancel_on_wake(wake, () => pacer.wait_until(due, () => batcher.now()))
      })
      :wait(:stand_by(time)) => _ = tasks.cancel_on_wake(alarm, () => wake.wait(time))
      :wait(:sleep) => _ = tasks.cancel_on_wake(alarm, () => wake.wait())
      :done => break
    }
  }

  // The others may be done too, or may have to take over a wake that this one was given.
  batcher.wake_every_fetcher()
  on_stop.cancel()
}

// Runs beside a fetch, and has the thread awake when that's expected to end.
fn wait_until_unneeded<E: Copy + Owned>(
  batcher: port Batcher<E>,
  errand: Errand,
  alarm: Notify,
  edit pacer: Pacer,
) {
  // This lets the fetch go first, so the rest is done while the device works.
  if tasks.sleep(0s) is not :woke or not batcher.check_trip(errand.trip.id) { return }
  tasks.cancel_on_wake(
    alarm,
    () => tasks.cancel_on_wake(
      errand.called_off,
      () => pacer.be_awake_at(errand.due_back, () => batcher.now()),
    ),
  )

  while not tasks.is_canceled() and batcher.check_trip(errand.trip.id) {
    _ = tasks.cancel_on_wake(alarm, () => errand.called_off.wait())
  }
}

fn make_trip<E: Copy + Owned>(
  batcher: port Batcher<E>,
  trip: Trip,
  may_be_kept: Bool,
  fetch: fn(Size, Size) -> List<u8> fails E,
) -> Outcome<E> {
  claim before call_fetch(offset: at, size: count) {
    at == trip.span.start and at + count == trip.span.end
  }

  claim if result is :bytes(haul) {
    haul.trip == trip.span and last call_fetch returned bytes and bytes == haul.whole.value
  }

  // A trip fails only if its fetch failed, or returned the wrong number of bytes.
  claim if result is :failed(cause) {
    match cause {
      :device(_) => call_fetch failed _
      :wrong_size(count) =>
        count != trip.span.size() and last call_fetch returned bytes and bytes.size == count
      else => false
    }
  }

  offset = Size.of(trip.span.start) else panic("a trip starts where a read does")
  size = Size.of(trip.span.size()) else panic("a trip is one read, or fits max_batch_bytes")
  bytes = call_fetch(fetch, offset, size) catch error {
    return if tasks.is_canceled() { :interrupted } else { :failed(:device(error)) }
  }

  // A fetch that ignored its cancel may have returned a buffer that it never filled.
  if tasks.is_canceled() { return :interrupted }
  if bytes.size != size { return :failed(:wrong_size(bytes.size)) }
  var haul = Haul.new(trip.span, bytes, () => batcher.riders_on(trip.id))
  if may_be_kept { haul.cut_to_keep(batcher.fresh_parts_of(trip)) }
  :bytes(haul)
}

// A claim can't name a closure's calls, so each goes through this.
fn call_fetch<E>(fetch: fn(Size, Size) -> List<u8> fails E, offset: Size, size: Size) -> List<u8>
    fails E {
  fetch(offset, size)
}

// Says that a write of `size` bytes at `offset` has finished. A read that begins after this call
// gets none of them from a fetch that began before it. A read that began earlier may get old bytes,
// new ones or a mix. It never waits for the device or fails, even after `close`.
pub fn Batcher.report_change(edit self, offset: Size, size: Size) {
  // It drops the kept bytes in its range and no others, and is on record for the trips under way.
  claim every byte: Int {
    @cache.at(byte) == if offset <= byte < offset + size { none } else { (old @cache).at(byte) }
  }

  claim if size == 0 {
    identical(self, old self)
  } else {
    @schedule.changes
      == old @schedule.changes + [
        Change {
          span: Span { start: offset, end: offset + size },
          next_ticket: old @schedule.next_ticket,
          next_trip: old @schedule.next_trip,
        },
      ]
  }

  // The harm to rule out: it never fails a read, takes one off its trip or calls a trip off.
  claim every ticket: Ticket { @leaves_alone(old self, ticket) }
  claim every id: TripId { @schedule.is_needed(id) == (old @schedule).is_needed(id) }

  if size == 0 { return }
  span = Span { start: offset, end: offset + size }
  @cache.forget(span)
  @schedule.report_change(span)
}

// Returns how many bytes are kept now.
pub fn Batcher.cached_bytes(self) -> Size {
  claim result <= @cache.limit

  @cache.size()
}

// Returns how many reads have been answered by kept bytes. Empty reads don't count.
pub fn Batcher.cache_hits(self) -> Size { @cache.hits }

// Says that one owner is done. Once they all are, new reads are refused. Those that were accepted
// are still answered, and are no longer held. It counts calls, so each owner should make just one.
pub fn Batcher.close(edit self) uses tasks {
  claim @owners == max(old @owners - 1, 0) and @is_closed() == (old @owners <= 1)

  if @is_closed() { return }
  @owners -= 1
  if @is_closed() { @wake_every_fetcher() }
}
