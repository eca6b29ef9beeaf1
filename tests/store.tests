// A device that can be written, for the tests of reports and kept bytes.

import batcher
import sim
import tasks
import ./device { BadByte }
import ./rig { Reads }

pub locked port Store = FakeStore { begin, note_cancel, write, bytes_at, trips, cancels }

pub data FakeStore {
  bytes: List<u8> = device.contents(0, 1000),
  bad_byte: Int? = none,
  first_trip: Duration = 10ms,  // The others take 10 ms.
  seen: List<(Int, Int)> = [],
  canceled: Int = 0,
}

// Returns what the trip will bring, and how long that will take.
fn FakeStore.begin(edit self, offset: Size, size: Size) -> (List<u8>?, Duration) {
  @seen.push((offset, size))
  is_bad = @bad_byte is some(at) and offset <= at < offset + size
  bytes = if is_bad { none } else { some(@bytes_at(offset, size)) }
  (bytes, if @seen.size == 1 { @first_trip } else { 10ms })
}

fn FakeStore.note_cancel(edit self) { @canceled += 1 }

// Adds one to each byte in the range.
fn FakeStore.write(edit self, offset: Size, size: Size) {
  for edit byte in @bytes[offset..offset + size] { byte = byte +% 1 }
}

fn FakeStore.bytes_at(self, offset: Size, size: Size) -> List<u8> {
  copy @bytes[offset..offset + size]
}

// Returns the offset and size of each trip, in the order that they began.
fn FakeStore.trips(self) -> List<(Int, Int)> { @seen }

fn FakeStore.cancels(self) -> Int { @canceled }

// Brings the bytes that the device had when the trip began.
pub fn fetch(offset: Size, size: Size) -> List<u8> fails BadByte {
  (bytes, time) = Store.begin(offset, size)
  if tasks.sleep(time) is not :woke { Store.note_cancel() }
  bytes else fail BadByte { at: offset }
}

// Gaps of up to 9 bytes are read through. A test's timers round the hold up to 1 ms.
pub fn new_batcher(
  cache_bytes: Size,
  owners: Size = 1,
  read_ahead_bytes: Size = 0,
) -> batcher.Batcher<BadByte> {
  options = batcher.Options {
    trip_cost: 10ms,
    bytes_per_second: 1000,
    cache_bytes,
    read_ahead_bytes,
  }

  batcher.new<BadByte>(options, owners)
}

// Gaps of up to 99 bytes are read through.
pub const reading_ahead = batcher.Options {
  trip_cost: 10ms,
  bytes_per_second: 10_000,
  cache_bytes: 1000,
  read_ahead_bytes: 30,
}

// Runs `work` beside two fetchers, with no delays but the hold and the device's.
pub fn run(work: concurrent fn()) {
  sim.set_max_delay(0ms)
  _ = tasks.all(
    () => {
      work()
      Reads.close()
    },
    () => tasks.each_index(2, _ => batcher.serve(Reads, fetch)),
  )
}

// Writes a range after a while, and reports it.
pub fn change(offset: Size, size: Size, at: Duration = 0s) {
  _ = tasks.sleep(at)
  Store.write(offset, size)
  Reads.report_change(offset, size)
}

// Reads a range after a while, and returns how long the read took. It has to get the bytes that the
// device had when it began.
pub fn read(offset: Size, size: Size, at: Duration = 0s) -> Duration {
  _ = tasks.sleep(at)
  (start, expected) = (Clock.monotonic(), Store.bytes_at(offset, size))
  expect batcher.read(Reads, offset, size) == expected
  Clock.monotonic() - start
}

// How long a read takes if it has a trip of its own.
pub const hold_and_trip = 11ms
