// A batcher and a fake device, in simulated time. The tests see only what a user would.

import batcher { Batcher, Cause, Options, ReadError }
import sim
import tasks

pub data BadByte { at: Int }

BadByte is Shown {
  fn text(self) -> Text { "byte {@at} is bad" }
}

pub locked port Reads = Batcher<BadByte>

// Gaps of up to 9 bytes are read through.
pub const options = Options { trip_cost: 10ms, bytes_per_second: 1000, hold: 2ms }

pub const device_size = 10_000

pub locked port Device = FakeDevice { begin, end, trips, peak }

pub data FakeDevice {
  bad: List<Int> = [],
  seen: List<(Int, Int)> = [],
  under_way: Int = 0,
  most_under_way: Int = 0,
}

// Returns the first bad byte in the range, if there is one.
fn FakeDevice.begin(edit self, offset: Size, size: Size) -> Int? {
  @seen.push((offset, size))
  @under_way += 1
  @most_under_way = max(@most_under_way, @under_way)
  @bad.filter(at => offset <= at < offset + size).min()
}

fn FakeDevice.end(edit self) { @under_way -= 1 }

// Returns the offset and size of each trip, in the order that they began.
fn FakeDevice.trips(self) -> List<(Int, Int)> { @seen }

fn FakeDevice.peak(self) -> Int { @most_under_way }

// The bytes repeat after 251, so a large range is made by doubling.
pub fn contents(offset: Int, size: Size) -> List<u8> {
  var bytes = List.filled_by(min(size, 251), i => u8((offset + i) % 251))
  while bytes.size < size { bytes.append(copy bytes.first_items(size - bytes.size)) }
  bytes
}

// Takes 10 ms, and returns too few bytes at the device's end. If it's canceled, it fails
// at an odd offset, and at an even one it returns a buffer that it never filled.
pub fn fetch(offset: Size, size: Size) -> List<u8> fails BadByte {
  bad = Device.begin(offset, size)
  is_cut_short = tasks.sleep(10ms) is not :woke
  Device.end()
  if is_cut_short and offset % 2 == 1 { fail BadByte { at: -1 } }
  if is_cut_short { return List.filled(size, u8(255)) }
  if bad is some(at) { fail BadByte { at } }
  contents(offset, min(size, max(device_size - offset, 0)))
}

pub const disk_options = Options { trip_cost: 2ms, bytes_per_second: 200_000_000 }

// A trip for one page of 4 KiB reads 256 KiB.
pub const disk_reading_ahead = Options {
  ..disk_options,
  cache_bytes: 8 << 20,
  read_ahead_bytes: 258_048,
}

// Takes as long as `disk_options` say, on a device that has no end.
pub fn fetch_from_disk(offset: Size, size: Size) -> List<u8> fails BadByte {
  bad = Device.begin(offset, size)
  is_cut_short = tasks.sleep(2ms + 1us * (size / 200)) is not :woke
  Device.end()
  if is_cut_short { fail BadByte { at: -1 } }
  if bad is some(at) { fail BadByte { at } }
  contents(offset, size)
}

// The same, but a fetch that covers a bad byte takes a second to fail.
pub fn fetch_from_worn_disk(offset: Size, size: Size) -> List<u8> fails BadByte {
  fetch_or_fail_slowly(offset, size, 2ms + 1us * (size / 200))
}

// Takes `time`, or fails after a second if it covers a bad byte.
pub fn fetch_or_fail_slowly(offset: Size, size: Size, time: Duration) -> List<u8> fails BadByte {
  bad = Device.begin(offset, size)
  is_cut_short = tasks.sleep(if bad is none { time } else { 1s }) is not :woke
  Device.end()
  if is_cut_short { fail BadByte { at: -1 } }
  if bad is some(at) { fail BadByte { at } }
  contents(offset, size)
}

// One caller, which starts at some time after the test does.
pub data Ask { offset: Size, size: Size, at: Duration = 0s, patience: Duration = forever }

// What a caller got, and how long after the test's start. `exact` means just the right bytes.
pub type Got = exact | wrong_bytes | failed(Cause<BadByte>)

pub data Reply { got: Got, at: Duration }

pub fn call(ask: Ask) -> Reply {
  start = Clock.monotonic()
  _ = tasks.sleep(ask.at)
  got = tasks.limit_waits(ask.patience, () => read(ask.offset, ask.size))
  Reply { got, at: Clock.monotonic() - start }
}

pub fn read(offset: Size, size: Size) -> Got {
  bytes = batcher.read(Reads, offset, size) catch error {
    expect error.offset == offset and error.size == size
    return :failed(error.cause)
  }

  if bytes == contents(offset, size) { :exact } else { :wrong_bytes }
}

// Runs the callers beside the fetchers, and closes the batcher when the callers are done.
pub fn play_beside(asks: [Ask], run_fetchers: concurrent fn()) -> List<Reply> {
  (replies, _) = tasks.all(() => {
    all = tasks.map(asks, call)
    Reads.close()
    all
  }, run_fetchers)

  replies
}

// The same, with fetchers that call `fetch`.
pub fn play(asks: [Ask], fetchers: Size = 2) -> List<Reply> {
  play_beside(asks, () => tasks.each_index(fetchers, _ => serve()))
}

// A user's function may list its ports like this, so `serve` can't come to need another.
fn serve() uses tasks, Timer, Reads, Device { batcher.serve(Reads, fetch) }

// The same, with no delays but the hold and the device's, so that times are exact.
pub fn play_exactly(asks: [Ask], fetchers: Size = 2) -> List<Reply> {
  sim.set_max_delay(0ms)
  play(asks, fetchers)
}

pub fn exact(at: Duration) -> Reply { Reply { got: :exact, at } }

// Runs `work` in a unit of work that a panic stops after a while.
pub fn stop_after(time: Duration, work: concurrent fn()) {
  _ = tasks.isolated(() => tasks.all(work, () => {
    _ = tasks.sleep(time)
    panic("a bug elsewhere in the request")
  })) catch tasks.StopReport(_) {}
}

// Runs `work` in a unit of work, and starts it again whenever that's stopped.
pub fn keep_running(work: concurrent fn()) {
  loop {
    tasks.isolated(work) catch tasks.StopReport(_) { continue }
    return
  }
}
