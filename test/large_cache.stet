// Keeps 100,000 separate ranges, and then one of 256 MiB, and reads that much ahead. Prints how
// long each kind of call takes. A wrong answer or count panics.

import batcher
import cores
import random
import tasks
import ../bench/device
import ./checked { Failed, Reads }

const ranges = 100_000
const size = 100
const large = 256 << 20

// No gap is read through.
fn new_batcher(cache_bytes: Size, owners: Size) -> batcher.Batcher<Failed> {
  options = batcher.Options { trip_cost: 0s, bytes_per_second: 1, hold: 0s, cache_bytes }
  batcher.new<Failed>(options, owners)
}

fn check_counts(bytes: Size, hits: Size) {
  if Reads.cached_bytes() != bytes or Reads.cache_hits() != hits { panic("a count is wrong") }
}

fn time(name: Str, calls: Size, call: fn(Size)) {
  var order = List.filled_by(calls, i => i), rng = random.new(1)
  rng.shuffle(edit order)
  start = Clock.monotonic()
  for i in order { call(i) }
  Console.print("{name}: {(Clock.monotonic() - start).micros() * 1000 / calls} ns each")
}

fn keep_many_ranges() {
  time("a trip", ranges, i => checked.read(i * 1000, size))
  time("a trip that drops another", ranges, i => checked.read(i * 1000 + 500, size))
  time("a kept read", ranges, i => checked.read(i * 1000 + 500, size))
  check_counts(ranges * size, hits: ranges)
  time("a report that splits a range", ranges, i => Reads.report_change(i * 1000 + 550, 1))
  check_counts(ranges * (size - 1), hits: ranges)
  time("a report of the whole device", 1, _ => Reads.report_change(0, 1 << 56))
  check_counts(0, hits: ranges)
}

// The first thread reads all of the range again and again, and the second reads a little of it.
fn share_a_large_range(thread: Int) {
  if thread == 0 {
    checked.read(0, large)
    time("a kept read of 256 MiB", 4, _ => checked.read(0, large))
    time("a report inside it", ranges, i => Reads.report_change(size + i * 2000, 1))
    if Reads.cached_bytes() != large - ranges { panic("a count is wrong") }
    return
  }

  while Reads.cached_bytes() == 0 { _ = Timer.sleep(1ms) }
  var slowest = 0s, is_whole = true
  while is_whole {
    start = Clock.monotonic()
    checked.read(0, size)
    is_whole = Reads.cached_bytes() == large
    slowest = max(slowest, Clock.monotonic() - start)
    _ = Timer.sleep(100us)
  }

  Console.print("the slowest small read beside the large ones: {slowest}")
}

// A large read's copying takes many milliseconds, so another task has time for some small reads.
fn share_a_thread() {
  checked.read(0, large)
  _ = tasks.all(
    () => {
      _ = batcher.read(Reads, 0, large) catch _ { panic("a read failed") }
      if Reads.cache_hits() != 1 + 3 { panic("a large read held up its thread") }
    },
    () => for _ in 0..3 {
      _ = tasks.sleep(0s)
      checked.read(0, size)
    },
  )
}

// The deadline passes during the copying, which is too late to matter.
fn outlast_a_deadline() {
  tasks.isolated(
    () => tasks.limit_waits(50ms, () => checked.read(0, large))
  ) catch tasks.StopReport(_) {
    panic("the read was stopped")
  }
}

// Runs `work` on some threads, beside a fetcher that has its own.
fn run(threads: Size, work: concurrent fn(Int)) {
  cores.each(threads + 1, thread => if thread < threads {
    work(thread)
    Reads.close()
  } else {
    batcher.serve(Reads, device.contents)
  })
}

// Only `cache_bytes` holds back the extra bytes.
const far_ahead = batcher.Options {
  trip_cost: 1s,
  bytes_per_second: 1 << 56,
  max_batch_bytes: 1 << 56,
  cache_bytes: large,
  read_ahead_bytes: 1 << 56,
}

fn read_far_ahead() {
  time("a trip that reads 256 MiB ahead", 1, _ => checked.read(0, size))
  checked.read(0, large)
  check_counts(large, hits: 1)
}

fn main() {
  with Reads = new_batcher(ranges * size, owners: 1) { run(1, _ => keep_many_ranges()) }
  with Reads = new_batcher(large, owners: 2) { run(2, share_a_large_range) }
  with Reads = new_batcher(large, owners: 1) {
    run(1, _ => {
      share_a_thread()
      outlast_a_deadline()
    })
  }

  with Reads = batcher.new<Failed>(far_ahead) { run(1, _ => read_far_ahead()) }
}
