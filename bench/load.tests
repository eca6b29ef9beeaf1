// The benchmark's workloads, made smaller and run in simulated time, where the counts and delays
// don't depend on the machine. Waits are rounded up to milliseconds there, so the device is 50
// times slower, and takes exactly one for each block.

import sim

fn small(pattern: Pattern, threads: Size, bad_byte: Int? = none) -> Workload {
  sim.set_max_delay(0ms)
  model = Model { trip_cost: 100ms, bytes_per_second: 1000 * read_size, bad_byte }
  Workload { name: "", pattern, threads, reads_each: 4, model, hold: 10ms }
}

test "a shared scan takes one trip for each round of reads" {
  measured = batched(small(:scan(from: 0), 32))
  expect measured.usage == Usage { trips: 4, bytes: 4 * 32 * read_size }
  expect measured.percentile(100) * 4 < direct(small(:scan(from: 0), 32)).percentile(50)
}

test "reads in a hot region take a tenth of the trips" {
  expect batched(small(:within(1 << 19), 32)).usage.trips <= 4 * 32 / 10
}

test "a bad byte still leaves most trips saved" {
  expect batched(small(:within(1 << 19), 32, bad_byte: 77_777)).usage.trips <= 4 * 32 / 3
}

test "reads that can't be merged are delayed by no more than the hold" {
  load = small(anywhere, each(1, 4, 32))
  (with_batcher, without) = (batched(load), direct(load))
  expect with_batcher.usage == without.usage
  expect with_batcher.percentile(100) <= without.percentile(100) + load.hold
}

test "a hot region that's kept costs the device under half the bytes" {
  load = Workload { ..small(:within(1 << 16), 32), reads_each: 8 }
  expect batched(Workload { ..load, cache_bytes: 1 << 17 }).usage.bytes * 2
    < batched(load).usage.bytes
}

test "reading ahead saves a walk's trips, and only adds bytes to scattered ones" {
  (pattern, trips) = each((Pattern.scan(from: 0), 1), (anywhere, 4))
  load = Workload { ..small(pattern, 1), cache_bytes: 1 << 17, read_ahead_bytes: 3 * read_size }
  expect batched(load).usage == Usage { trips, bytes: trips * 4 * read_size }
}
