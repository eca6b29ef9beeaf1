// Trips that go on past the end of their batch.

import batcher { Options }
import sim
import tasks
import ./device { BadByte, Device, FakeDevice }
import ./rig { Ask, Reads, change, hold_and_trip, reading_ahead, run_exactly, time_read }

with Reads = batcher.new<BadByte>(reading_ahead), Device = FakeDevice {}

fn walk() {
  run_exactly(() => for offset in 0..50 by 10 { _ = time_read(offset, 10) })
}

test "extra bytes answer the next reads of a walk" {
  walk()
  expect Device.trips() == [(0, 40), (40, 40)]
  expect Reads.cached_bytes() == 80 and Reads.cache_hits() == 3
}

test "nothing is read ahead unless it's asked for and can be kept" {
  options = each(
    Options { ..reading_ahead, read_ahead_bytes: 0 },
    Options { ..reading_ahead, cache_bytes: 0 },
    Options { trip_cost: 10ms, bytes_per_second: 10_000, cache_bytes: 1000 },
  )

  with Reads = batcher.new<BadByte>(options) { walk() }
  expect Device.trips() == List.filled_by(5, i => (10 * i, 10))
}

test "extra bytes play no part in what merges" {
  run_exactly(() => _ = tasks.map([0, 50, 170], offset => time_read(offset, 10)))
  expect Device.trips() == [(0, 90), (170, 40)] and Reads.cached_bytes() == 130
}

test "extra bytes take less time than a trip"
    with Reads = batcher.new<BadByte>(Options { ..reading_ahead, read_ahead_bytes: 500 }) {
  run_exactly(() => _ = time_read(0, 10))
  expect Device.trips() == [(0, 109)]
}

test "extra bytes stop at max_batch_bytes"
    with Reads = batcher.new<BadByte>(Options { ..reading_ahead, max_batch_bytes: 25 }) {
  run_exactly(() => _ = [time_read(0, 10), time_read(100, 40), time_read(200, 25)])
  expect Device.trips() == [(0, 25), (100, 40), (200, 25)]
}

test "extra bytes stop at cache_bytes"
    with Reads = batcher.new<BadByte>(Options { ..reading_ahead, cache_bytes: 20 }) {
  run_exactly(() => _ = [time_read(0, 10), time_read(100, 21)])
  expect Device.trips() == [(0, 20), (100, 21)] and Reads.cached_bytes() == 20
}

test "cache_bytes limits the extra bytes, but not what merges"
    with Reads = batcher.new<BadByte>(Options { ..reading_ahead, cache_bytes: 20 }) {
  run_exactly(() => _ = tasks.map([0, 50], offset => time_read(offset, 10)))
  expect Device.trips() == [(0, 60)] and Reads.cached_bytes() == 0
}

test "extra bytes are read even if they're already kept" {
  run_exactly(() => _ = [time_read(10, 10), time_read(0, 10)])
  expect Device.trips() == [(10, 40), (0, 40)] and Reads.cached_bytes() == 50
}

test "a latecomer joins a trip whose extra bytes cover it" {
  run_exactly(() => {
    times = tasks.all(
      () => time_read(0, 10),
      () => time_read(30, 10, at: 4ms),
      () => time_read(35, 10, at: 4ms),
    )
    expect times == (hold_and_trip, hold_and_trip - 4ms, hold_and_trip)
  })

  expect Device.trips() == [(0, 40), (35, 40)]
  expect Reads.cached_bytes() == 75 and Reads.cache_hits() == 0
}

test "extra bytes that are reported during their trip aren't kept" {
  run_exactly(() => {
    _ = tasks.all(() => time_read(0, 10), () => change(20, 5, at: 2ms))
    expect Reads.cached_bytes() == 35
    expect time_read(25, 15) == 0s and time_read(20, 5) == hold_and_trip
  })

  expect Device.trips() == [(0, 40), (20, 35)] and Reads.cached_bytes() == 55
}

test "a latecomer doesn't join for extra bytes that were reported" {
  run_exactly(
    () => _ = tasks.all(
      () => time_read(0, 10),
      () => change(20, 5, at: 2ms),
      () => time_read(20, 5, at: 4ms),
    )
  )

  expect Device.trips() == [(0, 40), (20, 35)]
}

test "a trip that reads ahead is canceled when its callers have all given up" {
  run_exactly(
    () => expect rig.call(Ask { offset: 0, size: 10, patience: 5ms }).got == :failed(:gave_up)
  )
  expect Device.trips() == [(0, 40)] and Device.cancels() == 1 and Reads.cached_bytes() == 0
}

test "a trip goes on for a latecomer who wants only its extra bytes" {
  run_exactly(
    () => _ = tasks.all(
      () => rig.call(Ask { offset: 0, size: 10, patience: 5ms }),
      () => time_read(30, 10, at: 4ms),
    )
  )

  expect Device.trips() == [(0, 40)] and Device.cancels() == 0 and Reads.cached_bytes() == 40
}

test "a walk through 4 MiB in pages takes 16 trips"
    with Reads = batcher.new<BadByte>(rig.disk_reading_ahead), Device = copy device.disk {
  rig.run_beside(
    () => for page in 0..1024 { expect rig.read(page * 4096, 4096) is :exact },
    () => rig.serve_with(2),
  )

  expect Device.trips() == List.filled_by(16, i => (i << 18, 1 << 18))
  expect Reads.cache_hits() == 1008
}
