// Bytes that are kept, and what makes them go.

import batcher
import sim
import tasks
import ./device { BadByte, Device, FakeDevice }
import ./rig { Ask, Reads, change, exact, hold_and_trip, keeping, run_exactly, time_read }

with Reads = batcher.new<BadByte>(keeping(cache_bytes: 100)), Device = FakeDevice {}

// Makes reads one after another, and says of each whether it was answered at once.
fn are_instant(ranges: [(Size, Size)]) -> List<Bool> {
  ranges.map(((offset, size)) => time_read(offset, size) == 0s)
}

test "kept bytes answer a read, even from a gap or from several trips" {
  is_keeping = each(true, false)
  with Reads = batcher.new<BadByte>(keeping(cache_bytes: if is_keeping { 100 } else { 0 })) {
    run_exactly(() => {
      _ = tasks.map([0, 15], offset => time_read(offset, 10))
      expect are_instant([(8, 10), (25, 10), (20, 10), (30, 10)])
        == [is_keeping, false, is_keeping, false]
      expect time_read(3, 0) == 0s
    })

    if is_keeping {
      expect Device.trips() == [(0, 25), (25, 10), (30, 10)]
      expect Reads.cached_bytes() == 40 and Reads.cache_hits() == 2
    } else {
      expect Device.trips() == [(0, 25), (8, 10), (25, 10), (20, 10), (30, 10)]
      expect Reads.cached_bytes() == 0 and Reads.cache_hits() == 0
    }
  }
}

test "the trip that was used longest ago makes room, but not for one that can't fit"
    with Reads = batcher.new<BadByte>(keeping(cache_bytes: 30)) {
  run_exactly(() => {
    expect are_instant([(0, 10), (100, 10), (200, 10), (0, 5), (300, 10)])
      == [false, false, false, true, false]
    expect are_instant([(500, 31), (0, 10), (200, 10), (300, 10)]) == [false, true, true, true]
    expect are_instant([(100, 10)]) == [false] and Reads.cached_bytes() == 30
    expect are_instant([(100, 10), (200, 10), (300, 10), (0, 10)]) == [true, true, true, false]
  })
}

test "a waiting read isn't answered by bytes that come to be kept after it began"
    with Reads =
      batcher.new<BadByte>(batcher.Options { ..rig.wide_gaps, hold: 1ms, cache_bytes: 1000 }) {
  asks = [(0, 0ms), (10, 3ms), (900, 5ms), (2000, 6ms), (5, 7ms)].map(((offset, at)) => Ask {
    offset,
    size: 10,
    at,
  })

  // All of the last read's bytes are kept from 14 ms on.
  expect rig.play_exactly(asks) == [11ms, 14ms, 21ms, 24ms, 31ms].map(exact)
  expect Device.trips() == [(0, 10), (10, 10), (900, 10), (2000, 10), (5, 10)]
  expect Reads.cached_bytes() == 40 and Reads.cache_hits() == 0
}

test "a read that's only partly kept saves nothing from being dropped"
    with Reads =
      batcher.new<BadByte>(batcher.Options { ..rig.wide_gaps, hold: 1ms, cache_bytes: 20 }) {
  expect run_exactly(() => are_instant([(0, 10), (100, 10), (5, 10), (100, 10)]))
    == [false, false, false, true]
  expect Device.trips() == [(0, 10), (100, 10), (5, 10)]
  expect Reads.cached_bytes() == 20 and Reads.cache_hits() == 1
}

test "a report drops the kept bytes in its range, and no others" {
  run_exactly(() => {
    _ = time_read(0, 50)
    change(20, 5)
    expect Reads.cached_bytes() == 45
    change(5, 0)
    expect Reads.cached_bytes() == 45
    expect are_instant([(0, 20), (25, 25), (18, 4)]) == [true, true, false]
    expect Device.trips() == [(0, 50), (18, 4)] and Reads.cached_bytes() == 47
  })
}

test "a trip keeps all but the bytes that were reported while it was under way" {
  run_exactly(() => {
    _ = tasks.all(
      () => time_read(0, 50),
      () => change(20, 5, at: 2ms),
      () => time_read(0, 20, at: 4ms),
      () => time_read(24, 4, at: 4ms),
    )

    expect Device.trips() == [(0, 50), (24, 4)] and Device.cancels() == 0
    expect Reads.cached_bytes() == 46 and time_read(20, 4) == hold_and_trip
  })
}

test "a slow trip's old bytes don't replace a quicker one's new bytes"
    with Device = FakeDevice { first_trip_time: 30ms } {
  run_exactly(() => {
    (first, _, second, third) = tasks.all(
      () => time_read(0, 10),
      () => change(0, 10, at: 2ms),
      () => time_read(0, 10, at: 4ms),
      () => time_read(0, 10, at: 40ms),
    )

    expect [first, second, third] == [31ms, hold_and_trip, 0s]
    expect Device.trips() == [(0, 10), (0, 10)]
  })
}

test "a trip that's larger than the limit keeps nothing, however little of it is fresh" {
  run_exactly(() => {
    _ = tasks.all(() => time_read(0, 101), () => change(0, 90, at: 2ms))
    expect Reads.cached_bytes() == 0
  })
}

test "a failed trip keeps nothing and drops nothing, and its retries are kept"
    with Device = FakeDevice { bad: [12] } {
  run_exactly(() => {
    got = tasks.map([0, 5, 10, 15], offset => rig.read(offset, 5))
    expect got is [:exact, :exact, :failed(:device(_)), :exact] and Reads.cached_bytes() == 15
    before = Device.trips()
    expect are_instant([(0, 10), (10, 2)]) == [true, false]
    expect rig.read(10, 5) is :failed(:device(_))
    expect Device.trips() == before + [(10, 2), (10, 5)] and Reads.cached_bytes() == 17
  })
}

test "a canceled trip keeps nothing, and kept bytes need no fetcher until the batcher is closed"
    with Reads = batcher.new<BadByte>(keeping(cache_bytes: 100), owners: 2) {
  sim.set_max_delay(0ms)
  _ = tasks.all(
    () => tasks.limit_waits(40ms, () => rig.serve_with(2)),
    () => {
      expect rig.call(Ask { offset: 0, size: 10, patience: 5ms }).got == :failed(:gave_up)
      _ = tasks.sleep(15ms)
      expect Reads.cached_bytes() == 0 and time_read(0, 10) == hold_and_trip
    },
  )

  expect Device.cancels() == 1 and time_read(0, 10) == 0s
  Reads.close()
  expect time_read(0, 10) == 0s
  Reads.close()
  expect rig.read(0, 10) == :failed(:closed) and Reads.cached_bytes() == 10
  Reads.report_change(0, 1_000_000_000_000)
  expect Reads.cached_bytes() == 0 and Reads.cache_hits() == 2
}

test "a trip that's stopped, or comes back short, keeps nothing and drops nothing"
    with Reads = batcher.new<BadByte>(keeping(cache_bytes: 20)) {
  sim.allow_panics(2)
  rig.run_beside(
    () => {
      _ = time_read(0, 10)
      expect rig.read(5, 15) == :failed(:fetcher_stopped)
      expect rig.read(5, 16) == :failed(:wrong_size(3))
      expect Reads.cached_bytes() == 10 and time_read(0, 10) == 0s
    },
    () => rig.keep_running(() => batcher.serve(Reads, (offset, size) => {
      if size == 15 { panic("the range can't be decoded") }
      device.fetch(offset, if size == 16 { 3 } else { size })
    })),
  )
}

test "a caller that's out of time gives up even on kept bytes, and can still report" {
  run_exactly(() => {
    _ = time_read(0, 10)
    tasks.limit_waits(0s, () => {
      expect rig.read(0, 10) == :failed(:gave_up)
      Reads.report_change(0, 4)
    })

    expect Reads.cached_bytes() == 6 and Reads.cache_hits() == 0
  })
}
