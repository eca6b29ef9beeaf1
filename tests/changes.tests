// Reports of bytes that have changed, and the trips that are under way when they come.

import batcher
import sim
import tasks
import ./device { BadByte, Device, FakeDevice }
import ./rig { Reads, change, hold_and_trip, run_exactly, time_read }

with Reads = batcher.new<BadByte>(rig.keeping(cache_bytes: 0)), Device = FakeDevice {}

test "a trip takes no more latecomers that touch a change, and still takes others" {
  run_exactly(() => {
    _ = tasks.all(
      () => time_read(0, 50),
      () => change(20, 5, at: 2ms),
      () => time_read(0, 20, at: 4ms),
      () => time_read(24, 4, at: 4ms),
    )

    expect Device.trips() == [(0, 50), (24, 4)] and Device.cancels() == 0
  })
}

test "a read after a change doesn't wait for the trip that has the old bytes"
    with Device = FakeDevice { first_trip_time: 30ms } {
  run_exactly(() => {
    (first, _, second) = tasks.all(
      () => time_read(0, 10),
      () => change(0, 10, at: 2ms),
      () => time_read(0, 10, at: 4ms),
    )
    expect first == 31ms and second == hold_and_trip
    expect Device.trips() == [(0, 10), (0, 10)]
  })
}

test "those who are turned away merge, and their trip is shared as usual" {
  run_exactly(() => {
    _ = tasks.all(
      () => time_read(0, 50),
      () => change(20, 10, at: 2ms),
      () => tasks.map([18, 27], offset => time_read(offset, 4, at: 4ms)),
      () => time_read(22, 5, at: 7ms),
    )

    expect Device.trips() == [(0, 50), (18, 13)]
  })
}

test "an empty report, or one beside a trip, turns nobody away" {
  (offset, size) = each((20, 0), (0, 10), (50, 1 << 56), (1 << 56, 1 << 56))
  run_exactly(() => {
    _ = tasks.all(
      () => time_read(10, 40),
      () => {
        _ = tasks.sleep(2ms)
        Reads.report_change(offset, size)
        time_read(10, 40)
      },
    )

    expect Device.trips() == [(10, 40)]
  })
}

test "a retry that starts after a report is shared as usual"
    with Device = FakeDevice { bad: [12] } {
  run_exactly(() => {
    _ = tasks.all(
      () => tasks.map([0, 15], offset => time_read(offset, 10)),
      () => {
        _ = tasks.sleep(5ms)
        Reads.report_change(0, 25)
        time_read(15, 10, at: 10ms)
      },
    )

    expect Device.trips() == [(0, 25), (0, 10), (15, 10)]
  })
}

test "reports of the whole device, however often, cancel nothing and delay nobody" {
  run_exactly(() => {
    _ = tasks.all(
      () => for _ in 0..3 { expect time_read(0, 10) == hold_and_trip },
      () => for _ in 0..40 {
        Reads.report_change(0, 1 << 56)
        _ = tasks.sleep(1ms)
      },
    )

    expect Device.trips().size == 3 and Device.cancels() == 0
  })
}

test "a report neither counts as a stop nor clears one" with Device = FakeDevice { deadly: 5 } {
  sim.allow_panics(2)
  rig.run_beside(
    () => expect rig.read(0, 10) == :failed(:fetcher_stopped),
    () => rig.keep_running(() => batcher.serve(Reads, (offset, size) => {
      Reads.report_change(offset, size)
      device.fetch(offset, size)
    })),
  )

  expect Device.trips() == [(0, 10), (0, 10)]
}
