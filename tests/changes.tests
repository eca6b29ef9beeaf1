// Reports of bytes that have changed, and the trips that are under way when they come.

import batcher
import sim
import tasks
import ./device { BadByte }
import ./rig { Reads }
import ./store { FakeStore, Store, change, hold_and_trip, read, run }

with Reads = store.new_batcher(cache_bytes: 0), Store = FakeStore {}

test "a trip takes no more latecomers that touch a change, and still takes others" {
  run(() => {
    _ = tasks.all(
      () => read(0, 50),
      () => change(20, 5, at: 2ms),
      () => read(0, 20, at: 4ms),
      () => read(24, 4, at: 4ms),
    )

    expect Store.trips() == [(0, 50), (24, 4)] and Store.cancels() == 0
  })
}

test "a read after a change doesn't wait for the trip that has the old bytes"
    with Store = FakeStore { first_trip: 30ms } {
  run(() => {
    (first, _, second) =
      tasks.all(() => read(0, 10), () => change(0, 10, at: 2ms), () => read(0, 10, at: 4ms))
    expect first == 31ms and second == hold_and_trip
    expect Store.trips() == [(0, 10), (0, 10)]
  })
}

test "those who are turned away merge, and their trip is shared as usual" {
  run(() => {
    _ = tasks.all(
      () => read(0, 50),
      () => change(20, 10, at: 2ms),
      () => tasks.map([18, 27], offset => read(offset, 4, at: 4ms)),
      () => read(22, 5, at: 7ms),
    )

    expect Store.trips() == [(0, 50), (18, 13)]
  })
}

test "an empty report, or one beside a trip, turns nobody away" {
  (offset, size) = each((20, 0), (0, 10), (50, 1 << 56), (1 << 56, 1 << 56))
  run(() => {
    _ = tasks.all(
      () => read(10, 40),
      () => {
        _ = tasks.sleep(2ms)
        Reads.report_change(offset, size)
        read(10, 40)
      },
    )

    expect Store.trips() == [(10, 40)]
  })
}

test "a retry that starts after a report is shared as usual"
    with Store = FakeStore { bad_byte: 12 } {
  run(() => {
    _ = tasks.all(
      () => tasks.map([0, 15], offset => read(offset, 10)),
      () => {
        _ = tasks.sleep(5ms)
        Reads.report_change(0, 25)
        read(15, 10, at: 10ms)
      },
    )

    expect Store.trips() == [(0, 25), (0, 10), (15, 10)]
  })
}

test "reports of the whole device, however often, cancel nothing and delay nobody" {
  run(() => {
    _ = tasks.all(
      () => for _ in 0..3 { expect read(0, 10) == hold_and_trip },
      () => for _ in 0..40 {
        Reads.report_change(0, 1 << 56)
        _ = tasks.sleep(1ms)
      },
    )

    expect Store.trips().size == 3 and Store.cancels() == 0
  })
}

fn fetch_and_panic(offset: Size, size: Size) -> List<u8> fails BadByte {
  _ = store.fetch(offset, size)
  Reads.report_change(offset, size)
  panic("the range can't be decoded")
}

test "a report neither counts as a stop nor clears one" {
  sim.allow_panics(2)
  _ = tasks.all(
    () => {
      expect rig.read(0, 10) == :failed(:fetcher_stopped)
      Reads.close()
    },
    () => rig.keep_running(() => batcher.serve(Reads, fetch_and_panic)),
  )

  expect Store.trips() == [(0, 10), (0, 10)]
}
