// A range whose fetcher is stopped gets one more try.

import batcher
import sim
import tasks
import ./rig { Ask, BadByte, Device, FakeDevice, Reads, Reply, exact, keep_running, stop_after }

const options = batcher.Options { trip_cost: 20ms, bytes_per_second: 200_000_000 }

with Reads = batcher.new<BadByte>(options), Device = FakeDevice {}

// Takes 20 ms.
fn fetch(offset: Size, size: Size) -> List<u8> fails BadByte {
  bytes = rig.fetch(offset, size)
  _ = tasks.sleep(10ms)
  bytes
}

// Runs `work` in a unit of work that's stopped at each of these times, and started again at once.
fn run_with_stops(times: [Duration], work: concurrent fn()) {
  start = Clock.monotonic()
  for time in times { stop_after(start + time - Clock.monotonic(), work) }
  work()
}

fn play(asks: [Ask], stops: [Duration]) -> List<Reply> {
  sim.allow_panics(stops.size)
  sim.set_max_delay(0ms)
  rig.play_beside(asks, () => run_with_stops(stops, () => batcher.serve(Reads, fetch)))
}

fn stopped(at: Duration) -> Reply { Reply { got: :failed(:fetcher_stopped), at } }

const ask = Ask { offset: 100, size: 10 }

test "one unrelated stop doesn't fail a read, which is tried again with no second hold" {
  expect play([ask], stops: [10ms]) == [exact(30ms)]
  expect Device.trips() == [(100, 10), (100, 10)]
}

test "a device's error on the second try is final" with Device = FakeDevice { bad: [105] } {
  expect play([ask], stops: [10ms]).map(reply => reply.got)
    == [:failed(:device(BadByte { at: 105 }))]
  expect Device.trips() == [(100, 10), (100, 10)]
}

test "a second stop fails latecomers too, and a later read starts afresh" {
  replies = play([ask, Ask { ..ask, at: 15ms }, Ask { ..ask, at: 40ms }], stops: [10ms, 25ms, 50ms])
  expect replies == [stopped(25ms), stopped(25ms), exact(70ms)]
  expect Device.trips() == List.filled(4, (100, 10))
}

test "a second try goes ahead of new reads" {
  expect play([ask, Ask { offset: 9000, size: 5, at: 2ms }], stops: [10ms])
    == [exact(30ms), exact(50ms)]
}

test "a range that always panics gets two trips, and fails only its own caller"
    with Reads = batcher.new<BadByte>(rig.disk_options) {
  sim.allow_panics(4)
  sim.set_max_delay(0ms)
  asks = List.filled_by(4, i => Ask { offset: 5 * i, size: 5 })
  replies = rig.play_beside(asks, () => tasks.each_index(2, _ => keep_running(() => {
    batcher.serve(Reads, (offset, size) => {
      bytes = rig.fetch_from_disk(offset, size)
      if offset <= 12 < offset + size { panic("byte 12 can't be decoded") }
      bytes
    })
  })))

  expect replies.map(reply => reply.got) == [:exact, :exact, :failed(:fetcher_stopped), :exact]
  expect Device.trips().count(trip => trip == (10, 5)) == 2
}

test "500 good reads all get their bytes, though the fetchers are stopped every 50 ms"
    with Reads = batcher.new<BadByte>(rig.disk_options) {
  stops = List.filled_by(20, i => 50ms * (i + 1))
  sim.allow_panics(2 * stops.size)
  sim.set_max_delay(0ms)
  asks = List.filled_by(500, i => Ask { offset: i << 21, size: 10, at: 2ms * i })
  replies = rig.play_beside(asks, () => tasks.each_index(2, _ => {
    run_with_stops(stops, () => batcher.serve(Reads, rig.fetch_from_disk))
  }))

  expect replies.count(reply => reply.got is not :exact) == 0
}
