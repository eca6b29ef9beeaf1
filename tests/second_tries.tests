// A range whose fetcher is stopped gets one more try.

import batcher
import sim
import tasks
import ./device { BadByte, Device, FakeDevice }
import ./rig { Ask, Reads, Reply, exact, keep_running, stop_after }

const options = batcher.Options { trip_cost: 20ms, bytes_per_second: 200_000_000 }

with Reads = batcher.new<BadByte>(options), Device = FakeDevice { trip_time: 20ms }

// Runs `work` in a unit of work that's stopped at each of these times, and started again at once.
fn run_with_stops(times: [Duration], work: concurrent fn()) {
  start = Clock.monotonic()
  for time in times {
    // A panic in `work` may stop it sooner.
    while Clock.monotonic() < start + time { stop_after(start + time - Clock.monotonic(), work) }
  }

  keep_running(work)
}

fn play_with_stops(asks: [Ask], stops: [Duration]) -> List<Reply> {
  sim.allow_panics(stops.size)
  sim.set_max_delay(0ms)
  rig.play_beside(asks, () => run_with_stops(stops, rig.serve))
}

fn stopped(at: Duration) -> Reply { Reply { got: :failed(:fetcher_stopped), at } }

const ask = Ask { offset: 100, size: 10 }

test "one unrelated stop doesn't fail a read, which is tried again with no second hold" {
  expect play_with_stops([ask], stops: [10ms]) == [exact(30ms)]
  expect Device.trips() == [(100, 10), (100, 10)]
}

test "a device's error on the second try is final"
    with Device = FakeDevice { trip_time: 20ms, bad: [105] } {
  expect rig.outcomes(play_with_stops([ask], stops: [10ms]))
    == [:failed(:device(BadByte { at: 105 }))]
  expect Device.trips() == [(100, 10), (100, 10)]
}

test "a second stop fails latecomers too, and a later read starts afresh" {
  replies = play_with_stops([ask, Ask { ..ask, at: 15ms }, Ask { ..ask, at: 40ms }], stops: [
    10ms,
    25ms,
    50ms,
  ])
  expect replies == [stopped(25ms), stopped(25ms), exact(70ms)]
  expect Device.trips() == List.filled(4, (100, 10))
}

test "a second try goes ahead of new reads" {
  expect play_with_stops([ask, Ask { offset: 9000, size: 5, at: 2ms }], stops: [10ms])
    == [exact(30ms), exact(50ms)]
}

test "a range that always panics gets two trips, and fails only its own caller"
    with Reads = batcher.new<BadByte>(rig.disk_options),
      Device = FakeDevice { ..device.disk, deadly: 12 } {
  sim.allow_panics(4)
  sim.set_max_delay(0ms)
  asks = List.filled_by(4, i => Ask { offset: 5 * i, size: 5 })
  replies = rig.play_beside(asks, () => tasks.each_index(2, _ => keep_running(rig.serve)))
  expect rig.outcomes(replies) == [:exact, :exact, :failed(:fetcher_stopped), :exact]
  expect Device.trips().count(trip => trip == (10, 5)) == 2
}

test "500 good reads all get their bytes, though the fetchers are stopped every 50 ms"
    with Reads = batcher.new<BadByte>(rig.disk_options), Device = copy device.disk {
  stops = List.filled_by(20, i => 50ms * (i + 1))
  sim.allow_panics(2 * stops.size)
  sim.set_max_delay(0ms)
  asks = List.filled_by(500, i => Ask { offset: i << 21, size: 10, at: 2ms * i })
  replies =
    rig.play_beside(asks, () => tasks.each_index(2, _ => { run_with_stops(stops, rig.serve) }))

  expect replies.count(reply => reply.got is not :exact) == 0
}

type Block = Size where it <= 2
type Tick = Int where 0 <= it <= 8
type Count = Size where 1 <= it <= 2

// Ranges are made of blocks of five bytes, so that they're often the same. A tick is 10 ms.
data Reader { first: Block, blocks: Count, at: Tick, patience: Tick? }

type Readers = List<Reader> where 1 <= it.size <= 5
type Stops = List<Tick> where it.size <= 4

fn Reader.ask(self) -> Ask {
  patience = @patience.map(ticks => 10ms * ticks) else forever
  Ask { offset: 5 * @first, size: 5 * @blocks, at: 10ms * @at, patience }
}

test "a read fails only after two trips for its range were stopped, whatever stops them" (
  readers: Readers,
  stops: Stops,
  units: Count,
  fetchers_each: Count,
)
    with Reads = batcher.new<BadByte>(batcher.Options { ..options, hold: 10ms }),
      Device = FakeDevice { trip_time: 30ms, deadly: 12 } {
  sim.allow_panics(units * stops.size + 4 * readers.size)
  sim.set_max_delay(0ms)

  // Each stop is a different time past its tick, so none comes just as a fetch begins or returns.
  ticks = stops.sorted()
  times = List.filled_by(ticks.size, i => 10ms * ticks[i] + 1ms * (i + 1))
  asks = readers.map(reader => reader.ask())
  replies = rig.play_beside(asks, () => tasks.each_index(units, _ => run_with_stops(times, () => {
    rig.serve_with(fetchers_each)
  })))

  for i, reply in replies {
    Ask { offset, size, patience, .. } = asks[i]
    is_deadly = offset <= 12 < offset + size
    match reply.got {
      :exact => expect not is_deadly
      :failed(:fetcher_stopped) => {
        expect Device.unfinished().count(trip => trip == (offset, size)) >= 2
        expect is_deadly or stops.size >= 2
      }
      else => expect reply.got == :failed(:gave_up) and reply.at == asks[i].at + patience
    }
  }
}
