// Trips with extra bytes that fail, are stopped or are made again.

import batcher
import sim
import tasks
import ./device { BadByte, Device, FakeDevice, device_size }
import ./rig { Ask, Got, Reads, Reply, outcomes, play_exactly, reading_ahead }

with Reads = batcher.new<BadByte>(reading_ahead), Device = FakeDevice { bad: [25] }

const first = Ask { offset: 0, size: 10 }
const bad: Got = :failed(:device(BadByte { at: 25 }))

test "a bad byte among the extra ones fails nobody, and later reads still read ahead" {
  expect outcomes(play_exactly([first, Ask { offset: 100, size: 10, at: 50ms }]))
    == [:exact, :exact]
  expect Device.trips() == [(0, 40), (0, 10), (100, 40)] and Reads.cached_bytes() == 50
}

test "a read's error comes from a trip for just its own range" {
  expect outcomes(play_exactly([Ask { offset: 20, size: 10 }])) == [bad]
  expect Device.trips() == [(20, 40), (20, 10)]
}

test "extra bytes past the device's end fail nobody" {
  (left, got) = each((39, Got.exact), (10, Got.exact), (4, Got.failed(:wrong_size(4))))
  offset = device_size - left
  expect outcomes(play_exactly([Ask { offset, size: 10 }])) == [got]
  expect Device.trips() == [(offset, 40), (offset, 10)]
}

test "the halves of a failed batch don't read ahead into each other" {
  asks = [first, Ask { offset: 10, size: 10 }, Ask { offset: 20, size: 10 }]
  expect outcomes(play_exactly(asks)) == [:exact, :exact, bad]
  expect Device.trips().sorted() == [(0, 10), (0, 60), (10, 10), (10, 20), (20, 10)]
}

test "a latecomer fails only if the extra bytes that it wants are bad" {
  asks = [first, Ask { offset: 24, size: 2, at: 4ms }, Ask { offset: 30, size: 10, at: 4ms }]
  expect outcomes(play_exactly(asks)) == [:exact, bad, :exact]
}

test "a latecomer who wants the whole trip gets its error" {
  expect outcomes(play_exactly([first, Ask { offset: 0, size: 40, at: 4ms }])) == [:exact, bad]
  expect Device.trips() == [(0, 40), (0, 10)]
}

test "a panic fails a read only after two trips for just its own range" {
  sim.allow_panics(3)
  deadly = each(15, 5)
  with Device = FakeDevice { deadly, trip_time: 0s } {
    replies = rig.play_beside([first], () => rig.keep_running(rig.serve))
    if deadly == 15 {
      expect replies[0].got is :exact and Device.trips() == [(0, 40), (0, 10)]
    } else {
      expect replies[0].got is :failed(:fetcher_stopped)
      expect Device.trips() == [(0, 40), (0, 10), (0, 10)]
    }
  }
}

// One fetcher is canceled after a while, and another takes over.
fn play_with_cancel(asks: [Ask], after: Duration) -> List<Reply> {
  sim.set_max_delay(0ms)
  rig.play_beside(asks, () => {
    tasks.limit_waits(after, rig.serve)
    rig.serve()
  })
}

test "a canceled fetcher's trip is made again only as far as its last latecomer" {
  (late, again) = each((100, (100, 10)), (120, (100, 30)), (130, (100, 40)))
  asks = [Ask { offset: 100, size: 10 }, Ask { offset: late, size: 10, at: 3ms }]
  expect outcomes(play_with_cancel(asks, after: 5ms)) == [:exact, :exact]
  expect Device.trips() == [(100, 40), again]
}

test "a canceled retry is made again with no extra bytes" {
  expect outcomes(play_with_cancel([first], after: 15ms)) == [:exact]
  expect Device.trips() == [(0, 40), (0, 10), (0, 10)]
}

test "trips that are stopped together are made again with no extra bytes"
    with Device = FakeDevice { deadly: 25, trip_time: 20ms, fault_time: 10ms } {
  sim.allow_panics(1)
  sim.set_max_delay(0ms)
  replies = rig.play_beside(
    [first, Ask { offset: 900, size: 10 }],
    () => rig.keep_running(() => rig.serve_with(2)),
  )
  expect outcomes(replies) == [:exact, :exact]
  expect Device.trips().sorted() == [(0, 10), (0, 40), (900, 10), (900, 40)]
}

test "a fetcher that's restarted every 500 ms doesn't go back to a slow extra byte"
    with Reads = batcher.new<BadByte>(rig.disk_reading_ahead),
      Device = FakeDevice { ..device.disk, bad: [200_000], fault_time: 1s } {
  sim.set_max_delay(0ms)
  asks = [
    Ask { offset: 0, size: 4096, at: 10ms, patience: 5s },
    Ask { offset: 50_000_000, size: 4096, at: 20ms, patience: 5s },
  ]

  replies = rig.play_beside(asks, () => for _ in 0..10 { tasks.limit_waits(500ms, rig.serve) })

  expect replies.all(reply => reply.got is :exact and reply.at <= 600ms)
  expect Device.trips() == [(0, 262_144), (0, 4096), (50_000_000, 262_144)]
}
