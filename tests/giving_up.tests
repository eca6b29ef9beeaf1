import batcher
import sim
import tasks
import ./device { BadByte, Device, FakeDevice }
import ./rig { Ask, Reads, Reply, exact, play_exactly }

with Reads = batcher.new<BadByte>(rig.options), Device = FakeDevice {}

fn gave_up(at: Duration) -> Reply { Reply { got: :failed(:gave_up), at } }

test "a fetch goes on for a latecomer after the caller who started it gives up" {
  asks = [Ask { offset: 0, size: 50, patience: 6ms }, Ask { offset: 10, size: 5, at: 4ms }]
  expect play_exactly(asks) == [gave_up(6ms), exact(12ms)]
  expect Device.trips() == [(0, 50)]
}

test "a fetch that nobody needs is canceled, which frees its fetcher" {
  offset = each(0, 1)
  asks = [
    Ask { offset, size: 50, patience: 4ms },
    Ask { offset: 10, size: 5, patience: 6ms },
    Ask { offset: 900, size: 5 },
  ]

  expect play_exactly(asks, fetchers: 1) == [gave_up(4ms), gave_up(6ms), exact(16ms)]
}

test "a caller that gives up while it's held costs no trip" {
  asks = [Ask { offset: 0, size: 5, patience: 1ms }, Ask { offset: 5, size: 5, at: 20ms }]
  expect play_exactly(asks) == [gave_up(1ms), exact(32ms)]
  expect Device.trips() == [(5, 5)]
}

test "a canceled fetcher's trip is made again by another, and nobody sees its result" {
  sim.set_max_delay(0ms)
  offset = each(0, 1)
  replies = rig.play_beside(
    [Ask { offset, size: 5 }],
    () => _ = tasks.all(
      () => tasks.limit_waits(5ms, rig.serve),
      () => {
        _ = tasks.sleep(3ms)
        rig.serve()
      },
    ),
  )

  expect replies == [exact(15ms)]
  expect Device.trips() == [(offset, 5), (offset, 5)]
}

test "another fetcher takes over from one that's canceled while it times a hold" {
  sim.set_max_delay(0ms)
  (replies, _) = tasks.all(
    () => play_exactly([Ask { offset: 0, size: 5, at: 5ms }], fetchers: 1),
    () => {
      _ = tasks.sleep(1ms)  // It waits last, so it's the one that the read wakes.
      tasks.limit_waits(each(3ms, 4ms, 5ms), rig.serve)
    },
  )

  expect replies == [exact(17ms)]
}

test "a fetch that's needed is never canceled, however overdue it is" {
  sim.set_max_delay(0ms)
  asks = [Ask { offset: 0, size: 5 }, Ask { offset: 5, size: 5, patience: 1m }]
  replies = rig.play_beside(asks, () => batcher.serve(Reads, (offset, size) => {
    expect tasks.sleep(24h) is :woke
    device.fetch(offset, size)
  }))

  expect replies == [exact(24h + 12ms), gave_up(1m)]
}
