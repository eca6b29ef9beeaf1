// Reads that are larger than `max_batch_bytes`, and who may share their trips.

import batcher
import sim
import tasks
import ./device { BadByte, Device, FakeDevice }
import ./rig { Ask, Reads, Reply }

const mib = 1 << 20

with Reads = batcher.new<BadByte>(rig.disk_options), Device = copy device.disk

// As `rig.play_exactly` does, but each fetcher has a unit of work.
fn play_in_units(asks: [Ask], fetchers: Size = 2) -> List<Reply> {
  sim.set_max_delay(0ms)
  rig.play_beside(asks, () => tasks.each_index(fetchers, _ => tasks.isolated(rig.serve)))
}

fn are_exact(replies: [Reply]) -> Bool { replies.all(reply => reply.got is :exact) }

const small_latecomer = Ask { offset: mib, size: 4096, at: 10ms }

test "a small read doesn't wait for a huge one that covers it" {
  replies = play_in_units([Ask { offset: 0, size: 256 * mib }, small_latecomer])
  expect Device.trips() == [(0, 256 * mib), (mib, 4096)]
  expect are_exact(replies)

  // It waits for just its own hold and trip. A test's timers round each up to a whole millisecond.
  expect replies[1].at == 10ms + 1ms + 3ms
}

test "a small read doesn't keep a huge fetch going after its caller gives up" {
  start = Clock.monotonic()
  replies = play_in_units([Ask { offset: 0, size: 256 * mib, patience: 50ms }, small_latecomer])
  expect rig.outcomes(replies) == [:failed(:gave_up), :exact]
  expect Clock.monotonic() - start == 50ms  // The fetchers have returned too.
}

test "a latecomer joins a large trip only if it's at least half the size" {
  size = each(2 * mib, 2 * mib - 1)
  expect are_exact(play_in_units([
    Ask { offset: 0, size: 4 * mib },
    Ask { offset: 1000, size, at: 5ms },
  ]))
  expect Device.trips()
    == if size == 2 * mib { [(0, 4 * mib)] } else { [(0, 4 * mib), (1000, size)] }
}

test "a trip of max_batch_bytes is shared with a read of any size" {
  size = each(mib, mib + 1)
  expect are_exact(play_in_units([Ask { offset: 0, size }, Ask { offset: 5, size: 1, at: 3ms }]))
  expect Device.trips() == if size == mib { [(0, size)] } else { [(0, size), (5, 1)] }
}

test "small reads that a large trip leaves behind merge with each other" {
  asks = [
    Ask { offset: 0, size: 4 * mib },
    Ask { offset: 8192, size: 4096, at: 10us },
    Ask { offset: 12_288, size: 4096, at: 20us },
  ]

  expect are_exact(play_in_units(asks, fetchers: 1))
  expect Device.trips() == [(0, 4 * mib), (8192, 8192)]
}

test "the retry of a large read leaves small ones behind too"
    with Device = FakeDevice { ..device.disk, bad: [4 * mib - 1] } {
  asks = [
    Ask { offset: 0, size: 4 * mib },
    Ask { offset: 0, size: 3 * mib, at: 1ms },
    Ask { offset: 50, size: 10, at: 2ms },
    Ask { offset: 60, size: 10, at: 30ms },  // The retry is under way by then.
  ]

  got = rig.outcomes(play_in_units(asks, fetchers: 1))
  expect got == [:failed(:device(BadByte { at: 4 * mib - 1 })), :exact, :exact, :exact]
  expect Device.trips() == [(0, 4 * mib), (0, 3 * mib), (50, 20)]
}
