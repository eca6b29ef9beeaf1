// Trips that are late, and the ranges that they make suspect.

import batcher
import random
import sim
import tasks
import ./device { BadByte, Device, FakeDevice }
import ./rig { Ask, Got, Reads, exact, play_exactly, serve }

with Reads = batcher.new<BadByte>(rig.wide_gaps), Device = FakeDevice { bad: [30], fault_time: 1s }

// Two reads of ten bytes, with a gap of 40 between them.
fn pair(at: Duration, offset: Size = 0) -> List<Ask> {
  [Ask { offset, size: 10, at }, Ask { offset: offset + 50, size: 10, at }]
}

test "a late trip goes on without latecomers, and its range is avoided for a minute after it fails" {
  late = [100ms, 200ms].map(at => Ask { offset: 0, size: 10, at })
  wanted = Ask { offset: 25, size: 10, at: 31s }
  replies =
    play_exactly(pair(0s) + late + pair(30s) + pair(30s, offset: 200) + [wanted] + pair(95s))
  expect replies[..4] == [exact(1011ms), exact(1011ms), exact(1011ms), exact(211ms)]
  expect replies[8].got == :failed(:device(BadByte { at: 30 }))
  expect replies.count(reply => reply.got is :exact) == 10

  trips = Device.trips()
  expect trips[..4] == [(0, 60), (0, 10), (0, 10), (50, 10)]
  expect trips[4..7].sorted() == [(0, 10), (50, 10), (200, 60)]
  expect trips[7..] == [(25, 10), (0, 60), (0, 10), (50, 10)]
}

test "a late trip that brings its bytes answers its callers, and leaves nothing suspect"
    with Device = FakeDevice { first_trip_time: 500ms } {
  replies = play_exactly(pair(0s) + pair(600ms))
  expect replies == [exact(501ms), exact(501ms), exact(611ms), exact(611ms)]
  expect Device.trips() == [(0, 60), (0, 60)]
}

test "a trip whose fetcher is canceled or stopped is made again in two parts, if it was late" {
  sim.allow_panics(1)
  sim.set_max_delay(0ms)
  (lifetime, whole_trips) = each((200ms, 1), (100ms, 2))
  is_stopped = each(false, true)
  offset = each(0, 1)  // The device has two ways to end a canceled fetch.

  // A second fetch is stopped with it, so that it doesn't count as failed and isn't split for that.
  asks = pair(0s, offset) + [Ask { offset: 900, size: 10, at: lifetime - 5ms }]
  replies = rig.play_beside(asks, () => {
    if is_stopped {
      rig.stop_after(lifetime, () => rig.serve_with(2))
    } else {
      tasks.limit_waits(lifetime, serve)
    }

    serve()
  })

  expect replies.all(reply => reply.got is :exact)
  expect Device.trips().filter(trip => trip.0 < 900).sorted()
    == [(offset, 10)] + List.filled(whole_trips, (offset, 60)) + [(offset + 50, 10)]
}

test "a fetch that ignores its cancel becomes late, though its callers left before that" {
  sim.set_max_delay(0ms)
  hasty = pair(0s).map(ask => Ask { ..ask, patience: 50ms })
  replies = rig.play_beside(hasty + pair(each(200ms, 30s)), () => tasks.each_index(2, _ => {
    batcher.serve(Reads, (offset, size) => {
      tasks.uncanceled(2s, () => device.fetch(offset, size))
    })
  }))

  expect replies[2..].all(reply => reply.got is :exact)
  expect Device.trips() == [(0, 60), (0, 10), (50, 10)]
}

test "trips that leave after close still avoid suspect bytes" {
  sim.set_max_delay(0ms)
  hasty = pair(0s).map(ask => Ask { ..ask, patience: 200ms })
  (replies, _) = tasks.all(
    () => tasks.map(hasty + pair(300ms), rig.call),
    () => {
      tasks.limit_waits(250ms, serve)
      _ = tasks.sleep(100ms)
      Reads.close()
      serve()
    },
  )

  expect replies[2..] == [exact(360ms), exact(370ms)]
}

const page_size = 4096

// Returns what the callers got, and how long it was until the fetchers had returned too.
fn time_run(fetchers: Size, run_callers: fn() -> List<Got>) -> (List<Got>, Duration) {
  start = Clock.monotonic()
  got = rig.run_exactly(run_callers, fetchers)
  (got, Clock.monotonic() - start)
}

fn read_page(page: Size, patience: Duration) -> Got {
  tasks.limit_waits(patience, () => rig.read(page * page_size, page_size))
}

test "a slow byte in a gap holds up few of 3,200 good reads"
    with Reads = batcher.new<BadByte>(rig.disk_options),
      Device = FakeDevice { ..device.disk, bad: [500_000], fault_time: 1s } {
  patience = each(100ms, forever)
  (got, time) = time_run(
    fetchers: 4,
    () => tasks
      .map_index(64, thread => {
        var rng = random.stream(1, thread)
        List.filled_by(50, _ => {
          page = rng.below(255)
          read_page(if page < 500_000 / page_size { page } else { page + 1 }, patience)
        })
      })
      .flatten(),
  )

  gave_up = got.count(each => each is :failed(:gave_up))
  expect got.count(each => each is :exact) == 3200 - gave_up
  expect if patience == forever { gave_up == 0 and time <= 5s } else { gave_up < 320 }
}

test "a slow byte among the extra ones holds up only the first read of a walk"
    with Reads = batcher.new<BadByte>(rig.disk_reading_ahead),
      Device = FakeDevice { ..device.disk, bad: [200_000], fault_time: 1s } {
  (patience, first, retried) = each((100ms, Got.failed(:gave_up), 1), (forever, Got.exact, 0))
  (got, time) = time_run(fetchers: 1, () => List.filled_by(48, i => read_page(i, patience)))
  expect got == [first] + List.filled(47, Got.exact) and time <= 1.5s

  pages = List.filled_by(48, i => (i * page_size, page_size))
  expect Device.trips() == [(0, 262_144)] + pages[retried..]
}
