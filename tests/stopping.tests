// Callers and fetchers that a panic stops, so that they never return to the batcher.

import batcher
import sim
import tasks
import ./device { BadByte, Device, FakeDevice }
import ./rig { Ask, Reads, exact, stop_after }

with Reads = batcher.new<BadByte>(rig.options), Device = FakeDevice {}

test "a stopped caller's fetch goes on for another caller that needs it" {
  sim.allow_panics(1)
  sim.set_max_delay(0ms)
  (replies, _) = tasks.all(
    () => rig.play_exactly([Ask { offset: 5, size: 5 }]),
    () => stop_after(5ms, () => { _ = rig.read(0, 5) }),
  )

  expect replies == [exact(12ms)]
  expect Device.trips() == [(0, 10)]
}

test "a stopped caller's fetch is canceled if nobody else needs it" {
  sim.allow_panics(1)
  start = Clock.monotonic()
  rig.run_exactly(() => stop_after(5ms, () => { _ = rig.read(400, 5) }))
  expect Clock.monotonic() - start == 5ms
}

test "a range that makes fetchers panic fails only its own caller"
    with Device = FakeDevice { deadly: 12 } {
  sim.allow_panics(4)
  got = rig.run_beside(
    () => tasks.map_index(4, i => rig.read(5 * i, 5)),
    () => tasks.each_index(5, _ => {
      tasks.isolated(rig.serve) catch tasks.StopReport(_) {}
    }),
  )

  expect got == [:exact, :exact, :failed(:fetcher_stopped), :exact]
}

// Runs some fetchers in one unit of work, and starts them again whenever a panic stops that.
fn serve_together(fetchers: Size) { rig.keep_running(() => rig.serve_with(fetchers)) }

test "a panic in one fetch doesn't fail a read that another fetcher in its unit was making"
    with Device = FakeDevice { deadly: 12 } {
  sim.allow_panics(3)
  got = rig.run_beside(
    () => tasks.map([10, 900], offset => rig.read(offset, 5)),
    () => serve_together(2),
  )

  expect got == [:failed(:fetcher_stopped), :exact]
}

test "a unit's fetchers all go back to work once the range that panics is found"
    with Device = FakeDevice { deadly: 12 } {
  sim.allow_panics(3)
  sim.set_max_delay(0ms)
  later = [500, 600].map(offset => Ask { offset, size: 5, at: 15ms })
  asks = later + [Ask { offset: 10, size: 5 }, Ask { offset: 900, size: 5 }]
  replies = rig.play_beside(asks, () => serve_together(2))
  expect replies.map(reply => reply.at.ms()).sorted() == [32, 42, 52, 52]
}

test "while a panic's cause is in doubt, every unit of work still makes a trip" {
  sim.allow_panics(1)
  sim.set_max_delay(0ms)
  asks = List.filled_by(4, i => Ask { offset: 500 + 100 * i, size: 5, at: 10ms * (i / 2) })
  replies = rig.play_beside(
    asks,
    () => _ = tasks.all(
      () => stop_after(9ms, () => rig.serve_with(2)),
      () => tasks.each_index(4, _ => {
        _ = tasks.sleep(3ms)
        serve_together(2)
      }),
    ),
  )

  expect replies == [exact(19ms), exact(19ms), exact(22ms), exact(22ms)]
}

test "a new read frees a fetcher whose callers were all stopped" {
  sim.allow_panics(1)
  sim.set_max_delay(0ms)
  (replies, _) = tasks.all(
    () => rig.play_exactly([Ask { offset: 5, size: 5, at: 6ms }], fetchers: 1),
    () => stop_after(5ms, () => { _ = rig.read(400, 5) }),
  )

  expect replies == [exact(18ms)]
}

test "another fetcher takes over from one that's stopped while it waits for work or times a hold" {
  sim.allow_panics(1)
  sim.set_max_delay(0ms)
  lifetime = each(3ms, 5ms)
  (replies, _) = tasks.all(
    () => rig.play_exactly([Ask { offset: 0, size: 5, at: 5ms }], fetchers: 1),
    () => {
      _ = tasks.sleep(1ms)  // It waits last, so it's the one that the read would wake.
      stop_after(lifetime, rig.serve)
    },
  )

  expect replies == [exact(17ms)]
}

test "a stopped caller's fetch doesn't hold up a read that was already waiting"
    with Device = FakeDevice { bad: [400], fault_time: 24h } {
  sim.allow_panics(1)
  sim.set_max_delay(0ms)
  (replies, _) = tasks.all(
    () => rig.play_exactly([Ask { offset: 5, size: 5, at: 3ms }], fetchers: 1),
    () => stop_after(5ms, () => { _ = rig.read(400, 5) }),
  )

  expect replies == [exact(15ms)]
}

type Millis = Int where 1 <= it <= 40
type FetcherCount = Size where 1 <= it <= 3

// A caller of five bytes, who gives up or is stopped after a while.
data Leaver { offset: u8, at: Millis, stay: Millis, is_stopped: Bool }

type Leavers = List<Leaver> where 1 <= it.size <= 5

fn Leaver.call(self) {
  _ = tasks.sleep(1ms * @at)
  if @is_stopped {
    stop_after(1ms * @stay, () => { _ = rig.read(@offset, 5) })
  } else {
    _ = tasks.limit_waits(1ms * @stay, () => rig.read(@offset, 5))
  }
}

test "no fetch outlasts the callers of its bytes, however they leave" (
  leavers: Leavers,
  fetchers: FetcherCount,
) {
  sim.allow_panics(leavers.count(leaver => leaver.is_stopped))
  sim.set_max_delay(0ms)
  start = Clock.monotonic()
  rig.run_beside(
    () => {
      tasks.each_index(leavers.size, i => leavers[i].call())
      _ = tasks.sleep(1h)
    },
    () => tasks.each_index(fetchers, _ => batcher.serve(Reads, (offset, size) => {
      _ = tasks.sleep(24h)
      inside = leavers.filter(leaver => offset <= leaver.offset <= offset + size - 5)
      ended = Clock.monotonic() - start
      expect inside.any(leaver => ended == 1ms * (leaver.at + leaver.stay))
      []
    })),
  )
}

type Offset = Int where 0 <= it < 80

data Reader { offset: Offset, at: Millis, patience: Millis? }

type Readers = List<Reader> where 2 <= it.size <= 6

fn Reader.call_and_check(self) {
  patience = @patience.map(ms => 1ms * ms) else forever
  got = rig.call(Ask { offset: @offset, size: 15, at: 1ms * @at, patience }).got
  if @patience is not none and got is :failed(:gave_up) { return }
  expect got == if @offset <= 12 { :failed(:fetcher_stopped) } else { :exact }
}

// A fetch at an even offset panics even after it's called off.
test "only a caller of the range that panics is failed, however fetchers share units of work" (
  readers: Readers,
  units: FetcherCount,
  fetchers_each: FetcherCount,
) with Device = FakeDevice { deadly: 12 } {
  sim.allow_panics(4 * readers.size)
  simulate(only: [], () => {
    rig.run_beside(
      () => tasks.each_index(readers.size, i => readers[i].call_and_check()),
      () => tasks.each_index(units, _ => serve_together(fetchers_each)),
    )
  })
}
