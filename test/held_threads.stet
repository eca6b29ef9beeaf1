// Holds up any two of five fetchers' real threads, at each stage before a trip is taken. The other
// three have to answer two reads meanwhile. It asks nothing of their speed.

import batcher { Options }
import cores
import tasks { Notify }
import ../bench/device
import ./checked { Failed, Reads }

// What happens to a trip that has both reads. With `apart`, there's no such trip.
type Trouble = apart | failure | stop

data Setup {
  held: List<Int>,
  quiet: Duration,       // How long the fetchers have had nothing to do.
  is_during_hold: Bool,  // Otherwise the threads are held up before the reads begin.
  trouble: Trouble,
}

locked port Scene = Progress { hold_threads, first_departure, begin_trip, trips, end, has_ended }

data Progress { departure: MonotonicTime? = none, begun: Int = 0, is_over: Bool = false }

const news = Notify.new()

fn Progress.hold_threads(edit self, departure: MonotonicTime) {
  @departure = departure
  news.wake_all()
}

fn Progress.first_departure(self) -> MonotonicTime? { @departure }

fn Progress.begin_trip(edit self) {
  @begun += 1
  news.wake_all()
}

fn Progress.trips(self) -> Int { @begun }
fn Progress.end(edit self) { @is_over = true }
fn Progress.has_ended(self) -> Bool { @is_over }

const fetchers = 5
const options = Options { trip_cost: 10ms, bytes_per_second: 10_000, hold: 10ms }
const size = 10

// The two reads' own trips wait for each other, so that each needs a fetcher.
fn fetch(offset: Size, count: Size, trouble: Trouble) -> List<u8> fails Failed {
  if count > size {
    _ = Timer.sleep(40ms)
    if trouble is :stop { panic("a byte can't be decoded") }
    fail Failed {}
  }

  if offset > 0 {
    Scene.begin_trip()
    _ = news.wait_until(() => Scene.trips() >= 2)
  }

  device.contents(offset, count)
}

fn call(setup: Setup) {
  checked.read(0, size)
  _ = Timer.sleep(setup.quiet)
  departure = Clock.monotonic() + 2ms + options.hold
  _ = tasks.all(
    () => {
      _ = Timer.sleep(2ms)
      tasks.map(
        [1000, if setup.trouble is :apart { 2000 } else { 1050 }],
        offset => checked.read(offset, size),
      )
    },
    () => {
      if setup.is_during_hold { _ = Timer.sleep(5ms) }
      Scene.hold_threads(departure)
    },
  )

  Scene.end()
  Reads.close()
}

// A trip that the thread has taken may wait for it, so this does nothing if it comes that late.
fn hold_up_thread() {
  _ = news.wait_until(() => Scene.first_departure() is not none)
  departure = Scene.first_departure() else panic("it was waited for")
  if Clock.monotonic() >= departure { return }
  while not Scene.has_ended() {
    if Clock.monotonic() > departure + 10s { panic("a read waited for a thread that's held up") }
    Timer.block_core(1ms)
  }
}

fn run(setup: Setup) {
  with Reads = batcher.new<Failed>(options), Scene = Progress {} {
    cores.each(1 + fetchers, thread => if thread == 0 {
      call(setup)
    } else {
      _ = tasks.all(
        () => tasks.isolated(
          () => batcher.serve(Reads, (offset, count) => fetch(offset, count, setup.trouble))
        ) catch tasks.StopReport(_) {},
        () => if setup.held.has(thread) { hold_up_thread() },
      )
    })
  }
}

fn main() {
  for trouble in Trouble.all {
    for (quiet, is_during_hold) in [(0ms, false), (0ms, true), (40ms, false), (40ms, true)] {
      for first in 1..=fetchers {
        for second in 1..first {
          run(Setup { held: [first, second], quiet, is_during_hold, trouble })
        }
      }
    }
  }
}
