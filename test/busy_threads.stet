// Times reads on real threads, where a fetcher shares its thread with tasks that keep it busy. A
// simulation can't hold up just one thread.

import batcher { Options }
import cores
import random
import tasks
import ../bench/device
import ./checked { Failed, Reads }

locked port Times = Samples { add, sorted }

type Samples { all: List<Duration> = [] }

fn Samples.add(edit self, time: Duration) { @all.push(time) }
fn Samples.sorted(self) -> List<Duration> { @all.sorted() }

const options = Options { trip_cost: 2ms, bytes_per_second: 200_000_000 }
const page_size = 4096

fn fetch(offset: Size, size: Size) -> List<u8> fails Failed {
  if Timer.sleep(2ms) is not :woke { fail Failed {} }
  device.contents(offset, size)
}

fn time_read(offset: Size) {
  start = Clock.monotonic()
  checked.read(offset, page_size)
  Times.add(Clock.monotonic() - start)
}

// Of three fetchers' threads, one computes for a second without yielding.
fn slowest_read(busy_thread: Int, max_poll: Duration) -> Duration {
  with Reads = batcher.new<Failed>(options), Times = Samples {} {
    start = Clock.monotonic()
    cores.each(4, thread => if thread == 0 {
      tasks.each_index(5, i => {
        _ = Timer.sleep(100ms + 50ms * i)
        time_read(i << 30)
      })

      Reads.close()
    } else {
      _ = tasks.all(
        () => {
          _ = Timer.sleep(5ms * thread)
          batcher.serve(Reads, fetch, max_poll)
        },
        () => if thread == busy_thread {
          _ = Timer.sleep(50ms)
          while Clock.monotonic() < start + 1050ms {}
        },
      )
    })

    Times.sorted()[4]
  }
}

// The only fetcher's thread has eight more tasks, which read kept bytes until the batcher closes.
fn median_read(max_poll: Duration) -> Duration {
  with Reads = batcher.new<Failed>(Options { ..options, cache_bytes: 8 << 20 }),
      Times = Samples {} {
    cores.each(2, thread => if thread == 0 {
      var rng = random.new(1)
      for i in 1..=200 {
        _ = Timer.sleep(1us * rng.below(1500))
        time_read(i << 22)
      }

      Reads.close()
    } else {
      _ = tasks.all(
        () => batcher.serve(Reads, fetch, max_poll),
        () => tasks.each_index(
          8,
          _ => loop {
            _ = batcher.read(Reads, 0, page_size) catch _ { break }
          },
        ),
      )
    })

    Times.sorted()[100]
  }
}

// Other scripts run beside this one, and may take its processors for a while. That passes, and a
// fault in the batcher doesn't.
fn expect_in_five_tries(is_quick: fn() -> Bool) {
  for _ in 0..5 {
    if is_quick() { return }
  }

  panic("reads were slow every time")
}

fn main() {
  expect_in_five_tries(() => {
    (polling, sleeping) = (median_read(200us), median_read(0s))
    Console.print("beside eight tasks: a median of {polling} with polling, {sleeping} without")
    polling <= sleeping * 2
  })

  for max_poll in [200us, 0s] {
    for busy_thread in 1..=3 {
      expect_in_five_tries(() => {
        slowest = slowest_read(busy_thread, max_poll)
        Console.print("thread {busy_thread} computes, max_poll {max_poll}: at most {slowest}")
        slowest <= 25ms
      })
    }
  }
}
