// A unit of work serves one batcher, since neither can see the other's fetches.

import batcher
import sim
import tasks
import ./device { BadByte, Device, FakeDevice }
import ./rig { Got, Reads }

// Reads is the batcher of the faulty device, and this is that of a good one.
locked port OtherReads = batcher.Batcher<BadByte>

const options = rig.keeping(cache_bytes: 0)

with Reads = batcher.new<BadByte>(options),
  OtherReads = batcher.new<BadByte>(options),
  Device = FakeDevice { deadly: 12 }

fn serve_good_device() {
  batcher.serve(OtherReads, (offset, size) => {
    _ = tasks.sleep(20ms)
    device.contents(offset, size)
  })
}

fn read_good_device() -> Got {
  bytes = batcher.read(OtherReads, 900, 10) catch error { return :failed(error.cause) }
  if bytes == device.contents(900, 10) { :exact } else { :wrong_bytes }
}

fn read_both(run_fetchers: concurrent fn()) -> (Got, Got) {
  sim.allow_panics(2)
  rig.run_beside(() => {
    both = tasks.all(() => rig.read(10, 10), read_good_device)
    OtherReads.close()
    both
  }, run_fetchers)
}

const stopped: Got = :failed(:fetcher_stopped)

test "with a unit for each batcher, a range that panics fails no read of the other" {
  simulate(only: [], () => {
    got = read_both(
      () => _ =
        tasks.all(() => rig.keep_running(rig.serve), () => rig.keep_running(serve_good_device))
    )

    expect got == (stopped, Got.exact)
  })
}

test "in a shared unit, each batcher takes the other's panics for its own, as README.md warns" {
  sim.set_max_delay(0ms)
  got = read_both(() => rig.keep_running(() => _ = tasks.all(rig.serve, serve_good_device)))
  expect got == (stopped, stopped)
}

// A unit of work for each fetch would tell whose panic it was, but couldn't run this one.
test "a fetch may change what it captures" {
  var trips = 0
  _ = tasks.all(
    () => batcher.serve(Reads, (offset, size) => {
      trips += 1
      device.contents(offset, size)
    }),
    () => {
      expect rig.read(0, 10) is :exact
      Reads.close()
    },
  )

  expect trips == 1
}
