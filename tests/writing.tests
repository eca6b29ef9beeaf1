// Writers and readers on several cores, which the simulator interleaves at every operation.

import batcher
import random
import tasks
import ./device { BadByte, Device, Extent, FakeDevice }
import ./rig { Reads }

with Device = FakeDevice {}

locked port Reported = Ledger { add, writes }

// The writes that have been reported.
type Ledger { writes: List<Extent> = [] }

fn Ledger.add(edit self, offset: Size, size: Size) { @writes.push((offset, size)) }
fn Ledger.writes(self) -> List<Extent> { @writes }

// A write adds one to each of its bytes, and there are too few here for any to wrap around.
fn read_and_check(offset: Size, size: Size, patience: Duration) {
  least = device.contents(offset, size, Reported.writes())
  bytes = tasks.limit_waits(patience, () => batcher.read(Reads, offset, size)) catch error {
    expect error.cause is :gave_up and patience != forever
    return
  }

  most = device.contents(offset, size, Device.writes())
  expect bytes.size == size
  for i, byte in bytes { expect least[i] <= byte <= most[i] }
}

// Its pauses are in steps that often fall just as a trip leaves or lands.
fn act(edit rng: random.Rng) {
  _ = tasks.sleep(rng.choice([0ms, 0ms, 1ms, 5ms, 10ms, 11ms]) else 0ms)
  (offset, size) = (rng.below(20), 1 + rng.below(20))
  match rng.below(6) {
    0..=1 => {
      rig.change(offset, size)
      Reported.add(offset, size)
    }
    2 => read_and_check(offset, size, patience: 11ms)
    else => read_and_check(offset, size, patience: forever)
  }
}

test "no read misses a write that was reported before it began" (seed: u32) {
  (cache_bytes, read_ahead_bytes) = each((0, 0), (25, 0), (100, 0), (25, 9), (100, 9))
  options = batcher.Options { ..rig.keeping(cache_bytes), read_ahead_bytes }
  with Reads = batcher.new<BadByte>(options, owners: 3), Reported = Ledger {} {
    simulate(only: [], () => rig.run_on_cores(3, thread => {
      var rng = random.stream(seed, thread)
      for _ in 0..6 {
        act(edit rng)
        expect Reads.cached_bytes() <= cache_bytes
      }
    }))
  }
}
