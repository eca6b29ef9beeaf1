// Follows README.md's advice for a fetcher that has a memory limit, and keeps four times that much.
// It panics if the fetcher is stopped.

import batcher { Options }
import cores
import tasks
import ../bench/device
import ./checked { Failed, Reads }

const options = Options { trip_cost: 2ms, bytes_per_second: 200_000_000, cache_bytes: 64 << 20 }

fn fetch(offset: Size, size: Size) -> List<u8> fails Failed {
  if Timer.sleep(2ms) is not :woke { fail Failed {} }
  device.contents(offset, size)
}

fn main() {
  with Reads = batcher.new<Failed>(options) {
    cores.each(2, thread => if thread == 0 {
      for i in 0..400 { checked.read(i << 30, 256 << 10) }
      if Reads.cached_bytes() != options.cache_bytes { panic("too little was kept") }
      Reads.close()
    } else {
      limits = tasks.Limits { memory: 16 << 20 }
      tasks.isolated(
        limits,
        count_frozen: false,
        () => batcher.serve(Reads, fetch),
      ) catch tasks.StopReport(_) {
        panic("the fetcher was stopped")
      }
    })
  }
}
