// Stops callers and fetchers with panics on real threads. A wrong answer panics, and a lost wake
// hangs.

import batcher
import cores
import random
import tasks
import ../bench/device
import ./checked { Failed, Reads }

const threads = 4
const size = 100
const deadly_byte = 5050

fn fetch(offset: Size, count: Size) -> List<u8> fails Failed {
  if Timer.sleep(100us) is not :woke { fail Failed {} }
  if offset <= deadly_byte < offset + count { panic("a byte can't be decoded") }
  device.contents(offset, count)
}

fn is_right(offset: Size) -> Bool {
  is_deadly = offset <= deadly_byte < offset + size
  checked.try_read(offset, size) catch error {
    return is_deadly and error.cause is :fetcher_stopped
  }

  not is_deadly
}

// One read in twenty is stopped, at about the time when it's answered.
fn call(number: Int) {
  var rng = random.stream(1, number)
  for _ in 0..200 {
    (offset, life) = (rng.below(50_000), 1us * rng.below(500))
    if rng.below(20) > 0 {
      if not is_right(offset) { panic("the read at {offset} got the wrong answer") }
    } else {
      _ = tasks.isolated(
        () => tasks.all(
          () => is_right(offset),
          () => {
            _ = Timer.sleep(life)
            panic("a bug elsewhere in the request")
          },
        )
      ) catch tasks.StopReport(_) {}
    }
  }
}

// Runs some fetchers in one unit of work, and starts them again whenever a panic stops that.
fn serve_together(fetchers: Size) {
  loop {
    tasks.isolated(
      () => tasks.each_index(fetchers, _ => batcher.serve(Reads, fetch))
    ) catch tasks.StopReport(_) {
      continue
    }

    return
  }
}

fn main() {
  for together in [1, 3] {
    options = batcher.Options { trip_cost: 100us, bytes_per_second: 5_000_000 }
    with Reads = batcher.new<Failed>(options, owners: threads) {
      cores.each(threads + 2, thread => if thread < threads {
        tasks.each_index(8, i => call(thread * 8 + i))
        Reads.close()
      } else {
        serve_together(together)
      })
    }
  }
}
