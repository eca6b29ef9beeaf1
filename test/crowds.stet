// Has 16,000 reads waiting at once on four real threads, with and without callers who give up, and
// with a device that's wholly down. A wrong answer panics, and a lost wake hangs.

import batcher
import cores
import random
import tasks
import ../bench/device
import ./checked { Failed, Reads }

const threads = 4
const tasks_each = 4000

fn fetch(offset: Size, size: Size, is_down: Bool) -> List<u8> fails Failed {
  if Timer.sleep(1us) is not :woke or is_down { fail Failed {} }
  device.contents(offset, size)
}

// If callers are hasty, every other one has a deadline of up to 20 ms.
fn read_and_check(number: Int, is_down: Bool, is_hasty: Bool) {
  var rng = random.stream(1, number)
  (offset, size) = (rng.below(64 << 20), 1 + rng.below(8192))
  may_give_up = is_hasty and number % 2 == 0
  patience = if may_give_up { 1ms * rng.below(20) } else { forever }
  tasks.limit_waits(patience, () => checked.try_read(offset, size)) catch error {
    is_expected =
      (error.cause is :gave_up and may_give_up) or (error.cause is :device(_) and is_down)
    if not is_expected { panic("the read at {offset} got the wrong error") }
    return
  }

  if is_down { panic("the read at {offset} should have failed") }
}

fn run(is_down: Bool, is_hasty: Bool) {
  options = batcher.Options { trip_cost: 2ms, bytes_per_second: 200_000_000, hold: 5ms }
  with Reads = batcher.new<Failed>(options, owners: threads) {
    cores.each(2 * threads, thread => if thread < threads {
      tasks.each_index(tasks_each, i => read_and_check(thread * tasks_each + i, is_down, is_hasty))
      Reads.close()
    } else {
      batcher.serve(Reads, (offset, size) => fetch(offset, size, is_down))
    })
  }
}

fn main() {
  for is_down in [false, true] {
    for is_hasty in [false, true] {
      start = Clock.monotonic()
      run(is_down, is_hasty)
      Console.print("down: {is_down}, hasty: {is_hasty}, {Clock.monotonic() - start}")
    }
  }
}
