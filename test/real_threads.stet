// Runs many real threads, whose races a simulation only imitates. A wrong answer panics, and a lost
// wake hangs.

import ../bench/device { Model }
import ../bench/load { Workload }

fn main() {
  model = Model { trip_cost: 20us, bytes_per_second: 1 << 30, bad_byte: 77_777 }
  for hold in [0us, 100us] {
    for (threads, cache_bytes) in [(2, 0), (32, 0), (32, 1 << 17)] {
      workload = Workload {
        name: "",
        pattern: :within(1 << 18),
        threads,
        reads_each: 300,
        model,
        hold,
        cache_bytes,
      }

      if load.batched(workload).latencies.size != threads * 300 { panic("a read was lost") }
    }
  }
}
