// Runs many real threads, whose races a simulation only imitates. A wrong answer panics, and a lost
// wake hangs.

import ../bench/device { Model }
import ../bench/load { Workload }

const setups = [
  (2, 0, 0),
  (32, 0, 0),
  (32, 1 << 17, 0),
  (2, 1 << 17, 1 << 14),
  (32, 1 << 17, 1 << 14),
]

fn main() {
  model = Model { trip_cost: 20us, bytes_per_second: 1 << 30, bad_byte: 77_777 }
  for hold in [0us, 100us] {
    for (threads, cache_bytes, read_ahead_bytes) in setups {
      workload = Workload {
        name: "",
        pattern: :within(1 << 18),
        threads,
        reads_each: 300,
        model,
        hold,
        cache_bytes,
        read_ahead_bytes,
      }

      if load.batched(workload).latencies.size != threads * 300 { panic("a read was lost") }
    }
  }
}
