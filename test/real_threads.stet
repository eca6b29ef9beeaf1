// Runs many real threads, whose races a simulation only imitates. A wrong answer panics, and a lost
// wake hangs.

import ../bench/device { Model }
import ../bench/load { Workload }

fn main() {
  model = Model { trip_cost: 20us, bytes_per_second: 1 << 30, bad_byte: 77_777 }
  for hold in [0us, 100us] {
    for threads in [2, 32] {
      workload = Workload {
        name: "",
        pattern: :within(1 << 18),
        threads,
        reads_each: 300,
        model,
        hold,
      }

      if load.batched(workload).latencies.size != threads * 300 { panic("a read was lost") }
    }
  }
}
