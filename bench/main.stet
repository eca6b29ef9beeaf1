// Compares batched reads with direct ones, on real threads and a simulated device.

import ./device { Model }
import ./load { Measurement, Workload, anywhere }
import ./report

// On this device a trip takes no time, so all that's left to measure is the batcher's own work.
const instant = Model { trip_cost: 0s, bytes_per_second: 1 << 60 }

const workloads: List<Workload> = [
  Workload { name: "one thread", pattern: anywhere, threads: 1, reads_each: 500 },
  Workload { name: "shared scan", pattern: :scan(from: 0) },
  Workload { name: "hot 1 MiB", pattern: :within(1 << 20) },
  Workload { name: "warm 16 MiB", pattern: :within(16 << 20) },
  Workload { name: "scattered", pattern: anywhere },
  Workload {
    name: "hot, one bad byte",
    pattern: :within(1 << 20),
    model: Model { bad_byte: 77_777 },
  },
  Workload { name: "64 fetchers", pattern: anywhere, threads: 4, model: Model { channels: 64 } },
  Workload {
    name: "instant device",
    pattern: anywhere,
    reads_each: 10_000,
    model: instant,
    hold: 0s,
  },
]

fn row(name: Str, way: Str, measured: Measurement) -> List<Text> {
  reads = measured.latencies.size
  [
    name,
    way,
    "{reads}",
    "{measured.usage.trips}",
    (F64(measured.usage.bytes) / 1e6).to_fixed(0),
    in_ms(measured.percentile(50)),
    in_ms(measured.percentile(99)),
    (F64(reads) / measured.elapsed.float_seconds()).to_fixed(0),
  ]
}

fn in_ms(time: Duration) -> Text { (time.float_seconds() * 1000.0).to_fixed(2) }

fn main() {
  var rows: List<List<Text>> = [["", "", "reads", "trips", "MB", "median ms", "p99 ms", "reads/s"]]
  for workload in workloads {
    rows.push(row(workload.name, "direct", load.direct(workload)))
    rows.push(row("", "batched", load.batched(workload)))
  }

  report.print(rows, labels: 2)
}
