// Times a walk through 4 MiB, which reading ahead is for, and two loads that it only slows.

import ./load { Workload, anywhere }
import ./report

const walk = Workload {
  name: "one thread's walk",
  pattern: :scan(from: 0),
  threads: 1,
  reads_each: 1024,
  cache_bytes: 8 << 20,
}

const workloads: List<Workload> = [
  walk,
  Workload { ..walk, name: "one thread, scattered", pattern: anywhere },
  Workload {
    ..walk,
    name: "64 threads, scattered",
    pattern: anywhere,
    threads: 64,
    reads_each: 100,
  },
]

fn main() {
  var rows: List<List<Text>> = [["", "bytes ahead"] + report.summary_headings]
  for workload in workloads {
    for read_ahead_bytes in [0, (256 << 10) - load.read_size] {
      measured = load.batched(Workload { ..workload, read_ahead_bytes })
      rows.push([workload.name, "{read_ahead_bytes}"] + report.summary(measured))
    }
  }

  report.print(rows, labels: 1)
}
