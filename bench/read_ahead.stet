// Times a walk through 4 MiB, which reading ahead is for, and two loads that it only slows.

import unicode
import ./load { Workload }

const walk = Workload {
  name: "one thread's walk",
  pattern: :scan(from: 0),
  threads: 1,
  reads_each: 1024,
  cache_bytes: 8 << 20,
}

const workloads: List<Workload> = [
  walk,
  Workload { ..walk, name: "one thread, scattered", pattern: :within(1 << 40) },
  Workload {
    ..walk,
    name: "64 threads, scattered",
    pattern: :within(1 << 40),
    threads: 64,
    reads_each: 100,
  },
]

fn main() {
  var rows: List<List<Text>> = [["", "bytes ahead", "ms", "trips", "MB", "median us", "p99 us"]]
  for workload in workloads {
    for read_ahead_bytes in [0, (256 << 10) - load.read_size] {
      measured = load.batched(Workload { ..workload, read_ahead_bytes })
      rows.push([
        workload.name,
        "{read_ahead_bytes}",
        "{measured.elapsed.ms()}",
        "{measured.usage.trips}",
        "{measured.usage.bytes / 1_000_000}",
        "{measured.percentile(50).micros()}",
        "{measured.percentile(99).micros()}",
      ])
    }
  }

  alignments = List.filled_by(7, column => if column == 0 { unicode.Align.left } else { :right })
  Console.print(unicode.format_table(rows, alignments).trim_end())
}
