// Times the hot load of ticket.stet's slower device, with nothing kept and with 32 MiB kept.

import unicode
import ./device { Model }
import ./load { Workload }

const hot = Workload {
  name: "hot 16 MiB",
  pattern: :within(16 << 20),
  reads_each: 200,
  model: Model { bad_byte: 5_000_077 },
}

fn main() {
  var rows: List<List<Text>> = [["MiB kept", "ms", "trips", "MB", "median us", "p99 us"]]
  for mib in [0, 32] {
    measured = load.batched(Workload { ..hot, cache_bytes: mib << 20 })
    rows.push([
      "{mib}",
      "{measured.elapsed.ms()}",
      "{measured.usage.trips}",
      "{measured.usage.bytes / 1_000_000}",
      "{measured.percentile(50).micros()}",
      "{measured.percentile(99).micros()}",
    ])
  }

  Console.print(unicode.format_table(rows, List.filled(6, unicode.Align.right)).trim_end())
}
