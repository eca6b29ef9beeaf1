// Times the hot load, with nothing kept and with 32 MiB kept.

import ./load { Workload }
import ./report

fn main() {
  var rows: List<List<Text>> = [["MiB kept"] + report.summary_headings]
  for mib in [0, 32] {
    measured = load.batched(Workload { ..load.hot, cache_bytes: mib << 20 })
    rows.push(["{mib}"] + report.summary(measured))
  }

  report.print(rows, labels: 0)
}
