// Prints the benchmarks' tables.

import unicode { Align }
import ./load { Measurement }

// The first row has the headings. The first `labels` columns are text, and the rest are numbers.
pub fn print(rows: List<List<Text>>, labels: Size) {
  alignments =
    List.filled_by(rows[0].size, column => if column < labels { Align.left } else { :right })
  Console.print(unicode.format_table(rows, alignments).trim_end())
}

pub const summary_headings: List<Text> = ["ms", "trips", "MB", "median us", "p99 us"]

// Returns a cell for each of `summary_headings`.
pub fn summary(measured: Measurement) -> List<Text> {
  [
    "{measured.elapsed.ms()}",
    "{measured.usage.trips}",
    "{measured.usage.bytes / 1_000_000}",
    "{measured.percentile(50).micros()}",
    "{measured.percentile(99).micros()}",
  ]
}
