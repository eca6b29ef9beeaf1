import system { FakeStdout }
import ./device { Usage }

test "a table has its labels on the left, and its numbers on the right" {
  usage = Usage { trips: 7, bytes: 3_000_000 }
  measured = Measurement { usage, elapsed: 2s, latencies: [1ms, 2ms, 3ms, 4ms] }
  var stdout = FakeStdout.new()
  with Console = edit stdout {
    print([["load"] + summary_headings, ["a"] + summary(measured)], labels: 1)
  }

  expect stdout.out.utf8_lossy().lines()
    == ["load    ms  trips  MB  median us  p99 us", "a     2000      7   3       2000    3000"]
}
