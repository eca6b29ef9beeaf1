// Times a long load in four phases, on a slow device and a fast one. On each, one batcher serves
// every phase in turn.

import batcher
import tasks { Notify }
import ./device { BadByte, Device, Model, Usage }
import ./load { Reads, Workload, anywhere }
import ./report

const threads = 64

// The hot region is at the device's start, and the scan is clear of its bad byte.
const slow = load.hot.model
const fast = Model { ..slow, trip_cost: 100us, bytes_per_second: 2_000_000_000 }

fn phases(model: Model, reads_each: Size) -> List<Workload> {
  [
    Workload { name: "shared scan", pattern: :scan(from: 1 << 30), reads_each, model },
    Workload { ..load.hot, reads_each, model },
    Workload { name: "scattered", pattern: anywhere, reads_each, model },
    Workload { name: "one thread", pattern: anywhere, threads: 1, reads_each: 1000, model },
  ]
}

// The state of things when the last thread has finished a phase.
data Lap { at: MonotonicTime, usage: Usage, slowest: Duration }

locked port Finish = FinishLine { arrive, laps }

type FinishLine { laps: List<Lap> = [], arrived: Int = 0, slowest: Duration = 0s }

const lap_ended = Notify.new()

fn FinishLine.arrive(edit self, usage: Usage, slowest: Duration) {
  @arrived += 1
  @slowest = max(@slowest, slowest)
  if @arrived < threads { return }
  @laps.push(Lap { at: Clock.monotonic(), usage, slowest: @slowest })
  (@arrived, @slowest) = (0, 0s)
  lap_ended.wake_all()
}

fn FinishLine.laps(self) -> List<Lap> { @laps }

fn read_in_phases(loads: [Workload], thread: Int) {
  for lap, workload in loads {
    var slowest = 0s
    if thread < workload.threads {
      load.make_reads(workload, thread, load.read_batched, time => { slowest = max(slowest, time) })
    }

    Finish.arrive(Device.usage(), slowest)
    _ = lap_ended.wait_until(() => Finish.laps().size > lap)
  }
}

// Returns a row of the table for each phase.
fn run(name: Str, model: Model, reads_each: Size) -> List<List<Text>> {
  loads = phases(model, reads_each)
  Model { trip_cost, bytes_per_second, .. } = model
  with Device = device.new(model),
      Finish = FinishLine {},
      Reads = batcher.new<BadByte>(batcher.Options { trip_cost, bytes_per_second }, threads) {
    var before = Lap { at: Clock.monotonic(), usage: Usage {}, slowest: 0s }
    load.run_beside_fetchers(threads, model, thread => read_in_phases(loads, thread))
    var rows = List<List<Text>>()
    for i, lap in Finish.laps() {
      rows.push([
        name,
        loads[i].name,
        "{(lap.at - before.at).ms()}",
        "{lap.usage.trips - before.usage.trips}",
        "{(lap.usage.bytes - before.usage.bytes) / 1_000_000}",
        (lap.slowest.float_seconds() * 1000.0).to_fixed(1),
      ])

      before = lap
    }

    rows
  }
}

fn main() {
  start = Clock.monotonic()
  var rows: List<List<Text>> = [["device", "phase", "ms", "trips", "MB", "slowest read, ms"]]
  rows.append(run("slow", slow, 200))
  rows.append(run("fast", fast, 1000))
  rows.push(["both", "all", "{(Clock.monotonic() - start).ms()}", "", "", ""])
  report.print(rows, labels: 2)
}
