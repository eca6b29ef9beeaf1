// Times a longer load than main.stet's. On each device, one batcher serves every phase in turn.

import batcher
import cores
import tasks { Notify }
import unicode
import ./device { BadByte, Device, Model, Usage }
import ./load { Reads, Workload }

const threads = 64
const anywhere = load.Pattern.within(1 << 40)

// The hot region is at the device's start, and the scan is clear of its bad byte.
const slow = Model { trip_cost: 2ms, bytes_per_second: 200_000_000, bad_byte: 5_000_077 }
const fast = Model { ..slow, trip_cost: 100us, bytes_per_second: 2_000_000_000 }

fn phases(model: Model, reads_each: Size) -> List<Workload> {
  [
    Workload { name: "shared scan", pattern: :scan(from: 1 << 30), reads_each, model },
    Workload { name: "hot 16 MiB", pattern: :within(16 << 20), reads_each, model },
    Workload { name: "scattered", pattern: anywhere, reads_each, model },
    Workload { name: "one thread", pattern: anywhere, threads: 1, reads_each: 1000, model },
  ]
}

// The state of things when the last thread has finished a phase.
data Lap { at: MonotonicTime, usage: Usage, slowest: Duration }

locked port Finish = FinishLine { arrive, laps }

type FinishLine { laps: List<Lap> = [], arrived: Int = 0, slowest: Duration = 0s }

const lap_ended = Notify.new()

fn FinishLine.arrive(edit self, usage: Usage, slowest: Duration) {
  @arrived += 1
  @slowest = max(@slowest, slowest)
  if @arrived < threads { return }
  @laps.push(Lap { at: Clock.monotonic(), usage, slowest: @slowest })
  (@arrived, @slowest) = (0, 0s)
  lap_ended.wake_all()
}

fn FinishLine.laps(self) -> List<Lap> { @laps }

fn read_in_phases(loads: [Workload], thread: Int) {
  for lap, workload in loads {
    var slowest = 0s
    if thread < workload.threads {
      load.make_reads(workload, thread, load.read_batched, time => { slowest = max(slowest, time) })
    }

    Finish.arrive(Device.usage(), slowest)
    _ = lap_ended.wait_until(() => Finish.laps().size > lap)
  }

  Reads.close()
}

// Returns a row of the table for each phase.
fn run(name: Str, model: Model, reads_each: Size) -> List<List<Text>> {
  loads = phases(model, reads_each)
  Model { trip_cost, bytes_per_second, channels, .. } = model
  with Device = device.new(model),
      Finish = FinishLine {},
      Reads = batcher.new<BadByte>(batcher.Options { trip_cost, bytes_per_second }, threads) {
    var before = Lap { at: Clock.monotonic(), usage: Usage {}, slowest: 0s }
    cores.each(threads + channels, thread => if thread < threads {
      read_in_phases(loads, thread)
    } else {
      batcher.serve(Reads, (offset, size) => device.fetch(model, offset, size))
    })

    var rows = List<List<Text>>()
    for i, lap in Finish.laps() {
      rows.push([
        name,
        loads[i].name,
        "{(lap.at - before.at).ms()}",
        "{lap.usage.trips - before.usage.trips}",
        "{(lap.usage.bytes - before.usage.bytes) / 1_000_000}",
        (lap.slowest.float_seconds() * 1000.0).to_fixed(1),
      ])

      before = lap
    }

    rows
  }
}

fn main() {
  start = Clock.monotonic()
  var rows: List<List<Text>> = [["device", "phase", "ms", "trips", "MB", "slowest read, ms"]]
  rows.append(run("slow", slow, 200))
  rows.append(run("fast", fast, 1000))
  rows.push(["both", "all", "{(Clock.monotonic() - start).ms()}", "", "", ""])
  alignments = List.filled_by(6, column => if column < 2 { unicode.Align.left } else { :right })
  Console.print(unicode.format_table(rows, alignments).trim_end())
}
