// Runs a workload against the simulated device, with or without a batcher, and checks every answer.

import batcher
import cores
import random
import ./device { BadByte, Device, Model, Usage }

pub const read_size = 4096

pub type Pattern =
  | scan(from: Size)  // The threads take turns through consecutive blocks.
  | within(Size)      // Each read is at any offset below this.

// Reads this far apart are too scattered to merge.
pub const anywhere = Pattern.within(1 << 40)

pub data Workload {
  name: Text,
  pattern: Pattern,
  threads: Size = 64,
  reads_each: Size = 100,
  model: Model = Model {},
  hold: Duration = 200us,
  cache_bytes: Size = 0,
  read_ahead_bytes: Size = 0,
}

// Many reads of one region, which has a bad byte.
pub const hot = Workload {
  name: "hot 16 MiB",
  pattern: :within(16 << 20),
  reads_each: 200,
  model: Model { bad_byte: 5_000_077 },
}

// The latencies are sorted.
pub data Measurement { usage: Usage, elapsed: Duration, latencies: List<Duration> }

pub fn Measurement.percentile(self, percent: Int) -> Duration {
  @latencies[(@latencies.size - 1) * percent / 100]
}

pub locked port Reads = batcher.Batcher<BadByte>
locked port Latencies = Samples { add, sorted }

type Samples { all: List<Duration> = [] }

fn Samples.add(edit self, more: [Duration]) { @all.extend(more) }
fn Samples.sorted(self) -> List<Duration> { @all.sorted() }

// Each thread makes its own trips.
pub fn direct(load: Workload) -> Measurement {
  with Device = device.new(load.model), Latencies = Samples {} {
    measure(() => cores.each(load.threads, thread => time_reads(load, thread, offset => {
      device.fetch(load.model, offset, read_size) catch BadByte(_) { return none }
    })))
  }
}

pub fn batched(load: Workload) -> Measurement {
  Model { trip_cost, bytes_per_second, .. } = load.model
  Workload { threads, model, hold, cache_bytes, read_ahead_bytes, .. } = load
  options = batcher.Options { trip_cost, bytes_per_second, hold, cache_bytes, read_ahead_bytes }
  with Device = device.new(model),
      Latencies = Samples {},
      Reads = batcher.new<BadByte>(options, owners: threads) {
    measure(
      () => run_beside_fetchers(threads, model, thread => time_reads(load, thread, read_batched))
    )
  }
}

fn measure(run: fn()) -> Measurement {
  start = Clock.monotonic()
  run()
  Measurement {
    usage: Device.usage(),
    elapsed: Clock.monotonic() - start,
    latencies: Latencies.sorted(),
  }
}

// Each thread is one of the batcher's owners. There's a fetcher for each of the device's channels.
pub fn run_beside_fetchers(threads: Size, model: Model, work: concurrent fn(Int)) {
  cores.each(threads + model.channels, thread => if thread < threads {
    work(thread)
    Reads.close()
  } else {
    batcher.serve(Reads, (offset, size) => device.fetch(model, offset, size))
  })
}

pub fn read_batched(offset: Size) -> List<u8>? {
  batcher.read(Reads, offset, read_size) catch error {
    if error.cause is not :device(_) { panic("only the device can fail a read here") }
    return none
  }
}

fn time_reads(load: Workload, thread: Int, read: fn(Size) -> List<u8>?) {
  var latencies = List<Duration>()
  make_reads(load, thread, read, time => latencies.push(time))
  Latencies.add(latencies)
}

// Makes one thread's reads, one after another, and tells `record` how long each took.
pub fn make_reads(load: Workload, thread: Int, read: fn(Size) -> List<u8>?, record: fn(Duration)) {
  var rng = random.stream(1, thread)
  for turn in 0..load.reads_each {
    offset = match load.pattern {
      :scan(from) => from + (turn * load.threads + thread) * read_size
      :within(region) => rng.below(region)
    }

    start = Clock.monotonic()
    answer = read(offset)
    record(Clock.monotonic() - start)

    is_bad = load.model.bad_byte is some(at) and offset <= at < offset + read_size
    expected = if is_bad { none } else { some(device.contents(offset, read_size)) }
    if answer != expected { panic("the read at {offset} got the wrong answer") }
  }
}
