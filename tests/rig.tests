// Callers and fetchers around a batcher, in simulated time. The tests see only what a user would.

import batcher { Batcher, Cause, Options, ReadError }
import cores
import sim
import tasks
import ./device { BadByte, Device }

pub locked port Reads = Batcher<BadByte>

// Gaps of up to 9 bytes are read through.
pub const options = Options { trip_cost: 10ms, bytes_per_second: 1000, hold: 2ms }

// The same gaps, with the default hold. A test's timers round that up to 1 ms.
pub fn keeping(cache_bytes: Size) -> Options {
  Options { trip_cost: 10ms, bytes_per_second: 1000, cache_bytes }
}

// Gaps of up to 99 bytes are read through, and the hold is the default.
pub const wide_gaps = Options { trip_cost: 10ms, bytes_per_second: 10_000 }

pub const reading_ahead = Options { ..wide_gaps, cache_bytes: 1000, read_ahead_bytes: 30 }

// With the default hold, how long a read takes if it has a trip of its own.
pub const hold_and_trip = 11ms

pub const disk_options = Options { trip_cost: 2ms, bytes_per_second: 200_000_000 }

// A trip for one page of 4 KiB reads 256 KiB.
pub const disk_reading_ahead = Options {
  ..disk_options,
  cache_bytes: 8 << 20,
  read_ahead_bytes: 258_048,
}

// One caller, which starts at some time after the test does.
pub data Ask { offset: Size, size: Size, at: Duration = 0s, patience: Duration = forever }

// What a caller got, and how long after the test's start. `exact` means just the bytes that the
// device had when the read began.
pub type Got = exact | wrong_bytes | failed(Cause<BadByte>)

pub data Reply { got: Got, at: Duration }

pub fn call(ask: Ask) -> Reply {
  start = Clock.monotonic()
  _ = tasks.sleep(ask.at)
  got = tasks.limit_waits(ask.patience, () => read(ask.offset, ask.size))
  Reply { got, at: Clock.monotonic() - start }
}

pub fn read(offset: Size, size: Size) -> Got {
  writes = Device.writes()
  bytes = batcher.read(Reads, offset, size) catch error {
    expect error.offset == offset and error.size == size
    return :failed(error.cause)
  }

  if bytes == device.contents(offset, size, writes) { :exact } else { :wrong_bytes }
}

// Reads a range after a while, and returns how long the read took. It has to get its bytes.
pub fn time_read(offset: Size, size: Size, at: Duration = 0s) -> Duration {
  reply = call(Ask { offset, size, at })
  expect reply.got == :exact
  reply.at - at
}

// Writes a range after a while, and reports it.
pub fn change(offset: Size, size: Size, at: Duration = 0s) {
  _ = tasks.sleep(at)
  Device.write(offset, size)
  Reads.report_change(offset, size)
}

// A user's function may list its ports like this, so `serve` can't come to need another.
pub fn serve() uses tasks, Timer, Reads, Device { batcher.serve(Reads, device.fetch) }

pub fn serve_with(fetchers: Size) { tasks.each_index(fetchers, _ => serve()) }

// There are four ways to start a test. `run` takes code that reads, and `play` a list of callers.
// `beside` takes code that serves, and `exactly` uses plain fetchers and makes times exact.

// Runs the callers beside the fetchers, and closes the batcher when the callers are done.
pub fn run_beside<R>(run_callers: fn() -> R, run_fetchers: concurrent fn()) -> R {
  (got, _) = tasks.all(() => {
    all = run_callers()
    Reads.close()
    all
  }, run_fetchers)

  got
}

// There are no delays but the hold and the device's.
pub fn run_exactly<R>(run_callers: fn() -> R, fetchers: Size = 2) -> R {
  sim.set_max_delay(0ms)
  run_beside(run_callers, () => serve_with(fetchers))
}

pub fn play_beside(asks: [Ask], run_fetchers: concurrent fn()) -> List<Reply> {
  run_beside(() => tasks.map(asks, call), run_fetchers)
}

pub fn play_exactly(asks: [Ask], fetchers: Size = 2) -> List<Reply> {
  run_exactly(() => tasks.map(asks, call), fetchers)
}

// Gives each caller a core of its own, and two fetchers too. Each caller is one of the owners.
pub fn run_on_cores(callers: Size, caller: concurrent fn(Int)) {
  cores.each(callers + 2, thread => if thread < callers {
    caller(thread)
    Reads.close()
  } else {
    serve()
  })
}

pub fn outcomes(replies: [Reply]) -> List<Got> { replies.map(reply => reply.got) }

pub fn exact(at: Duration) -> Reply { Reply { got: :exact, at } }

// Runs `work` in a unit of work that a panic stops after a while.
pub fn stop_after(time: Duration, work: concurrent fn()) {
  _ = tasks.isolated(() => tasks.all(work, () => {
    _ = tasks.sleep(time)
    panic("a bug elsewhere in the request")
  })) catch tasks.StopReport(_) {}
}

// Runs `work` in a unit of work, and starts it again whenever that's stopped.
pub fn keep_running(work: concurrent fn()) {
  loop {
    tasks.isolated(work) catch tasks.StopReport(_) { continue }
    return
  }
}
