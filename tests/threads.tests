// Callers and fetchers on several cores, which the simulator interleaves at every operation.

import batcher
import cores
import sim
import tasks
import ./device { BadByte, Device, FakeDevice }
import ./rig { Ask, Reads, run_on_cores }

const bad_byte = 37

with Device = FakeDevice { bad: [bad_byte] }

type Offset = Int where 0 <= it < 90
type Length = Int where 1 <= it <= 25
type Millis = Int where 0 <= it <= 30

data Caller { offset: Offset, size: Length, at: Millis, patience: Millis? }

type Callers = List<Caller> where 1 <= it.size <= 6

fn call_and_check(caller: Caller) {
  Caller { offset, size, at, patience } = caller
  limit = patience.map(ms => 1ms * ms) else forever
  got = rig.call(Ask { offset, size, at: 1ms * at, patience: limit }).got
  if patience is not none and got is :failed(:gave_up) { return }
  is_bad = offset <= bad_byte < offset + size
  expect got == if is_bad { :failed(:device(BadByte { at: bad_byte })) } else { :exact }
}

fn race(callers: [Caller], options: batcher.Options = rig.options) {
  with Reads = batcher.new<BadByte>(options, owners: callers.size) {
    simulate(only: [], () => run_on_cores(callers.size, i => call_and_check(callers[i])))
  }

  expect Device.peak() <= 2
}

test "each caller gets its own bytes or its own error, whoever else gives up" (callers: Callers) {
  race(callers)
}

test "reading ahead changes nobody's answer" (callers: Callers) {
  race(callers, batcher.Options { ..rig.options, cache_bytes: 40, read_ahead_bytes: 9 })
}

// By these costs, a trip is late after 20 ms, so every one that isn't called off becomes late.
test "late trips change nobody's answer" (callers: Callers)
    with Device = FakeDevice { bad: [bad_byte], trip_time: 25ms, fault_time: 1s } {
  options = batcher.Options {
    ..rig.disk_options,
    trip_cost: 1ms,
    cache_bytes: 40,
    read_ahead_bytes: 9,
  }

  race(callers, options)
}

test "a caller that gives up around the time a trip leaves, fails or lands harms nobody" {
  race([
    Caller { offset: 20, size: 10, at: 0, patience: each(1, 2, 3, 12, 22) },
    Caller { offset: 22, size: 4, at: each(0, 2, 12), patience: none },
    Caller { offset: 35, size: 5, at: 1, patience: none },
  ])
}

test "a read that races with close is answered or refused"
    with Reads = batcher.new<BadByte>(rig.options) {
  simulate(only: [], () => run_on_cores(3, i => if i > 0 {
    expect rig.read(5 * i, 5) is :exact | :failed(:closed)
  }))
}

test "a deadline around the threads ends the callers and the fetchers"
    with Reads = batcher.new<BadByte>(rig.options, owners: 2) {
  tasks.limit_waits(5ms, () => run_on_cores(2, i => {
    expect rig.read(100 * i, 5) == :failed(:gave_up)
  }))
}

// Only a trip of more than 16 KiB has pieces cut from it, and only if each read is 16 KiB or less.
test "callers who join or leave as a large trip lands change nobody's bytes"
    with Device = FakeDevice { size: 20_000 } {
  asks = [
    Ask { offset: 3, size: 20, patience: 12ms },
    Ask { offset: 25, size: each(9000, 17_000) },
    Ask { offset: 9027, size: 9000 },
    Ask { offset: 18_029, size: 20 },
    Ask { offset: 700, size: 20, at: 12ms },
  ]

  with Reads = batcher.new<BadByte>(rig.options, owners: asks.size) {
    simulate(only: [], () => run_on_cores(asks.size, i => {
      got = rig.call(asks[i]).got
      expect got is :exact or (i == 0 and got is :failed(:gave_up))
    }))
  }
}

test "a trip is called off at once, even if its last caller gives up just as it leaves"
    with Reads = batcher.new<BadByte>(rig.options) {
  simulate(only: [], () => {
    sim.set_max_delay(0ms)
    start = Clock.monotonic()
    run_on_cores(1, _ => call_and_check(Caller { offset: 0, size: 5, at: 0, patience: 2 }))
    expect Clock.monotonic() - start == 2ms
  })
}

test "a fetcher that's canceled at any time changes nobody's answer" (
  callers: Callers,
  lifetime: Millis,
) {
  with Reads = batcher.new<BadByte>(rig.options, owners: callers.size) {
    simulate(only: [], () => cores.each(callers.size + 2, thread => if thread < callers.size {
      call_and_check(callers[thread])
      Reads.close()
    } else {
      limit = if thread == callers.size { 1ms * lifetime } else { forever }
      tasks.limit_waits(limit, rig.serve)
    }))
  }
}
