// Waits are rounded up to milliseconds in tests, so these pacers have far longer leads than usual.

import sim

fn now() -> MonotonicTime { Clock.monotonic() }

fn time_of(work: fn(MonotonicTime)) -> Duration {
  sim.set_max_delay(0ms)
  start = Clock.monotonic()
  work(start)
  Clock.monotonic() - start
}

test "a wait lasts until it's due, whatever the lead, even if polling doesn't move the clock" {
  var pacer = Pacer.new(each(0s, 200us, 5ms, 1s, forever))
  time = each(0s, 1ms, 7ms)
  expect time_of(start => pacer.wait_until(start + time, now)) == time
}

type Millis = Int where 0 <= it <= 40
type Turn = Int where 1 <= it <= 9

// Returns how long `work` takes beside a task that computes for `turn` between its waits.
fn time_beside_task(turn: Duration, work: fn(MonotonicTime)) -> Duration {
  tasks.cancel_when(
    () => time_of(work),
    () => while tasks.sleep(0s) is :woke { sim.block_core(turn) },
  )
}

test "beside a busy task, polling never makes a hold longer than a plain sleep" (
  time: Millis,
  turn: Turn,
  poll: Millis,
) {
  var pacer = Pacer.new(5ms * poll)
  (due, length) = (1ms * time, 1ms * turn)
  held = time_beside_task(length, start => pacer.wait_until(start + due, now))
  expect due <= held <= time_beside_task(length, _ => _ = Timer.sleep(due))
}

test "a cancel ends a wait, and teaches the pacer nothing" {
  var pacer = Pacer.new(200us)
  expect time_of(start => tasks.limit_waits(3ms, () => pacer.wait_until(start + 1h, now))) == 3ms
  expect pacer == Pacer.new(200us)
}

test "the thread wakes ahead of a trip's end, unless it may not poll" {
  var pacer = Pacer.new(5ms), idle = Pacer.new(0s)
  expect time_of(start => pacer.be_awake_at(start + 10ms, now)) == 8ms
  expect time_of(start => idle.be_awake_at(start + 10ms, now)) == 0s
}

test "the lead follows how late sleeps are, within the limit on polling" {
  var pacer = Pacer.new(200us)
  for _ in 0..100 { pacer.adjust(is_late: pacer.lead < 55us) }
  expect 54us <= pacer.lead < 58us
  for _ in 0..100 { pacer.adjust(is_late: true) }
  expect pacer.lead + pacer.grace == 200us
  for _ in 0..200 { pacer.adjust(is_late: false) }
  expect pacer.lead == 0s
}

// Returns how long the pacer took over a trip that's due back after `time`.
fn Pacer.follow_trip(edit self, time: Duration) -> Duration {
  time_of(start => @be_awake_at(start + time, now))
}

test "a thread that keeps running late takes a break from polling" {
  var pacer = Pacer.new(5ms)
  _ = pacer.follow_trip(-2ms)
  expect pacer.follow_trip(10ms) > 0s
  _ = pacer.follow_trip(-2ms)
  expect pacer.trips_to_skip == 0
  _ = pacer.follow_trip(-2ms)
  for _ in 0..trips_per_break { expect pacer.follow_trip(10ms) == 0s }
  expect pacer.follow_trip(10ms) > 0s
}
