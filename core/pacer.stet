// Keeps a fetcher's thread awake at the moment when it's needed.
//
// A sleeping thread gets going 50 to 100 µs late, which is much of a hold, or of a fast device's
// trip. So a pacer ends its sleep that much sooner, and polls for whatever time is left. The
// thread's other tasks run between polls.
//
// The clock is passed in, since `serve` doesn't ask its callers for that port.

must only panic explicitly

import tasks

// A real clock can also give the same time for several polls in a row.
const max_unmoved_polls = 128

// A thread that has lost this much time is short of a processor, and polling would only keep other
// threads from theirs. So it just sleeps through its next trips.
const max_lost_time = 2ms
const trips_per_break = 512

pub type Pacer {
  // How much sooner a sleep is ended. It follows how late they've been, which keeps polling short.
  lead: Duration,
  max_lead: Duration,

  // How long to go on polling for a trip that's overdue.
  grace: Duration,

  // How far recent polls have overrun their grace, less what the others left of theirs.
  lost_time: Duration = 0s,
  trips_to_skip: Int = 0,
}

// Returns a pacer that polls for at most `max_poll` in each wait.
pub fn Pacer.new(max_poll: Duration) -> Pacer {
  // A wait polls through its lead and then its grace, so the two share `max_poll`. The lead may
  // have four fifths, as it has to cover a late wake. It starts at half of that, which is 80 µs by
  // default, and can then move either way.
  fifth = max_poll / 5
  max_lead = 4 * fifth
  Pacer { lead: max_lead / 2, max_lead, grace: fifth }
}

// Waits until `due`, or until the task is canceled.
pub fn Pacer.wait_until(edit self, due: MonotonicTime, now: fn() -> MonotonicTime) {
  if not @sleep_almost_until(due, now) { return }

  // Any poll may be long, since the thread's other tasks run during it.
  if not poll_until(due, polls_per_reading: 1, now) { return }
  left = due - now()
  if left > 0s { _ = Timer.sleep(left) }
}

// Has the thread awake from `due` until a little after, for the sake of another of its tasks.
pub fn Pacer.be_awake_at(edit self, due: MonotonicTime, now: fn() -> MonotonicTime) {
  if @grace <= 0s { return }
  if @trips_to_skip > 0 {
    @trips_to_skip -= 1
    return
  }

  // Reading the clock takes the batcher's lock, and the fetch's end cancels these polls anyway.
  if @sleep_almost_until(due, now) { _ = poll_until(due + @grace, polls_per_reading: 16, now) }
  @lost_time = max(@lost_time + max(now() - due, 0s) - @grace, 0s)
  if @lost_time >= max_lost_time { (@lost_time, @trips_to_skip) = (0s, trips_per_break) }
}

// Returns false if the task was canceled.
fn Pacer.sleep_almost_until(edit self, due: MonotonicTime, now: fn() -> MonotonicTime) -> Bool {
  left = due - now()
  if left <= 0s { return true }
  is_awake = left <= @lead or Timer.sleep(left - @lead) is :woke
  is_late = now() > due
  if is_awake or is_late { @adjust(is_late) }
  is_awake
}

// The lead settles where one sleep in four ends late.
fn Pacer.adjust(edit self, is_late: Bool) {
  @lead = if is_late { min(@lead + 3us, @max_lead) } else { max(@lead - 1us, 0s) }
}

// Returns false if the task was canceled. It stops early if the clock stands still, as in a test.
fn poll_until(end: MonotonicTime, polls_per_reading: Size, now: fn() -> MonotonicTime) -> Bool {
  var time = now(), unmoved = 0
  while time < end and unmoved < max_unmoved_polls {
    for _ in 0..polls_per_reading {
      if tasks.sleep(0s) is not :woke { return false }
    }

    before = replace(edit time, now())
    unmoved = if time == before { unmoved + polls_per_reading } else { 0 }
  }

  true
}
