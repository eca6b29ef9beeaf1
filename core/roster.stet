// The fetchers that have nothing to do, each known by the key that wakes it.
//
// A wake on a key that they shared would reach every one of their threads. With a roster, new work
// wakes just one, and just one keeps a precise timer for the end of a hold.
//
// But that one's thread may be busy. So while work keeps coming, the others stand by, and look for
// themselves now and then. After a quiet spell they sleep, and the next work wakes them all.

must only panic explicitly

import tasks { Notify }

// How long work that's due may wait for a fetcher that's standing by.
const stand_by_time = 5ms

const quiet_spell = 20ms

// How a free fetcher waits. A wake ends any of these.
pub type Wait =
  | keep_time(until: MonotonicTime)  // It has to be awake just as a hold ends.
  | stand_by(Duration)               // It looks for work again after about this long.
  | sleep                            // It has no timer.

data Timekeeper { wake: Notify, due: MonotonicTime }

pub type Roster {
  standing_by: List<Notify> = [],
  timekeeper: Timekeeper? = none,
  has_sleepers: Bool = false,
  last_work: MonotonicTime = MonotonicTime.distant_past(),
}

pub fn Roster.new() -> Roster { Roster {} }

// Adds a fetcher that found no read waiting, and says how it should wait.
pub fn Roster.wait_for_work(edit self, wake: Notify, now: MonotonicTime) -> Wait {
  if now >= @last_work + quiet_spell {
    @has_sleepers = true
    return :sleep
  }

  @standing_by.push(wake)
  :stand_by(stand_by_time)
}

// Adds a fetcher that found a read held until `due`. It keeps time, unless another does. Requests
// fall due in the order they came, so a timer that has yet to end is never too late.
pub fn Roster.wait_for_hold(
  edit self,
  wake: Notify,
  due: MonotonicTime,
  now: MonotonicTime,
) -> Wait {
  if @timekeeper is some(other) and now <= other.due {
    @standing_by.push(wake)
    return :stand_by(due - now + stand_by_time)
  }

  @timekeeper = Timekeeper { wake, due }
  :keep_time(due)
}

// Takes a fetcher off the roster, however it came to be awake.
pub fn Roster.remove(edit self, wake: Notify) {
  if @timekeeper?.wake == wake { @timekeeper = none }
  if @standing_by.find(wake) is some(at) { _ = @standing_by.remove(at) }
}

// Returns the key to wake for new work, and takes off those that it reaches. That's `everyone` if
// any are asleep, and none if they're all awake. Otherwise it's the one that came last, which is
// the likeliest to still be in a processor's cache.
pub fn Roster.pick(edit self, everyone: Notify, now: MonotonicTime) -> Notify? {
  if @has_sleepers {
    self = Roster { last_work: now }
    return everyone
  }

  @last_work = now
  @standing_by.pop() else @timekeeper.take()?.wake
}
