// The fetchers that have nothing to do, each known by the key that wakes it.
//
// A wake on a key that they shared would reach every one of their threads. With a roster, new work
// wakes just one, and just one keeps a precise timer for the end of a hold.
//
// But that one's thread may be busy. So while work keeps coming, the others stand by, and look for
// themselves now and then. After a quiet spell they sleep, and the next work wakes them all.

must only panic explicitly

import tasks { Notify }

// How long work that's due may wait for a fetcher that's standing by.
pub const stand_by_time = 5ms

const quiet_spell = 20ms

data Timekeeper { fetcher: Notify, due: MonotonicTime }

pub type Roster {
  standing_by: List<Notify> = [],
  timekeeper: Timekeeper? = none,
  has_sleepers: Bool = false,
  last_work: MonotonicTime = MonotonicTime.distant_past(),
}

pub fn Roster.new() -> Roster { Roster {} }

// Returns true if this fetcher should stand by, or false if it may sleep.
pub fn Roster.rest(edit self, fetcher: Notify, now: MonotonicTime) -> Bool {
  if now >= @last_work + quiet_spell {
    @has_sleepers = true
    return false
  }

  @standing_by.push(fetcher)
  true
}

// Returns true if this fetcher should keep time, or false if it should stand by since another does.
// Requests fall due in the order they came, so a timer that has yet to end is never too late.
pub fn Roster.keep_time(
  edit self,
  fetcher: Notify,
  due: MonotonicTime,
  now: MonotonicTime,
) -> Bool {
  if @timekeeper is some(other) and now <= other.due {
    @standing_by.push(fetcher)
    return false
  }

  @timekeeper = Timekeeper { fetcher, due }
  true
}

// Takes a fetcher off the roster, however it came to be awake.
pub fn Roster.remove(edit self, fetcher: Notify) {
  if @timekeeper?.fetcher == fetcher { @timekeeper = none }
  if @standing_by.find(fetcher) is some(at) { _ = @standing_by.remove(at) }
}

// Returns the key to wake for new work, and takes off those that it reaches. That's `everyone` if
// any are asleep, and none if they're all awake. Otherwise it's the one that came last, which is
// the likeliest to still be in a processor's cache.
pub fn Roster.pick(edit self, everyone: Notify, now: MonotonicTime) -> Notify? {
  if @has_sleepers {
    self = Roster { last_work: now }
    return everyone
  }

  @last_work = now
  @standing_by.pop() else @timekeeper.take()?.fetcher
}
