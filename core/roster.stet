// The fetchers that have nothing to do, each known by the key that wakes it.
//
// A wake on a key that they shared would reach every one of their threads. With a roster, new work
// wakes just one, and just one keeps a timer for the end of a hold.

must only panic explicitly

import tasks { Notify }

pub type Roster { resting: List<Notify> = [], timekeeper: Notify? = none }

pub fn Roster.new() -> Roster { Roster {} }

pub fn Roster.rest(edit self, fetcher: Notify) { @resting.push(fetcher) }

// Returns true if this fetcher should set a timer, or false if it may rest since another has.
// Requests fall due in the order they came, so a timer that's already set is never too late.
pub fn Roster.keep_time(edit self, fetcher: Notify) -> Bool {
  if @timekeeper is not none {
    @rest(fetcher)
    return false
  }

  @timekeeper = fetcher
  true
}

// Takes a fetcher off the roster, however it came to be awake.
pub fn Roster.remove(edit self, fetcher: Notify) {
  if @timekeeper == fetcher { @timekeeper = none }
  if @resting.find(fetcher) is some(at) { _ = @resting.remove(at) }
}

// Takes off the fetcher that should be woken for new work, or returns none if they're all awake.
// The one that rested last is the likeliest to still be in a processor's cache.
pub fn Roster.pick(edit self) -> Notify? { @resting.pop() else @timekeeper.take() }
