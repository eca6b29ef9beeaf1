// Clearing up after callers and fetchers whose unit of work was stopped, by a panic or a limit.
//
// They never come back to the batcher, so each leaves it a wake that's made when its unit ends.
// Whoever next takes in a read, asks for a job or checks on a trip then clears up, under the lock.

part of batcher

type Stops {
  // What `tasks.end_wake_count` was when stopped callers and fetchers were last looked for.
  seen: Int = 0,

  // The callers whose fetches were stopped along with others, so that none could be blamed.
  in_doubt: Set<Ticket> = Set(),
}

fn Stops.has_doubt(self) -> Bool { not @in_doubt.is_empty() }

// Forgets a caller that has left, and returns true if it was the last one in doubt.
fn Stops.forget(edit self, ticket: Ticket) -> Bool {
  @in_doubt.swap_remove(ticket) and @in_doubt.is_empty()
}

// While any caller is in doubt, each unit of work makes one trip at a time, so that the next stop
// has just one fetch to blame.
fn Batcher.has_to_wait_its_turn(self, unit: UnitId) -> Bool {
  @stops.has_doubt() and @fetches.any((_, other) => other.unit == unit)
}

// Such a fetcher stays off the roster, and passes on the wake that it may have been given.
fn Batcher.sit_out(edit self, now: MonotonicTime) -> Wait {
  if @pick_fetcher(now) is some(other) { other.wake_all() }
  :sleep
}

// Forgets the callers that were stopped, and ends the trips of the fetchers that were. If there has
// been no stop, it only compares two numbers.
fn Batcher.clear_up_after_stops(edit self) {
  claim @is_cleared_from(old self)

  count = tasks.end_wake_count()
  if count == @stops.seen { return }
  @stops.seen = count
  @wake_every_fetcher()
  gone = @callers.filter_map((key, caller) => if caller.unit.has_ended() { key } else { none })
  for ticket in gone {
    invariant @is_cleared_from(old self)

    _ = @remove_caller(ticket)
  }

  ended = @fetches.filter_map((_, each) => if each.unit.has_ended() { each.unit } else { none })
  for unit in ended {
    invariant @is_cleared_from(old self)

    @end_trips_of(unit)
  }

  // That may have answered some, and a fetcher may have been stopped before it woke its callers.
  for _, caller in @callers {
    if caller.answer is not none { caller.wake.wake_all() }
  }
}

// Ends the trips of a unit of work that was stopped. A lone trip counts as failed and isn't just
// repeated, since its range may be the cause. Of several, any might be, so they're tried again.
fn Batcher.end_trips_of(edit self, unit: UnitId) {
  claim @is_cleared_from(old self)

  lost = @fetches.filter_map((id, fetch) => if fetch.unit == unit { id } else { none })
  if lost is [id] {
    prove @is_alone_in_unit(id)
    _ = @fail_trip(id, :fetcher_stopped)
    prove every other: TripId {
      if @is_alone_in_unit(other) { (old self).is_alone_in_unit(other) }
    }

    return
  }

  for at, id in lost {
    invariant @starts_nothing_since(old self) and identical(@callers, old @callers)
    invariant every other: TripId {
      @fetches.get(other) == if lost[..at].has(other) { none } else { (old @fetches).get(other) }
    }

    @stops.in_doubt.extend(@schedule.riders_on(id).map(rider => rider.ticket))
    @give_back(id)
  }
}

// Clearing up adds no caller, puts nobody on a trip, and ends all of a unit's fetches or none.
spec fn Batcher.is_cleared_from(self, before: Batcher<E>) -> Bool {
  @keeps_callers_of(before)
    and @only_blames_stops(before)
    and @starts_nothing_since(before)
    and every id: TripId {
      if @is_alone_in_unit(id) { before.is_alone_in_unit(id) }
    }
}

spec fn Batcher.starts_nothing_since(self, before: Batcher<E>) -> Bool {
  @owners == before.owners
    and @schedule.policy == before.schedule.policy
    and @schedule.next_ticket == before.schedule.next_ticket
    and @schedule.next_trip >= before.schedule.next_trip
    and @schedule.changes == before.schedule.changes
    and identical(@cache, before.cache)
    and every ticket: Ticket {
      if @schedule.status(ticket) is :riding(_, _) {
        @schedule.status(ticket) == before.schedule.status(ticket)
      }
    }
}

// Whether each caller that has been answered since `before` was failed by its own second stop.
spec fn Batcher.only_blames_stops(self, before: Batcher<E>) -> Bool {
  every ticket, caller in @callers {
    if caller.answer is some(answer) and before.callers.get(ticket)?.answer is none {
      answer is :failed(:fetcher_stopped)
        and before.schedule.status(ticket) is :riding(span, trip)
        and trip.span == span
        and trip.is_second_try
        and before.is_alone_in_unit(trip.id)
    }
  }
}

// Whether a trip's is the only fetch under way in its unit of work.
spec fn Batcher.is_alone_in_unit(self, id: TripId) -> Bool {
  @fetches.get(id) is some(own)
    and every other, fetch in @fetches { other == id or fetch.unit != own.unit }
}
