// The state that callers and fetchers share. Each method runs under the batcher's lock.
//
// This is the usual path. stops.stet has what happens when a caller or a fetcher is stopped.

part of batcher

// A trip's outcome is `interrupted` if its fetch was canceled, whatever the fetch then returned.
internal type Outcome<E> = bytes(Haul) | failed(Cause<E>) | interrupted

// Who is making a trip, and the key that cancels it. The schedule knows nothing of threads, and has
// all else about the trip. Both records last until its fetch ends, even if it's called off.
type Fetch { unit: UnitId, called_off: Notify }

// All that a fetcher needs to make a trip.
internal data Errand { trip: Trip, due_back: MonotonicTime, called_off: Notify, may_be_kept: Bool }

// What a fetcher does next. If a trip leaves reads behind, `to_wake` is another fetcher's key.
internal type Job = fetch(Errand, to_wake: Notify?) | wait(Wait) | done

// What becomes of a new read. One that's taken comes with the key of any fetcher to wake.
internal type Admission = taken(Ticket, to_wake: Notify?) | kept(Hit) | refused

// E is the type that the fetch function fails with.
//
// On the usual path, a method doesn't wake a thread but returns its key. A thread that was woken
// under the lock would only wait for the lock. If a stop loses a wake, the clearing up makes it.
pub port type Batcher<E: Copy + Owned> {
  schedule: Schedule,
  cache: Cache,
  callers: Callers<E> = Map(),
  fetches: Map<TripId, Fetch> = Map(),

  // It says whom to wake when a request comes to wait and no other is waiting, and again whenever a
  // fetcher starts a trip that leaves some behind.
  roster: Roster = Roster.new(),

  // Busy or not, they all wait on this for rare news: a close, a stop, a fetcher that has left, or
  // work after a quiet spell.
  alarm: Notify,
  owners: Size,
  stops: Stops = Stops {},
}
  // The schedule has the range of each caller that's still waiting, and nobody else's.
  claim every ticket: Ticket {
    match @schedule.status(ticket) {
      :waiting(span) | :riding(span, _) =>
        @callers.get(ticket) is some(caller) and caller.answer is none and caller.span == span
      :absent => not @callers.has(ticket) or @callers[ticket].answer is not none
    }
  }

  claim every ticket, _ in @callers { ticket < @schedule.next_ticket }

  claim every id: TripId { @fetches.has(id) or not @schedule.is_needed(id) }

  // No step changes a caller's range, or an answer that it has been given.
  claim every method { @keeps_callers_of(old self) }

  // Nor does any change the costs that trips are planned by.
  claim every method { @schedule.policy == (old @schedule).policy }

  // The harm to rule out: no byte is kept from a trip that left before a report of that byte.
  claim is_up_to_date(@cache, @schedule.changes, @schedule.next_trip)
  claim every method except [report_change] { @schedule.changes == old @schedule.changes }

  // Only a read, a landing or a report changes what's kept, and nothing changes the limit.
  claim every method except [submit, finish, deliver, report_change] {
    identical(@cache, old @cache)
  }
  claim every method { @cache.limit == old @cache.limit }
  claim @schedule.policy.cache_bytes == @cache.limit

  // Only its owners close a batcher.
  claim every method except [close] { @owners == old @owners }

  // A caller is forgotten only when it collects, or by a step that clears up after stops.
  claim every method except [
    collect,
    remove_caller,
    submit,
    next_job,
    check_trip,
    clear_up_after_stops,
  ] {
    every ticket, _ in old @callers { @callers.has(ticket) }
  }

  // Only `finish` answers a caller, unless a fetcher was stopped on a second try for exactly its
  // range, and no other trip's fetch could have been the cause.
  claim every method except [finish, deliver, fail_trip] { @only_blames_stops(old self) }

spec fn is_up_to_date(cache: Cache, changes: [Change], next_trip: TripId) -> Bool {
  every byte: Int {
    if cache.at(byte) is some(kept) {
      kept.trip < next_trip and not schedule.is_outdated(changes, kept.trip, byte)
    }
  }
}

spec fn Batcher.keeps_callers_of(self, before: Batcher<E>) -> Bool {
  @schedule.next_ticket >= before.schedule.next_ticket and every ticket, caller in @callers {
    if before.callers.get(ticket) is some(earlier) {
      caller.span == earlier.span
        and caller.wake == earlier.wake
        and (earlier.answer is none or identical(caller.answer, earlier.answer))
    } else {
      ticket >= before.schedule.next_ticket and caller.answer is none
    }
  }
}

fn Batcher.is_closed(self) -> Bool { @owners == 0 }

internal fn Batcher.alarm_key(self) -> Notify { @alarm }

internal fn Batcher.now(self) -> MonotonicTime uses Clock { Clock.monotonic() }

// The fetchers that are still running put themselves back on the roster, so the others drop off it.
internal fn Batcher.wake_every_fetcher(edit self) uses tasks {
  @roster = Roster.new()
  @alarm.wake_all()
}

// Looks for kept bytes and for a trip in one step, so that no trip can land between the two.
internal fn Batcher.submit(edit self, span: Span, wake: Notify) -> Admission uses tasks, Clock {
  claim (result is :refused) == (old self).is_closed()

  // An open batcher answers at once just when all of the bytes are kept, and with those bytes.
  claim (result is :kept(_)) == (not (old self).is_closed() and (old @cache).has_all(span))
  claim if result is :kept(hit) { (old @cache).gives(hit, span) }
  claim if result is :taken(ticket, _) {
    ticket == (old @schedule).next_ticket
      and @callers.get(ticket) is some(caller)
      and caller.span == span
      and caller.wake == wake
  }

  if @is_closed() { return :refused }
  if @cache.recall(span) is some(hit) { return :kept(hit) }
  had_waiting = @schedule.has_waiting()
  @clear_up_after_stops()  // Every fetcher may be blocked, or none may be running.
  now = Clock.monotonic()
  ticket = @schedule.submit(span, now)
  @callers[ticket] = Caller {
    span: proof_only(span),
    unit: tasks.current_unit(),
    on_stop: @alarm.wake_one_at_end(),
    wake,
  }

  :taken(ticket, if had_waiting { none } else { @pick_fetcher(now) })
}

// Returns the key to wake, if any request is waiting.
fn Batcher.pick_fetcher(edit self, now: MonotonicTime) -> Notify? {
  if @schedule.has_waiting() { @roster.pick(@alarm, now) } else { none }
}

// Returns the caller's answer and forgets the caller, or returns none if it should go on waiting.
internal fn Batcher.collect(edit self, ticket: Ticket, is_giving_up: Bool) -> Answer<E>?
    uses tasks {
  claim if (old @callers).get(ticket)?.answer is some(answer) {
    identical(result, some(answer))
  } else if is_giving_up {
    result is some(:failed(:gave_up))
  } else {
    result is none and @leaves_alone(old self, ticket)
  }

  claim @callers.has(ticket) == (result is none)

  // The harm to rule out: one caller giving up never takes another off its trip, or calls that off.
  claim every other: Ticket { other == ticket or @leaves_alone(old self, other) }
  claim every other: Ticket {
    if other != ticket and (old @schedule).status(other) is :riding(_, trip) {
      @schedule.is_needed(trip.id)
    }
  }

  caller = @callers.get(ticket) else panic("a caller collects one answer")
  if caller.answer is none and not is_giving_up { return none }
  @remove_caller(ticket) else :failed(:gave_up)
}

// Returns the caller's answer if it has one, and otherwise withdraws its request.
fn Batcher.remove_caller(edit self, ticket: Ticket) -> Answer<E>? {
  claim identical(result, (old @callers).get(ticket)?.answer) and not @callers.has(ticket)
  claim every other: Ticket { other == ticket or @leaves_alone(old self, other) }
  claim identical(@fetches, old @fetches)

  Caller { on_stop, answer, .. } = @callers.swap_remove(ticket) else panic("a caller leaves once")
  on_stop.cancel()
  if answer is none and @schedule.withdraw(ticket) is some(id) {
    @fetches[id].called_off.wake_all()
  }

  if @stops.forget(ticket) { @wake_every_fetcher() }  // They needn't take turns any more.
  answer
}

// Whether a caller has the same answer, and the same place in the schedule, as it had before.
spec fn Batcher.leaves_alone(self, before: Batcher<E>, ticket: Ticket) -> Bool {
  identical(@callers.get(ticket), before.callers.get(ticket))
    and @schedule.status(ticket) == before.schedule.status(ticket)
}

// `wake` is the key that the fetcher will wait on, if there's no trip for it to make.
internal fn Batcher.next_job(edit self, wake: Notify) -> Job uses tasks, Clock {
  claim if result is :fetch(errand, _) {
    trip_rules.justifies(@schedule.policy, errand.trip.batch, @schedule.aboard(errand.trip.id))
      and @schedule.policy.may_read_ahead(errand.trip.batch, errand.trip.span)
      and every rider in @schedule.aboard(errand.trip.id) {
        @schedule.status(rider.ticket) == :riding(rider.span, errand.trip)
      }
  }

  // A fetcher is never sent home while a caller still needs an answer.
  claim if result is :done {
    @is_closed() and every _, caller in @callers { caller.answer is not none }
  }

  // The harm to rule out: while a read waits, a fetcher that could take it relies on being woken.
  // That may be left to one whose thread is busy.
  claim if result is :wait(:sleep) and not @stops.has_doubt() {
    every ticket: Ticket { @schedule.status(ticket) is not :waiting(_) }
  }

  @roster.remove(wake)
  @clear_up_after_stops()
  unit = tasks.current_unit()
  now = Clock.monotonic()
  if @has_to_wait_its_turn(unit) { return :wait(@sit_out(now)) }
  match @schedule.next_job(now, skips_hold: @is_closed()) {
    :fetch(trip) => {
      fetch = Fetch { unit, called_off: Notify.new() }
      @fetches[trip.id] = fetch
      :fetch(@errand_for(trip, fetch, now), @pick_fetcher(now))
    }
    :wait_until(due) => :wait(@roster.wait_for_hold(wake, due, now))
    :idle => if @is_finished() { :done } else { :wait(@roster.wait_for_work(wake, now)) }
  }
}

fn Batcher.errand_for(self, trip: Trip, fetch: Fetch, now: MonotonicTime) -> Errand {
  Errand {
    trip,
    due_back: now + @schedule.time_for(trip),
    called_off: fetch.called_off,
    may_be_kept: @cache.has_room_for(trip.span),
  }
}

// Having no read waiting isn't enough, since a trip that's under way may yet fail and leave more.
fn Batcher.is_finished(self) -> Bool { @is_closed() and @schedule.is_empty() }

// Returns whether a trip is still needed, now that some of its callers may have been stopped.
internal fn Batcher.check_trip(edit self, id: TripId) -> Bool uses tasks, Clock {
  claim result == @schedule.is_needed(id)

  @clear_up_after_stops()
  @schedule.is_needed(id)
}

internal fn Batcher.riders_on(self, id: TripId) -> List<Request> { @schedule.riders_on(id) }

internal fn Batcher.fresh_parts_of(self, trip: Trip) -> List<Span> {
  @schedule.fresh_on(trip.id)?.parts_of(trip.span) else []
}

// Answers a trip's callers, and returns the keys that wake them. If it leaves retries, it adds a
// key for another fetcher, since this one's thread may be held up before it asks for a job.
internal fn Batcher.finish(edit self, trip: Trip, outcome: Outcome<E>) -> List<Notify> uses Clock {
  // Each rider gets its own bytes, or the error if the trip was for exactly its range, or a retry.
  claim every ticket: Ticket {
    if (old @schedule).status(ticket) is :riding(span, ridden) and ridden.id == trip.id {
      request = Request { ticket, span }
      match outcome {
        :bytes(haul) => has_bytes(@callers, request, haul)
        :failed(cause) if ridden.blames(span, cause is :fetcher_stopped) =>
          has_error(@callers, request, cause)
        else => @schedule.status(ticket) == :waiting(span)
      }
    } else {
      @leaves_alone(old self, ticket)
    }
  }

  claim @wakes_all_answered(old self, result)

  // What's kept is just as a trip brought it. One that fails or is called off changes none of it.
  claim if outcome is :bytes(haul) and (old @schedule).fresh_on(trip.id) is some(fresh) {
    @cache.adds_only(old @cache, trip.id, haul, fresh)
  } else {
    identical(@cache, old @cache)
  }

  var wakes = match outcome {
    :bytes(haul) => return @deliver(trip.id, haul)
    :failed(cause) => @fail_trip(trip.id, cause)
    :interrupted => {
      @give_back(trip.id)
      List<Notify>()
    }
  }

  if @pick_fetcher(Clock.monotonic()) is some(key) { wakes.push(key) }
  wakes
}

// Whether `wakes` has the key of each caller that has been answered since `before`.
spec fn Batcher.wakes_all_answered(self, before: Batcher<E>, wakes: [Notify]) -> Bool {
  every ticket, caller in @callers {
    if caller.answer is not none and before.callers.get(ticket)?.answer is none {
      wakes.has(caller.wake)
    }
  }
}

fn Batcher.give_back(edit self, id: TripId) {
  _ = @fetches.swap_remove(id)
  @schedule.give_back(id, Clock.monotonic())
}

fn Batcher.deliver(edit self, id: TripId, haul: Haul) -> List<Notify> {
  claim every ticket: Ticket {
    if (old @schedule).status(ticket) is :riding(span, trip) and trip.id == id {
      has_bytes(@callers, Request { ticket, span }, haul)
    } else {
      @leaves_alone(old self, ticket)
    }
  }

  claim @wakes_all_answered(old self, result)
  claim if (old @schedule).fresh_on(id) is some(fresh) {
    @cache.adds_only(old @cache, id, haul, fresh)
  } else {
    identical(@cache, old @cache)
  }

  _ = @fetches.swap_remove(id)
  if @schedule.fresh_on(id) is some(fresh) { @cache.keep(id, haul, fresh) }
  riders = @schedule.deliver(id)
  prove every ticket: Ticket {
    if (old @schedule).status(ticket) is :riding(span, trip) and trip.id == id {
      riders.has(Request { ticket, span })
    } else {
      not riders.any(each => each.ticket == ticket)
    }
  }

  hand_out(edit @callers, riders, haul)
}

fn Batcher.fail_trip(edit self, id: TripId, cause: Cause<E>) -> List<Notify> {
  claim every ticket: Ticket {
    if (old @schedule).status(ticket) is :riding(span, trip) and trip.id == id {
      if trip.blames(span, cause is :fetcher_stopped) {
        has_error(@callers, Request { ticket, span }, cause)
      } else {
        identical(@callers.get(ticket), (old @callers).get(ticket))
          and @schedule.status(ticket) == :waiting(span)
      }
    } else {
      @leaves_alone(old self, ticket)
    }
  }

  claim @wakes_all_answered(old self, result)
  claim every other: TripId {
    @fetches.get(other) == if other == id { none } else { (old @fetches).get(other) }
  }

  _ = @fetches.swap_remove(id)
  blamed = @schedule.report_failure(id, Clock.monotonic(), is_stop: cause is :fetcher_stopped)
  prove every ticket: Ticket {
    if (old @schedule).status(ticket) is :riding(span, trip)
        and trip.id == id
        and trip.blames(span, cause is :fetcher_stopped) {
      blamed.has(Request { ticket, span })
    } else {
      not blamed.any(each => each.ticket == ticket)
    }
  }

  blame(edit @callers, blamed, cause)
}
