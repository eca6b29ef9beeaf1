// The callers that are waiting, and the answers that they've yet to collect.

part of batcher

internal type Answer<E> = bytes(Part) | failed(Cause<E>)

// A panic or a limit can stop a caller while it waits, as in a server's request. It then never
// comes back to the batcher, so `on_stop` wakes a fetcher to clear up after it.
type Caller<E> {
  span: ProofOnly<Span>,  // What it asked for.
  unit: UnitId,
  on_stop: EndWake,
  wake: Notify,
  answer: Answer<E>? = none,
}

type Callers<E> = Map<Ticket, Caller<E>>

// Whether a request's caller has been given the bytes that `haul` has for its range.
spec fn has_bytes<E>(callers: Callers<E>, request: Request, haul: Haul) -> Bool {
  callers.get(request.ticket) is some(caller)
    and caller.span == request.span
    and caller.answer is some(:bytes(part))
    and haul.has_bytes(request.span, part.bytes())
}

spec fn has_error<E>(callers: Callers<E>, request: Request, cause: Cause<E>) -> Bool {
  callers.get(request.ticket) is some(caller)
    and caller.span == request.span
    and caller.answer is some(:failed(given))
    and identical(given, cause)
}

// Whether a caller has the same key as before, and that's one of `wakes`.
spec fn is_woken_by<E>(
  callers: Callers<E>,
  before: Callers<E>,
  ticket: Ticket,
  wakes: [Notify],
) -> Bool {
  callers.get(ticket) is some(caller)
    and before.get(ticket)?.wake == caller.wake
    and wakes.has(caller.wake)
}

spec fn are_known<E>(callers: Callers<E>, requests: [Request]) -> Bool {
  every request in requests {
    callers.get(request.ticket) is some(caller) and caller.span == request.span
  }
}

// Gives each rider its bytes, and returns the keys that wake them.
fn hand_out<E: Copy + Owned>(
  edit callers: Callers<E>,
  riders: [Request],
  haul: Haul,
) -> List<Notify> {
  proved require are_known(callers, riders)
  claim every rider in riders { has_bytes(callers, rider, haul) }
  claim every rider in riders { is_woken_by(callers, old callers, rider.ticket, result) }
  claim every ticket: Ticket {
    riders.any(each => each.ticket == ticket)
      or identical(callers.get(ticket), (old callers).get(ticket))
  }

  var wakes = List<Notify>()
  wakes.reserve(riders.size)
  for place, rider in riders {
    wakes.push(give(edit callers, rider.ticket, :bytes(haul.part_for(place, rider.span))))
  }

  wakes
}

// Gives each rider the error, and returns the keys that wake them.
fn blame<E: Copy + Owned>(
  edit callers: Callers<E>,
  riders: [Request],
  cause: Cause<E>,
) -> List<Notify> {
  proved require are_known(callers, riders)
  claim every rider in riders { has_error(callers, rider, cause) }
  claim every rider in riders { is_woken_by(callers, old callers, rider.ticket, result) }
  claim every ticket: Ticket {
    riders.any(each => each.ticket == ticket)
      or identical(callers.get(ticket), (old callers).get(ticket))
  }

  var wakes = List<Notify>()
  for rider in riders { wakes.push(give(edit callers, rider.ticket, :failed(cause))) }

  wakes
}

// Gives a caller its answer, and returns the key that wakes it.
fn give<E: Copy + Owned>(
  edit callers: Callers<E>,
  ticket: Ticket,
  take answer: Answer<E>,
) -> Notify {
  claim callers.get(ticket) is some(caller)
    and (old callers).get(ticket) is some(before)
    and caller.span == before.span
    and caller.wake == before.wake
    and result == caller.wake
    and identical(caller.answer, some(old answer))
  claim every other: Ticket {
    other == ticket or identical(callers.get(other), (old callers).get(other))
  }

  edit caller = callers.get(ticket) else panic("a caller that leaves withdraws its request")
  caller.answer = answer
  caller.wake
}
