import random
import ./backlog { Ticket }
import ./helpers { span }

const trip = span(1000, 1000 + 4 * max_copy)
const contents: List<u8> = List.filled_by(4 * max_copy, i => u8(i % 251))

fn rider(ticket: Ticket, from: Size, size: Size) -> Request {
  Request { ticket, span: span(trip.start + from, trip.start + from + size) }
}

test "each rider gets its own bytes, whoever joins or leaves after the cutting" (seed: u32) {
  var rng = random.new(seed)
  var riders = List.filled_by(8, ticket => {
    size = rng.choice([1, 100, 4096, max_copy, max_copy + 1, 4 * max_copy]) else 1
    rider(ticket, rng.below(4 * max_copy - size + 1), size)
  })

  haul = Haul.new(trip, contents, () => copy riders[..rng.below(5)])
  if rng.below(2) == 0 { _ = riders.swap_remove(rng.below(8)) }
  for place, each in riders {
    plain = copy contents[each.span.start - trip.start..each.span.end - trip.start]
    expect haul.part_for(place, each.span).into_bytes() == plain
  }
}

fn buffer_sizes(early: List<Request>, late: Request) -> List<Int> {
  haul = Haul.new(trip, contents, () => early)
  riders = early + [late]
  List.filled_by(riders.size, i => haul.part_for(i, riders[i].span).buffer.size)
}

test "small reads don't hold on to the trip's buffer, even if they joined late" {
  expect buffer_sizes([rider(0, 0, 5), rider(1, 9, max_copy)], rider(2, 7, 3)) == [5, max_copy, 3]
}

test "riders share the buffer if one is large, or if copies would take more memory" {
  late = rider(9, 7, 3)
  expect buffer_sizes([rider(0, 0, max_copy + 1)], late).all(size => size == 4 * max_copy)
  expect buffer_sizes(List.filled_by(5, i => rider(i, i, max_copy)), late)
    .all(size => size == 4 * max_copy)
}

test "a fetcher holds on to a limited number of buffers, and only small ones" {
  var loans = Loans.new()
  loans.add(Haul.new(trip, contents, () => [rider(0, 0, 4 * max_copy)]))
  expect loans.buffers.is_empty()
  loans.add(Haul.new(trip, contents, () => List.filled_by(100, i => rider(i, i, 1))))
  loans.add(Haul.new(span(0, 2), [7, 8], () => []))
  expect loans.buffers.size == max_loans and loans.buffers[max_loans - 1].value == [7, 8]
}
