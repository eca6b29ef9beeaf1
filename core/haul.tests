import random
import ./backlog { Ticket }
import ./helpers { span }

const trip = span(1000, 1000 + 4 * small)
const contents: List<u8> = List.filled_by(4 * small, i => u8(i % 251))

fn rider(ticket: Ticket, from: Size, size: Size) -> Request {
  Request { ticket, span: span(trip.start + from, trip.start + from + size) }
}

test "each rider gets its own bytes, whoever joins or leaves after the cutting" (seed: u32) {
  var rng = random.new(seed)
  var riders = List.filled_by(8, ticket => {
    size = rng.choice([1, 100, 4096, small, small + 1, 4 * small]) else 1
    rider(ticket, rng.below(4 * small - size + 1), size)
  })

  haul = Haul.new(trip, contents, () => copy riders[..rng.below(5)])
  if rng.below(2) == 0 { _ = riders.swap_remove(rng.below(8)) }
  for place, each in riders {
    plain = copy contents[each.span.start - trip.start..each.span.end - trip.start]
    expect haul.part_for(place, each.span).into_bytes() == plain
  }
}

fn buffer_sizes(early: List<Request>, late: Request) -> List<Int> {
  haul = Haul.new(trip, contents, () => early)
  riders = early + [late]
  List.filled_by(riders.size, i => haul.part_for(i, riders[i].span).buffer.size)
}

test "small reads don't hold on to the trip's buffer, even if they joined late" {
  expect buffer_sizes([rider(0, 0, 5), rider(1, 9, small)], rider(2, 7, 3)) == [5, small, 3]
}

test "riders share the buffer if one is large, or if copies would take more memory" {
  late = rider(9, 7, 3)
  expect buffer_sizes([rider(0, 0, small + 1)], late).all(size => size == 4 * small)
  expect buffer_sizes(List.filled_by(5, i => rider(i, i, small)), late)
    .all(size => size == 4 * small)
}

test "a fetcher holds on to a limited number of buffers, and only small ones" {
  var loans = Loans.new()
  loans.add(Haul.new(trip, contents, () => [rider(0, 0, 4 * small)]))
  expect loans.buffers.is_empty()
  loans.add(Haul.new(trip, contents, () => List.filled_by(100, i => rider(i, i, 1))))
  loans.add(Haul.new(span(0, 2), [7, 8], () => []))
  expect loans.buffers.size == max_loans and loans.buffers[max_loans - 1].value == [7, 8]
}
