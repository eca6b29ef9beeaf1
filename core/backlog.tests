import random
import ./helpers { may_ride, policy, span, wastes_nothing }

fn backlog_of(wanted: [Span], limit: Size = 1000) -> Backlog {
  var backlog = Backlog.new(max_queued: each(0, 4, 256))
  for ticket, each in wanted {
    backlog.add(Request { ticket, span: each }, MonotonicTime.distant_past(), policy(limit))
  }

  backlog
}

test "a batch grows both ways, through a chain of neighbors" {
  backlog = backlog_of([span(50, 55), span(60, 65), span(70, 75), span(40, 45), span(85, 90)])
  expect backlog.batch_around(span(50, 55), policy(), []) == span(40, 75)
}

test "a long request is found behind a short one that's out of reach" {
  backlog = backlog_of([span(100, 105), span(20, 21), span(10, 95)])
  expect backlog.batch_around(span(100, 105), policy(), []) == span(10, 105)
}

test "a request as long as the limit is found there too, beside one that's over it" {
  backlog = backlog_of([span(100, 101), span(20, 21), span(10, 101), span(0, 500)], limit: 91)
  expect backlog.batch_around(span(100, 101), policy(91), []) == span(10, 101)
}

test "a request that would overfill the batch is passed over" {
  var backlog = backlog_of([span(0, 10), span(5, 40), span(12, 20)], limit: 20)
  expect backlog.batch_around(span(0, 10), policy(20), []) == span(0, 20)
  expect backlog.take_riders(span(0, 20), policy(20)).map(request => request.ticket) == [0, 2]
  expect backlog.oldest() is some((request, _)) and request.ticket == 1
}

test "a request that was removed no longer bridges a gap" {
  var backlog = backlog_of([span(0, 5), span(10, 15), span(20, 25)])
  expect backlog.remove(1)
  expect not backlog.remove(1)
  expect backlog.batch_around(span(0, 5), policy(), []) == span(0, 5)
}

type Length = Int where 1 <= it <= 40

test "batches waste nothing, and leave out nothing that would pay" (
  reads: List<(u8, Length)>,
  limit: u8,
  late: List<(u8, Length)>,
) {
  suspect = late.first_items(each(0, 3)).map(((start, size)) => span(start, start + size))
  wanted = reads.map(((start, size)) => span(start, start + size))
  var backlog = backlog_of(wanted, limit)
  var left = List.filled_by(wanted.size, ticket => Request { ticket, span: wanted[ticket] })
  while backlog.oldest() is some((oldest, _)) {
    expect oldest == left[0]
    batch = backlog.batch_around(oldest.span, policy(limit), suspect)
    taken = backlog.take_riders(batch, policy(limit))
    expect taken.has(oldest)
    expect taken.sorted_by(each => each.ticket)
      == left.filter(each => may_ride(each.span, batch, limit))
    expect batch.size() <= limit or batch == oldest.span
    expect wastes_nothing(batch, taken.map(each => each.span), suspect)

    left.retain(each => not taken.has(each))
    for each in left {
      whole = span(min(batch.start, each.span.start), max(batch.end, each.span.end))
      expect whole.size() > limit or not wastes_nothing(whole, [batch, each.span], suspect)
    }
  }

  expect left.is_empty()
}

// With no room for a queue, a backlog is the plain index alone.
test "a backlog gives the same answers however it's stored" (seed: u32, limit: u8) {
  var backlog = Backlog.new(max_queued: each(1, 8, 256)), plain = Backlog.new(max_queued: 0)
  var rng = random.new(seed)
  suspect = each(List<Span>(), [span(100, 200), span(300, 301)])
  for ticket in 0..200 {
    match rng.below(8) {
      0..=4 => {
        start = rng.below(400)
        request = Request { ticket, span: span(start, start + 1 + rng.below(40)) }
        due = MonotonicTime.distant_past() + 1ms * ticket
        backlog.add(request, due, policy(limit))
        plain.add(request, due, policy(limit))
      }
      5 => {
        leaver = max(ticket - rng.below(20), 0)
        expect backlog.remove(leaver) == plain.remove(leaver)
      }
      else => if plain.oldest() is some((oldest, _)) {
        batch = plain.batch_around(oldest.span, policy(limit), suspect)
        expect backlog.batch_around(oldest.span, policy(limit), suspect) == batch
        expect backlog.take_riders(batch, policy(limit)) == plain.take_riders(batch, policy(limit))
      }
    }

    expect backlog.oldest() == plain.oldest() and backlog.is_empty() == plain.is_empty()
  }
}
