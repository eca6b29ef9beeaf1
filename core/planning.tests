import ./helpers { policy, read_past, span }

test "a gap is read through only if it's cheaper than a trip" {
  expect policy().merged(span(0, 5), span(14, 20), []) == span(0, 20)
  expect policy().merged(span(14, 20), span(0, 5), []) == span(0, 20)
  expect policy().merged(span(0, 5), span(15, 20), []) is none
  expect policy().merged(span(15, 20), span(0, 5), []) is none
}

test "a suspect byte keeps two ranges apart only if it's in the gap between them" {
  (low, high, at) = (span(2, 5), span(8, 12), each(0..14))
  whole = if 5 <= at < 8 { none } else { some(span(2, 12)) }
  expect policy().merged(low, high, [span(at, at + 1)]) == whole
  expect policy().merged(high, low, [span(at, at + 1)]) == whole
  expect policy().merged(low, span(each(4, 5), 12), [span(0, 20)]) == span(2, 12)
}

test "if trips are free, only ranges that touch are merged" {
  free = Policy { ..policy(), trip_cost: 0s }
  expect free.merged(span(0, 5), span(5, 9), []) == span(0, 9)
  expect free.merged(span(0, 5), span(6, 9), []) is none
}

test "a batch doesn't grow past its limit, and over that it takes only reads of half its size" {
  expect policy(20).merged(span(0, 10), span(10, 20), []) == span(0, 20)
  expect policy(20).merged(span(0, 10), span(10, 21), []) is none
  expect policy(20).merged(span(0, 20), span(3, 4), []) == span(0, 20)
  expect policy(20).merged(span(0, 500), span(30, 280), []) == span(0, 500)
  expect policy(20).merged(span(0, 501), span(30, 280), []) is none
  expect policy(20).merged(span(0, 500), span(30, 40), []) is none
}

test "the largest costs and offsets don't overflow" {
  costly = Policy {
    trip_cost: Duration.from_ms(Int.max_value()),
    bytes_per_second: Int.max_value(),
    max_batch_bytes: 1 << 56,
  }

  expect costly.merged(span(0, 1), span((1 << 56) - 1, 1 << 56), []) == span(0, 1 << 56)
}

test "a trip's time is its fixed cost, plus that of its bytes" {
  expect policy().time_for(span(5, 30)) == 35ms
  expect Policy { ..policy(), bytes_per_second: 1 }.time_for(span(0, 1 << 56)) == forever
}

test "a trip may run for ten times its cost before it's late, and at least 20 ms" {
  fast = Policy { ..policy(), trip_cost: 0s }
  expect [1, 2, 3].map(size => fast.time_until_late(span(0, size))) == [20ms, 20ms, 30ms]
  expect Policy { ..policy(), bytes_per_second: 1 }.time_until_late(span(0, 1 << 56)) >= forever
}

test "a batch reads ahead as far as the option, the costs and both limits allow" {
  batch = span(100, 110)
  limits = Policy {
    trip_cost: each(0ms, 1ms, 10ms, 10_001us),
    bytes_per_second: 1000,
    max_batch_bytes: each(9, 10, 11, 15, 1000),
    cache_bytes: each(0, 10, 11, 14, 1000),
    read_ahead_bytes: each(0, 1, 9, 500),
  }

  expect limits.with_read_ahead(batch, []) == read_past(batch, limits)
}

test "extra bytes stop at the first one that's suspect" {
  (batch, start) = (span(100, 110), each(105..122))
  suspect = [span(117, 118), span(start, start + each(1, 5))]
  limits = Policy { ..policy(), cache_bytes: 1000, read_ahead_bytes: 9 }
  expect limits.with_read_ahead(batch, suspect) == read_past(batch, limits, suspect)
}

test "reading ahead doesn't overflow with the largest costs, limits and offsets" {
  most = 1 << 56
  boundless = Policy {
    trip_cost: Duration.from_ms(Int.max_value()),
    bytes_per_second: Int.max_value(),
    max_batch_bytes: most,
    cache_bytes: most,
    read_ahead_bytes: most,
  }

  expect boundless.with_read_ahead(span(most, most + 1), []) == span(most, 2 * most)
}
