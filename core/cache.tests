// Checks a Cache against a model that goes byte by byte, and follows the words of the rules.

import random
import ./helpers { span }

// Each trip brings different bytes, so a byte from the wrong one is noticed.
fn byte_from(trip: TripId, at: Int) -> u8 { u8((trip * 37 + at) % 251) }

fn haul_of(trip: TripId, range: Span) -> Haul {
  bytes = List.filled_by(range.size(), i => byte_from(trip, range.start + i))
  var haul = Haul.new(range, bytes, () => [])
  haul.cut_to_keep([range])
  haul
}

// The model's bytes begin here, so that blocks are cut in the middle of them.
const base = (16 << 10) - 40

type World {
  cache: Cache,
  owners: List<TripId?> = List.filled_by(120, _ => none),
  uses_so_far: List<TripId> = [],
  hits: Int = 0,
  next_trip: TripId = 0,
}

fn World.size(self) -> Int { @owners.count(owner => owner is not none) }

fn World.land(edit self, range: Span, changes: [Span]) {
  if range.size() > @cache.limit { return }
  trip = @next_trip
  @next_trip += 1
  var fresh = span_map.set_of(range)
  for change in changes { span_map.subtract(edit fresh, change) }
  @cache.keep(trip, haul_of(trip, range), fresh)

  for at in range.start..range.end {
    if not changes.any(change => change.start <= at < change.end) { @owners[at - base] = trip }
  }

  @uses_so_far.push(trip)
  while @size() > @cache.limit {
    oldest = @owners.filter_map(owner => owner).min_by(each => @uses_so_far.find_last(each) else -1)
    for edit owner in @owners {
      if owner == oldest { owner = none }
    }
  }
}

fn World.read(edit self, range: Span) {
  got = @cache.recall(range)?.copy_bytes(() => {})
  owners = @owners[range.start - base..range.end - base].filter_map(owner => owner)
  if owners.size < range.size() {
    expect got is none
    return
  }

  expect got == List.filled_by(range.size(), i => byte_from(owners[i], range.start + i))
  @uses_so_far.extend(owners)
  @hits += 1
}

fn World.change(edit self, range: Span) {
  @cache.forget(range)
  for edit owner in @owners[range.start - base..range.end - base] { owner = none }
}

fn World.check(self) {
  expect @cache.size() == @size() and @cache.hits == @hits

  // No buffer, and no bookkeeping, outlasts the bytes that it's for.
  shelf = @cache.shelf
  blocks = shelf.by_trip.values().flat_map(each => shelf.blocks.covering(each) else panic("gone"))
  expect blocks.sum(block => block.value.bytes.size) == @size()
  expect shelf.trips.size() == Set.of(@owners.filter_map(owner => owner)).size
}

fn any_span(edit rng: random.Rng, longest: Int) -> Span {
  start = base + rng.below(80)
  span(start, start + 1 + rng.below(longest))
}

test "a cache keeps, drops and answers as the plain model does" (seed: u32) {
  var world = World { cache: Cache.new(each(10, 45, 200)) }, rng = random.new(seed)
  for _ in 0..100 {
    match rng.below(8) {
      0..=1 => world.land(any_span(edit rng, 30), [])
      2 => world.land(any_span(edit rng, 40), List.filled_by(3, _ => any_span(edit rng, 15)))
      3 => world.change(any_span(edit rng, 15))
      else => world.read(any_span(edit rng, 15))
    }

    world.check()
  }
}

fn Cache.land(edit self, trip: TripId, range: Span) {
  @keep(trip, haul_of(trip, range), span_map.set_of(range))
}

test "a trip that's on both sides of another is used after it" {
  var cache = Cache.new(30)
  cache.land(0, span(0, 30))
  cache.land(1, span(10, 20))
  expect cache.recall(span(5, 25)) is not none
  cache.land(2, span(100, 110))
  expect cache.recall(span(10, 11)) is none and cache.size() == 30
}

test "a large trip is kept in small blocks, and a hit outlasts them" {
  var cache = Cache.new(1 << 20)
  cache.land(0, span(5, 100_000))
  cache.forget(span(20_000, 20_001))
  hit = cache.recall(span(20_001, 99_999)) else panic("it's kept")
  expect hit.blocks.all(block => block.value.bytes.size <= 16 << 10)
  cache.forget(span(0, 1 << 57))
  expect cache.size() == 0
  expect hit.copy_bytes(() => {}) == List.filled_by(79_998, i => byte_from(0, 20_001 + i))
}
