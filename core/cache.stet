// The bytes that are kept from trips that have landed.
//
// Each block has a buffer that holds just its own bytes, so what's counted is what takes memory.

must only panic explicitly

import lru { Lru }
import sorted { SortedMap }
import ./haul { Haul, Piece }
import ./schedule { TripId }
import ./span_map { Entry, SpanMap, SpanSet }
import ./spans { Span }

data Block { trip: TripId, bytes: Frozen<List<u8>> }

// The blocks, by position and by trip.
type Shelf {
  blocks: SpanMap<Block> = SpanMap.new(),
  by_trip: SortedMap<(Int, Int), Span> = SortedMap.new(),  // The key is (trip, start).

  // The trips that have any blocks left, in order of use. It never drops one by itself.
  trips: Lru<TripId, ()> = Lru.new(max_entries: Int.max_value(), max_weight: 0),
}

pub type Cache { pub readonly limit: Size, pub readonly hits: Size = 0, shelf: Shelf = Shelf {} }

pub fn Cache.new(limit: Size) -> Cache { Cache { limit } }

pub fn Cache.size(self) -> Size { @shelf.blocks.size }

pub fn Cache.has_room_for(self, trip: Span) -> Bool { trip.size() <= @limit }

// Keeps the bytes of a haul's blocks that are still fresh, in place of any that were kept before.
pub fn Cache.keep(edit self, trip: TripId, haul: Haul, fresh: SpanSet) {
  for block in haul.blocks {
    for span in fresh.parts_of(block.span) {
      @shelf.forget(span)
      @shelf.add(span, Block { trip, bytes: block.narrowed(span) })
    }
  }

  if @shelf.first_of(trip) is not none { _ = @shelf.trips.put(trip, (), weight: 0) }
  while @shelf.blocks.size > @limit { @shelf.drop_oldest_trip() }
}

// Drops the kept bytes in `span`, and no others.
pub fn Cache.forget(edit self, span: Span) { @shelf.forget(span) }

// Returns the blocks that answer a read, or none unless all of its bytes are kept.
pub fn Cache.recall(edit self, span: Span) -> Hit? {
  blocks = try @shelf.blocks.covering(span)
  for block in blocks { _ = @shelf.trips.find_index(block.value.trip) }
  @hits += 1
  Hit { span, blocks }
}

// A read's blocks are shared with the cache, so that its bytes can be copied without the lock.
pub type Hit { span: Span, blocks: List<Entry<Block>> }

pub fn Hit.copy_bytes(self) -> List<u8> {
  var bytes = List<u8>()
  bytes.reserve_exact(@span.size())
  for block in @blocks {
    wanted = block.span.overlap(@span) else panic("a hit's blocks touch its range")
    bytes.extend(block.value.bytes[wanted.start - block.span.start..wanted.end - block.span.start])
  }

  bytes
}

fn Shelf.add(edit self, span: Span, take block: Block) {
  _ = @by_trip.put((block.trip, span.start), span)
  @blocks.add(span, block)
}

fn Shelf.forget(edit self, span: Span) {
  while @blocks.take_first(span) is some(entry) {
    Block { trip, bytes } = entry.value
    piece = Piece { span: entry.span, bytes }
    _ = @by_trip.remove((trip, piece.span.start))
    for side in [piece.span.below(span), piece.span.above(span)] {
      if side is some(rest) { @add(rest, Block { trip, bytes: piece.narrowed(rest) }) }
    }

    if @first_of(trip) is none { @trips.remove(trip) }
  }
}

// Returns the range of a trip's lowest block, if it has any left.
fn Shelf.first_of(self, trip: TripId) -> Span? {
  first = try @by_trip.iter().at_least((trip, 0)).first()
  if first.key.0 == trip { first.value } else { none }
}

fn Shelf.drop_oldest_trip(edit self) {
  (trip, _) = @trips.pop_oldest() else panic("each block belongs to a trip")
  while @first_of(trip) is some(span) { @forget(span) }
}
