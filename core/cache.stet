// The bytes that are kept from trips that have landed.
//
// Each block has a buffer that holds just its own bytes, so what's counted is what takes memory.

must only panic explicitly

import lru { Lru }
import sorted { SortedMap }
import ./haul { Haul, Piece }
import ./schedule { TripId }
import ./span_map { Entry, SpanMap, SpanSet }
import ./spans { Span }

data Block { trip: TripId, bytes: Frozen<List<u8>> }

// A byte that's kept, and the trip that brought it.
pub data Kept { trip: TripId, value: u8 }

// The blocks, by position and by trip.
type Shelf {
  blocks: SpanMap<Block> = SpanMap.new(),
  by_trip: SortedMap<(Int, Int), Span> = SortedMap.new(),  // The key is (trip, start).

  // The trips that have any blocks left, in order of use. It never drops one by itself.
  trips: Lru<TripId, ()> = Lru.new(max_entries: Int.max_value(), max_weight: 0),
}
  // No buffer has more than the bytes that are counted for it.
  claim every byte: Int {
    if @blocks.at(byte) is some(block) { block.value.bytes.size == block.span.size() }
  }

spec fn Shelf.at(self, byte: Int) -> Kept? { kept_in(try @blocks.at(byte), byte) }

spec fn kept_in(block: Entry<Block>, byte: Int) -> Kept? {
  Kept { trip: block.value.trip, value: try block.value.bytes.get(byte - block.span.start) }
}

pub type Cache { pub readonly limit: Size, pub readonly hits: Size = 0, shelf: Shelf = Shelf {} }
  claim @shelf.blocks.size <= @limit
  claim every method { @limit == old @limit }

// Returns what's kept for a byte of the device. The claims below describe a cache by this alone.
pub spec fn Cache.at(self, byte: Int) -> Kept? { @shelf.at(byte) }

pub spec fn Cache.has_all(self, span: Span) -> Bool {
  every byte: Int {
    if span.has(byte) { @at(byte) is not none }
  }
}

// Whether a hit is for `span`, and has just what's kept for it.
pub spec fn Cache.gives(self, hit: Hit, span: Span) -> Bool {
  hit.span == span and every byte: Int {
    if span.has(byte) { hit.at(byte) == @at(byte) }
  }
}

pub fn Cache.new(limit: Size) -> Cache {
  claim result.limit == limit and every byte: Int { result.at(byte) is none }

  Cache { limit }
}

pub fn Cache.size(self) -> Size { @shelf.blocks.size }

pub fn Cache.has_room_for(self, trip: Span) -> Bool { trip.size() <= @limit }

// Keeps the bytes of a haul's pieces that are still fresh, in place of any that were kept before.
pub fn Cache.keep(edit self, trip: TripId, haul: Haul, fresh: SpanSet) {
  claim @adds_only(old self, trip, haul, fresh)

  for piece in haul.to_keep {
    for span in fresh.parts_of(piece.span) {
      @shelf.forget(span)
      @shelf.add(span, Block { trip, bytes: piece.narrowed(span) })
    }
  }

  if @shelf.first_of(trip) is not none { _ = @shelf.trips.put(trip, (), weight: 0) }
  while @shelf.blocks.size > @limit {
    invariant @shelf.adds_only(old @shelf, trip, haul, fresh)

    @shelf.drop_oldest_trip()
  }
}

// Whether each byte is kept as it was before, or else is fresh and just as this trip brought it.
pub spec fn Cache.adds_only(self, before: Cache, trip: TripId, haul: Haul, fresh: SpanSet) -> Bool {
  @shelf.adds_only(before.shelf, trip, haul, fresh)
}

spec fn Shelf.adds_only(self, before: Shelf, trip: TripId, haul: Haul, fresh: SpanSet) -> Bool {
  every byte: Int {
    if @at(byte) is some(kept) and before.at(byte) != kept {
      fresh.has(byte) and kept.trip == trip and haul.whole.get(byte - haul.trip.start) == kept.value
    }
  }
}

// Drops the kept bytes in `span`, and no others.
pub fn Cache.forget(edit self, span: Span) {
  claim every byte: Int {
    @at(byte) == if span.has(byte) { none } else { (old self).at(byte) }
  }

  @shelf.forget(span)
}

// Returns the blocks that answer a read, or none unless all of its bytes are kept.
pub fn Cache.recall(edit self, span: Span) -> Hit? {
  claim (result is not none) == (old self).has_all(span)
  claim if result is some(hit) { (old self).gives(hit, span) }
  claim every byte: Int { @at(byte) == (old self).at(byte) }
  claim @hits == old @hits + if result is none { 0 } else { 1 }

  blocks = try @shelf.blocks.covering(span)
  prove every block in blocks {
    @shelf.blocks.at(block.span.start) == block and block.value.bytes.size == block.span.size()
  }

  prove every byte: Int {
    if span.has(byte) {
      blocks.first_where(block => block.span.has(byte)) == @shelf.blocks.at(byte)
    }
  }

  for block in blocks { @shelf.mark_used(block.value.trip) }
  @hits += 1
  Hit { span, blocks }
}

// A read's blocks are shared with the cache, so that its bytes can be copied without the lock.
pub type Hit { pub readonly span: Span, blocks: List<Entry<Block>> }
  claim span_map.is_chain_over(@blocks, @span)
  claim every block in @blocks { block.value.bytes.size == block.span.size() }

pub spec fn Hit.at(self, byte: Int) -> Kept? {
  kept_in(try @blocks.first_where(block => block.span.has(byte)), byte)
}

// Calls `pause` between blocks.
pub fn Hit.copy_bytes(self, pause: fn()) -> List<u8> {
  claim result.size == @span.size()
  claim every i, value in result { @at(@span.start + i)?.value == value }

  var bytes = List<u8>()
  bytes.reserve_exact(@span.size())
  for done, block in @blocks {
    invariant @span.start + bytes.size
      == if done == 0 { @span.start } else { min(@blocks[done - 1].span.end, @span.end) }
    invariant every each in @blocks[..done] { each.span.end <= @blocks[done - 1].span.end }

    if done > 0 { pause() }
    wanted = block.span.overlap(@span) else panic("a hit's blocks touch its range")
    bytes.extend(block.value.bytes[wanted.start - block.span.start..wanted.end - block.span.start])
  }

  bytes
}

fn Shelf.add(edit self, span: Span, take block: Block) {
  proved require block.bytes.size == span.size()
  proved require every byte: Int { not span.has(byte) or @at(byte) is none }
  claim @blocks.size == old @blocks.size + span.size()
  claim every byte: Int {
    @at(byte)
      == if span.has(byte) {
        kept_in(Entry { span, value: old block }, byte)
      } else {
        (old self).at(byte)
      }
  }

  _ = @by_trip.put((block.trip, span.start), span)
  @blocks.add(span, block)
}

fn Shelf.forget(edit self, span: Span) {
  claim every byte: Int {
    @at(byte) == if span.has(byte) { none } else { (old self).at(byte) }
  }

  claim @blocks.size <= old @blocks.size

  while @blocks.take_first(span) is some(entry) {
    invariant every byte: Int { span.has(byte) or @at(byte) == (old self).at(byte) }

    Block { trip, bytes } = entry.value
    piece = Piece { span: entry.span, bytes }
    _ = @by_trip.remove((trip, piece.span.start))
    if piece.span.below(span) is some(rest) {
      @add(rest, Block { trip, bytes: piece.narrowed(rest) })
    }

    if piece.span.above(span) is some(rest) {
      @add(rest, Block { trip, bytes: piece.narrowed(rest) })
    }

    if @first_of(trip) is none { @trips.remove(trip) }
  }
}

// Makes a trip the last to be dropped. An Lru has no call just for that, but any lookup does it.
fn Shelf.mark_used(edit self, trip: TripId) { _ = @trips.find_index(trip) }

// Returns the range of a trip's lowest block, if it has any left.
fn Shelf.first_of(self, trip: TripId) -> Span? {
  first = try @by_trip.iter().at_least((trip, 0)).first()
  if first.key.0 == trip { first.value } else { none }
}

fn Shelf.drop_oldest_trip(edit self) {
  claim every byte: Int { @at(byte) is none or @at(byte) == (old self).at(byte) }

  (trip, _) = @trips.pop_oldest() else panic("each block belongs to a trip")
  while @first_of(trip) is some(span) { @forget(span) }
}
