// The bytes that a trip brought back, and each rider's part of them.
//
// A thread that frees a buffer keeps the memory for its own later use. If callers shared every
// trip's buffer, each of their threads would soon be keeping megabytes. So small reads get copies,
// and the buffer stays with the fetcher, whose next trip can use the memory again.

must only panic explicitly

import ./backlog { Request }
import ./spans { Span }

// The most that's copied for one rider. That takes less time than waking the caller does.
const max_copy = 16 << 10

// The most that the cache keeps in one buffer, so that dropping part of one takes a short copy.
const block_size = 16 << 10

// A caller's bytes are the `size` that begin at `from` in `buffer`.
pub type Part { pub readonly buffer: Frozen<List<u8>>, from: Size, size: Size }
  where from + size <= buffer.size

pub spec fn Part.bytes(self) -> [u8] { @buffer[@from..@from + @size] }

pub fn Part.into_bytes(take self) -> List<u8> {
  claim result == (old self).bytes()

  if @size == @buffer.size { return @buffer.into_owned() }
  copy @buffer[@from..@from + @size]
}

// Returns a part that has all of `bytes`.
pub fn Part.of(take bytes: List<u8>) -> Part {
  claim result.bytes() == old bytes

  size = bytes.size
  Part { buffer: Frozen.of(bytes), from: 0, size }
}

// Some of a trip's bytes, in a buffer of their own.
pub data Piece { span: Span, bytes: Frozen<List<u8>> }

// Returns the bytes of a range inside the piece. Unless that's all of them, they're a copy.
pub fn Piece.narrowed(self, span: Span) -> Frozen<List<u8>> {
  claim if @bytes.size == @span.size() {
    @span.covers(span) and result.value == @bytes[span.start - @span.start..span.end - @span.start]
  }

  if span == @span { return @bytes }
  bytes = @bytes.slice(span.start - @span.start, span.end - @span.start)
  Frozen.of(copy bytes else panic("a piece only shrinks"))
}

pub type Haul {
  pub readonly trip: Span,
  pub readonly whole: Frozen<List<u8>>,

  // Copies of parts of `whole`: one for each rider or none at all, and those for the cache.
  for_riders: List<Piece> = [],
  pub readonly to_keep: List<Piece> = [],
} where whole.size == trip.end - trip.start
  claim every piece in @for_riders { @has_bytes(piece.span, piece.bytes.value) }
  claim every piece in @to_keep { @has_bytes(piece.span, piece.bytes.value) }

// Whether the trip covered `span`, and these are the bytes that it brought back for that range.
pub spec fn Haul.has_bytes(self, span: Span, bytes: [u8]) -> Bool {
  @trip.start <= span.start
    and span.end <= @trip.end
    and bytes == @whole[span.start - @trip.start..span.end - @trip.start]
}

// Cuts out the riders' pieces ahead of time, since that needs no lock. It cuts none if they'd be
// slow to copy, or would take more memory than the buffer does.
pub fn Haul.new(trip: Span, take bytes: List<u8>, find_riders: fn() -> List<Request>) -> Haul {
  require bytes.size == trip.size()
  claim result.trip == trip and result.whole.value == old bytes

  var haul = Haul { trip, whole: Frozen.of(bytes) }
  if trip.size() <= max_copy { return haul }
  riders = find_riders()
  if riders.all(rider => rider.span.size() <= max_copy)
      and riders.sum(rider => i128(rider.span.size())) <= trip.size() {
    haul.for_riders = riders.map(rider => Piece { span: rider.span, bytes: haul.cut(rider.span) })
  }

  haul
}

// Copies out the ranges that are to be kept, since that needs no lock either. They're cut at each
// multiple of `block_size`, and each piece becomes one of the cache's blocks.
pub fn Haul.cut_to_keep(edit self, spans: [Span]) {
  for span in spans {
    var start = span.start
    while start < span.end {
      part = Span { start, end: min(start - start % block_size + block_size, span.end) }
      @to_keep.push(Piece { span: part, bytes: @cut(part) })
      start = part.end
    }
  }
}

// Returns the part for the rider at `place` in the trip's list. That may have changed since the
// pieces were cut, if a rider joined or left.
pub fn Haul.part_for(self, place: Int, span: Span) -> Part {
  // By any of the three routes, the bytes are those of the rider's own range.
  claim @has_bytes(span, result.bytes())

  if not @trip.covers(span) { panic("a trip covers its riders") }
  size = span.size()
  if @for_riders.get(place) is some(piece) and piece.span == span {
    // Its piece was cut ahead of time.
    Part { buffer: piece.bytes, from: 0, size }
  } else if not @for_riders.is_empty() and size <= max_copy {
    // It joined after the cutting, or moved up as another left. The others have copies, so it gets
    // one too, or its thread might be left with the whole buffer.
    Part { buffer: @cut(span), from: 0, size }
  } else {
    // Copies wouldn't pay, so it shares the buffer.
    Part { buffer: @whole, from: span.start - @trip.start, size }
  }
}

fn Haul.cut(self, span: Span) -> Frozen<List<u8>> {
  claim @has_bytes(span, result.value)

  bytes = @whole.slice(span.start - @trip.start, span.end - @trip.start)
  Frozen.of(copy bytes else panic("a trip covers its riders"))
}

// The small buffers that a fetcher handed out last. While it holds one, the caller makes a copy in
// its own memory, so small buffers don't pile up in the callers' threads either.
pub type Loans { buffers: Deque<Frozen<List<u8>>> = Deque() }

// That's enough for callers to have woken, as a rule. One that's later just keeps the buffer.
const max_loans = 64

pub fn Loans.new() -> Loans { Loans {} }

pub fn Loans.add(edit self, haul: Haul) {
  if haul.whole.size <= max_copy { @buffers.push_back(haul.whole) }
  for piece in haul.for_riders.last_items(max_loans) { @buffers.push_back(piece.bytes) }
  while @buffers.size > max_loans { @buffers.pop_front() }
}
