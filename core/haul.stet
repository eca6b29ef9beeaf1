// The bytes that a trip brought back, and each rider's part of them.
//
// A thread that frees a buffer keeps the memory for its own later use. If callers shared every
// trip's buffer, each of their threads would soon be keeping megabytes. So small reads get copies,
// and the buffer stays with the fetcher, whose next trip can use the memory again.

must only panic explicitly

import ./backlog { Request, Ticket }
import ./spans { Span }

// Copying this much takes less time than waking the caller does.
const small = 16 << 10

// A caller's bytes begin at `from` in `buffer`.
pub data Part { buffer: Frozen<List<u8>>, from: Size }

pub fn Part.into_bytes(take self, size: Size) -> List<u8> {
  if @from == 0 and size == @buffer.size { return @buffer.into_owned() }
  copy @buffer.slice(@from, @from + size) else panic("a trip covers each of its riders")
}

data Piece { ticket: Ticket, bytes: Frozen<List<u8>> }

pub type Haul { trip: Span, whole: Frozen<List<u8>>, pieces: List<Piece> = [] }

// Cuts out the riders' pieces ahead of time, since that needs no lock. It cuts none if they'd be
// slow to copy, or would take more memory than the buffer does.
pub fn Haul.new(trip: Span, take bytes: List<u8>, find_riders: fn() -> List<Request>) -> Haul {
  var haul = Haul { trip, whole: Frozen.of(bytes) }
  if trip.size() <= small { return haul }
  riders = find_riders()
  if riders.all(rider => rider.span.size() <= small)
      and riders.sum(rider => i128(rider.span.size())) <= trip.size() {
    haul.pieces = riders.map(rider => Piece { ticket: rider.ticket, bytes: haul.cut(rider.span) })
  }

  haul
}

// Returns the part for the rider at `place` in the trip's list. That may have changed since the
// pieces were cut, if a rider joined or left.
pub fn Haul.part_for(self, place: Int, rider: Request) -> Part {
  if @pieces.get(place) is some(piece) and piece.ticket == rider.ticket {
    Part { buffer: piece.bytes, from: 0 }
  } else if not @pieces.is_empty() and rider.span.size() <= small {
    Part { buffer: @cut(rider.span), from: 0 }
  } else {
    from = Size.of(rider.span.start - @trip.start) else panic("a trip covers its riders")
    Part { buffer: @whole, from }
  }
}

fn Haul.cut(self, span: Span) -> Frozen<List<u8>> {
  bytes = @whole.slice(span.start - @trip.start, span.end - @trip.start)
  Frozen.of(copy bytes else panic("a trip covers its riders"))
}

// The small buffers that a fetcher handed out last. While it holds one, the caller makes a copy in
// its own memory, so small blocks don't pile up in the callers' threads either.
pub type Loans { buffers: Deque<Frozen<List<u8>>> = Deque() }

// That's enough for callers to have woken, as a rule. One that's later just keeps the buffer.
const max_loans = 64

pub fn Loans.new() -> Loans { Loans {} }

pub fn Loans.add(edit self, haul: Haul) {
  if haul.whole.size <= small { @buffers.push_back(haul.whole) }
  for piece in haul.pieces.last_items(max_loans) { @buffers.push_back(piece.bytes) }
  while @buffers.size > max_loans { @buffers.pop_front() }
}
