// Ranges of the device that don't overlap, each with a value.

must only panic explicitly

import sorted { SortedMap }
import ./spans { Span }

pub data Entry<V> { span: Span, value: V }

pub type SpanMap<V: Copy + Owned> {
  // The first range that a span can touch is the first to end after its start.
  by_end: SortedMap<Int, Entry<V>> = SortedMap.new(),

  // The sizes of the ranges, added up.
  pub readonly size: Size = 0,
}
  claim @by_end.is_valid()
  claim @size == @by_end.entries().sum(each => each.value.span.end - each.value.span.start)
  claim every each in @by_end.entries() { each.key == each.value.span.end }
  claim every a in @by_end.entries() {
    every b in @by_end.entries() {
      if a.key < b.key { a.key <= b.value.span.start }
    }
  }

// Returns the range that has this byte, and its value. The claims below describe a map by this.
pub spec fn SpanMap.at(self, byte: Int) -> Entry<V>? {
  opaque

  claim if result is some(entry) {
    entry.span.has(byte) and any each in @by_end.entries() { identical(each.value, entry) }
  }

  claim every each in @by_end.entries() {
    if each.value.span.has(byte) { identical(result, some(each.value)) }
  }

  @by_end.entries().first_where(each => each.value.span.has(byte))?.value
}

pub spec fn SpanMap.has(self, byte: Int) -> Bool { @at(byte) is not none }

pub spec fn SpanMap.holds(self, entry: Entry<V>) -> Bool {
  every byte: Int {
    if entry.span.has(byte) { identical(@at(byte), some(entry)) }
  }
}

pub spec fn SpanMap.has_all(self, span: Span) -> Bool {
  every byte: Int {
    if span.has(byte) { @has(byte) }
  }
}

// Whether the first range has the span's first byte, the last has its last, and each of the others
// begins where the one before it ends.
pub spec fn is_chain_over<V>(entries: [Entry<V>], span: Span) -> Bool {
  entries.size > 0
    and entries[0].span.has(span.start)
    and entries[entries.size - 1].span.has(span.end - 1)
    and every i in 1..entries.size { entries[i].span.start == entries[i - 1].span.end }
}

pub fn SpanMap.new() -> SpanMap<V> {
  claim result.size == 0 and every byte: Int { not result.has(byte) }

  SpanMap {}
}

// Adds a range that touches none of the others.
internal fn SpanMap.add(edit self, span: Span, take value: V) {
  proved require every byte: Int { not (span.has(byte) and @has(byte)) }
  claim @size == old @size + span.size()
  claim every byte: Int {
    identical(
      @at(byte),
      if span.has(byte) { some(Entry { span, value: old value }) } else { (old self).at(byte) },
    )
  }

  prove every each in @by_end.entries() {
    each.value.span.end <= span.start or span.end <= each.value.span.start
  } by {
    prove @has(each.value.span.start)
    prove not (each.value.span.has(span.start) and not @has(span.start))
  }

  _ = @by_end.put(span.end, Entry { span, value })
  @size = Size.of(@size + span.size()) else panic("the ranges are of one trip, or fit in memory")
}

// Removes and returns the lowest range that touches `span`. All of it goes, even what sticks out.
pub fn SpanMap.take_first(edit self, span: Span) -> Entry<V>? {
  claim if result is some(entry) {
    (old self).holds(entry) and entry.span.overlap(span) is not none
  } else {
    every byte: Int { not (span.has(byte) and @has(byte)) }
  }

  claim @size == old @size - (result?.span.size() else 0)
  claim every byte: Int {
    is_taken = result is some(entry) and entry.span.has(byte)
    identical(@at(byte), if is_taken { none } else { (old self).at(byte) })
  }

  first = (try @by_end.iter().greater_than(span.start).first()).value.span
  if first.start >= span.end { return none }
  @size -= first.size()
  @by_end.remove(first.end)
}

// Returns the parts of `span` that are here, in order.
pub fn SpanMap.parts_of(self, span: Span) -> List<Span> {
  claim every part in result {
    span.covers(part) and every byte: Int {
      if part.has(byte) { @has(byte) }
    }
  }

  var parts = List<Span>()
  for each in @by_end.iter().greater_than(span.start) {
    parts.push(each.value.span.overlap(span) else break)
  }

  parts
}

// Returns the ranges that touch `span`, in order, or none unless they have every byte of it.
pub fn SpanMap.covering(self, span: Span) -> List<Entry<V>>? {
  claim (result is not none) == @has_all(span)
  claim if result is some(found) {
    is_chain_over(found, span) and every entry in found { @holds(entry) }
  }

  claim every byte: Int {
    if result is some(found) and span.has(byte) { found.any(entry => entry.span.has(byte)) }
  }

  var found = List<Entry<V>>(), reached = span.start
  for each in @by_end.iter().greater_than(span.start) {
    invariant span.start <= reached < span.end
    invariant every byte: Int {
      if span.start <= byte < reached { @has(byte) and found.any(entry => entry.span.has(byte)) }
    }

    invariant every other in _rest.entries() {
      other.key > reached and sorted.has_entry(@by_end.entries(), other)
    }

    invariant every other in @by_end.entries() {
      if other.key > reached { sorted.has_entry(_rest.entries(), other) }
    }

    invariant every entry in found { @holds(entry) }
    invariant if found.size == 0 {
      reached == span.start
    } else {
      found[0].span.has(span.start) and found[found.size - 1].span.end == reached
    }

    invariant if found.size > 0 {
      every other in _rest.entries() { other.value.span.start >= reached }
    }

    invariant every i in 1..found.size { found[i].span.start == found[i - 1].span.end }

    if each.value.span.start > reached { break }
    found.push(each.value)
    reached = each.value.span.end
    if reached >= span.end { return found }
  }

  prove not @has(reached)
  none
}

pub type SpanSet = SpanMap<()>

pub fn set_of(span: Span) -> SpanSet {
  claim every byte: Int { result.has(byte) == span.has(byte) }

  var set = SpanSet.new()
  set.add(span, ())
  set
}

// Removes just the bytes of `span`.
pub fn subtract(edit set: SpanSet, span: Span) {
  claim every byte: Int {
    set.has(byte) == ((old set).has(byte) and not span.has(byte))
  }

  while set.take_first(span) is some(entry) {
    invariant every byte: Int { span.has(byte) or set.has(byte) == (old set).has(byte) }

    if entry.span.below(span) is some(rest) { set.add(rest, ()) }
    if entry.span.above(span) is some(rest) { set.add(rest, ()) }
  }
}
