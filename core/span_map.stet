// Ranges of the device that don't overlap, each with a value.

must only panic explicitly

import sorted { SortedMap }
import ./spans { Span }

pub data Entry<V> { span: Span, value: V }

pub type SpanMap<V: Copy + Owned> {
  // The first range that a span can touch is the first to end after its start.
  by_end: SortedMap<Int, Entry<V>> = SortedMap.new(),

  // The sizes of the ranges, added up.
  pub readonly size: Size = 0,
}

pub fn SpanMap.new() -> SpanMap<V> { SpanMap {} }

// Adds a range that touches none of the others.
internal fn SpanMap.add(edit self, span: Span, take value: V) {
  _ = @by_end.put(span.end, Entry { span, value })
  @size += span.size()
}

// Removes and returns the lowest range that touches `span`. All of it goes, even what sticks out.
pub fn SpanMap.take_first(edit self, span: Span) -> Entry<V>? {
  first = (try @by_end.iter().greater_than(span.start).first()).value.span
  if first.start >= span.end { return none }
  @size -= first.size()
  @by_end.remove(first.end)
}

// Returns the parts of `span` that are here, in order.
pub fn SpanMap.parts_of(self, span: Span) -> List<Span> {
  var parts = List<Span>()
  for each in @by_end.iter().greater_than(span.start) {
    parts.push(each.value.span.overlap(span) else break)
  }

  parts
}

// Returns the ranges that touch `span`, in order, or none unless they have every byte of it.
pub fn SpanMap.covering(self, span: Span) -> List<Entry<V>>? {
  var found = List<Entry<V>>(), reached = span.start
  for each in @by_end.iter().greater_than(span.start) {
    if each.value.span.start > reached { break }
    found.push(each.value)
    reached = each.value.span.end
    if reached >= span.end { return found }
  }

  none
}

pub type SpanSet = SpanMap<()>

pub fn set_of(span: Span) -> SpanSet {
  var set = SpanSet.new()
  set.add(span, ())
  set
}

// Removes just the bytes of `span`.
pub fn subtract(edit set: SpanSet, span: Span) {
  while set.take_first(span) is some(entry) {
    if entry.span.below(span) is some(rest) { set.add(rest, ()) }
    if entry.span.above(span) is some(rest) { set.add(rest, ()) }
  }
}
