import ./helpers { span }

test "a span is covered by neighbors that leave no gap" {
  var map = SpanMap<Int>.new()
  for i, each in [span(10, 20), span(0, 10), span(21, 30)] { map.add(each, i) }
  expect map.covering(span(9, 20))?.map(entry => entry.value) == [1, 0]
  expect map.covering(each(span(9, 21), span(19, 22), span(20, 22), span(29, 31))) is none
  expect map.parts_of(span(9, 25)) == [span(9, 10), span(10, 20), span(21, 25)]
}

test "a range is taken whole, and only if it's touched" {
  var set = set_of(span(10, 20))
  expect set.take_first(each(span(0, 10), span(20, 30))) is none
  expect set.take_first(span(19, 30))?.span == span(10, 20) and set.size == 0
}

type Start = Int where 0 <= it < 60
type Length = Int where 1 <= it <= 12

test "a set has just the bytes that weren't subtracted" (cuts: List<(Start, Length)>) {
  var set = set_of(span(5, 55)), plain = List.filled_by(72, at => 5 <= at < 55)
  for (start, size) in cuts {
    (cut, before) = (span(start, start + size), copy plain[start..start + size])
    expect (set.covering(cut) is not none) == not before.has(false)
    expect set.parts_of(cut).sum(part => part.size()) == before.count(is_in => is_in)
    subtract(edit set, cut)
    plain[start..start + size].fill(false)
    expect List.filled_by(72, at => set.covering(span(at, at + 1)) is not none) == plain
    expect set.size == plain.count(is_in => is_in)
  }
}
