import ./helpers { span }

const start = MonotonicTime.distant_past()
const late_after = start + 20ms

test "a range is suspect from when its trip is late until that brings its bytes" {
  var suspects = Suspects.new()
  suspects.start(7, span(0, 10), late_after)
  expect suspects.at(late_after).is_empty()
  expect suspects.at(late_after + each(1us, 1h)) == [span(0, 10)]
  suspects.end_with_bytes(7)
  expect suspects.at(late_after + 1us).is_empty()
}

test "a trip that ends without its bytes is remembered for a minute, if it was late" {
  var suspects = Suspects.new()
  for id in 0..2 { suspects.start(id, span(id, id + 1), late_after) }
  suspects.end_without_bytes(0, late_after)
  suspects.end_without_bytes(1, start + 1s)
  expect suspects.at(start + 61s - 1us) == [span(1, 2)]
  expect suspects.at(start + 61s).is_empty()
}

test "the last 16 to end are remembered, however many are under way" {
  var suspects = Suspects.new()
  for id in 0..40 { suspects.start(id, span(id, id + 1), late_after) }
  for id in reverse 0..20 { suspects.end_without_bytes(id, start + 1s) }
  starts = suspects.at(start + 1s).map(range => range.start).sorted()
  expect starts == List.filled_by(36, i => if i < 16 { i } else { i + 4 })
}
