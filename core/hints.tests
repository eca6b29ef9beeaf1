import ./helpers { span }

test "failures close in on each bad byte" {
  var hints = Hints.new()
  expect hints.narrow(span(0, 100)) is none
  expect hints.narrow(span(500, 600)) is none
  expect hints.narrow(span(10, 110)) is none
  expect hints.narrow(span(80, 180)) == span(80, 100)
  expect hints.narrow(span(410, 510)) == span(500, 510)
  expect hints.spans == [span(80, 100), span(500, 510)]
}

test "the oldest hints are forgotten" {
  var hints = Hints.new()
  for i in 0..100 { expect hints.narrow(span(i, i + 1)) is none }
  expect hints.spans == List.filled_by(max_hints, i => span(84 + i, 85 + i))
}
