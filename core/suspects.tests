import ./helpers { span }

test "failures close in on each bad byte" {
  var suspects = Suspects.new()
  expect suspects.narrow(span(0, 100)) is none
  expect suspects.narrow(span(500, 600)) is none
  expect suspects.narrow(span(10, 110)) is none
  expect suspects.narrow(span(80, 180)) == span(80, 100)
  expect suspects.narrow(span(410, 510)) == span(500, 510)
  expect suspects.spans == [span(80, 100), span(500, 510)]
}

test "the oldest suspects are forgotten" {
  var suspects = Suspects.new()
  for i in 0..100 { expect suspects.narrow(span(i, i + 1)) is none }
  expect suspects.spans == List.filled_by(max_suspects, i => span(84 + i, 85 + i))
}
