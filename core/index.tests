import ./helpers { policy, span }

test "a request that's too long to merge doesn't lengthen the search around the others" {
  var index = Index.new()
  for ticket, wanted in [span(0, 5000), span(40, 48), span(0, 1001)] {
    request = Request { ticket, span: wanted }
    index.add(Held { request, due: MonotonicTime.distant_past() }, policy(1000))
  }

  expect index.longest == 8
}
