test "one fetcher keeps time, and is woken only when no other is resting" {
  (a, b) = (Notify.new(), Notify.new())
  var roster = Roster.new()
  expect roster.keep_time(a)
  expect not roster.keep_time(b)
  expect List.filled_by(3, _ => roster.pick()) == [b, a, none]
}

test "a fetcher that woke by itself isn't picked" {
  (a, b) = (Notify.new(), Notify.new())
  var roster = Roster.new()
  expect roster.keep_time(a)
  roster.rest(b)
  roster.remove(a)
  roster.remove(b)
  expect roster.pick() is none
}
