const start = MonotonicTime.distant_past() + 1h

test "one fetcher keeps time, and is woken only when no other is resting" {
  (a, b, everyone) = (Notify.new(), Notify.new(), Notify.new())
  var roster = Roster.new()
  expect roster.keep_time(a, start + 1ms, start)
  expect not roster.keep_time(b, start + 1ms, start)
  expect List.filled_by(3, _ => roster.pick(everyone, start)) == [b, a, none]
}

test "a fetcher that woke by itself isn't picked" {
  (a, b, everyone) = (Notify.new(), Notify.new(), Notify.new())
  var roster = Roster { last_work: start }
  expect roster.keep_time(a, start + 1ms, start)
  expect roster.rest(b, start)
  roster.remove(a)
  roster.remove(b)
  expect roster.pick(everyone, start) is none
}

test "a timekeeper that's overdue is replaced" {
  (a, b, everyone) = (Notify.new(), Notify.new(), Notify.new())
  var roster = Roster.new()
  expect roster.keep_time(a, start + 1ms, start)
  expect roster.keep_time(b, start + 3ms, start + 2ms)
  roster.remove(a)
  expect List.filled_by(2, _ => roster.pick(everyone, start + 2ms)) == [b, none]
}

test "fetchers sleep after a quiet spell, and the next work wakes them all" {
  (a, b, everyone) = (Notify.new(), Notify.new(), Notify.new())
  var roster = Roster { last_work: start }
  expect roster.rest(a, start + 19ms)
  expect not roster.rest(b, start + 20ms)
  expect List.filled_by(2, _ => roster.pick(everyone, start + 21ms)) == [everyone, none]
  expect roster.rest(b, start + 40ms)
}
