const start = MonotonicTime.distant_past() + 1h

test "one fetcher keeps time, and is woken only when no other is standing by" {
  (a, b, everyone) = (Notify.new(), Notify.new(), Notify.new())
  var roster = Roster.new()
  expect roster.wait_for_hold(a, start + 1ms, start) == :keep_time(start + 1ms)
  expect roster.wait_for_hold(b, start + 1ms, start) == :stand_by(6ms)
  expect List.filled_by(3, _ => roster.pick(everyone, start)) == [b, a, none]
}

test "a fetcher that woke by itself isn't picked" {
  (a, b, everyone) = (Notify.new(), Notify.new(), Notify.new())
  var roster = Roster { last_work: start }
  expect roster.wait_for_hold(a, start + 1ms, start) == :keep_time(start + 1ms)
  expect roster.wait_for_work(b, start) == :stand_by(5ms)
  roster.remove(a)
  roster.remove(b)
  expect roster.pick(everyone, start) is none
}

test "a timekeeper that's overdue is replaced" {
  (a, b, everyone) = (Notify.new(), Notify.new(), Notify.new())
  var roster = Roster.new()
  expect roster.wait_for_hold(a, start + 1ms, start) == :keep_time(start + 1ms)
  expect roster.wait_for_hold(b, start + 3ms, start + 2ms) == :keep_time(start + 3ms)
  roster.remove(a)
  expect List.filled_by(2, _ => roster.pick(everyone, start + 2ms)) == [b, none]
}

test "fetchers sleep after a quiet spell, and the next work wakes them all" {
  (a, b, everyone) = (Notify.new(), Notify.new(), Notify.new())
  var roster = Roster { last_work: start }
  expect roster.wait_for_work(a, start + 19ms) == :stand_by(5ms)
  expect roster.wait_for_work(b, start + 20ms) == :sleep
  expect List.filled_by(2, _ => roster.pick(everyone, start + 21ms)) == [everyone, none]
  expect roster.wait_for_work(b, start + 40ms) == :stand_by(5ms)
}
