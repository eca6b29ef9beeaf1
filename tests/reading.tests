import batcher { ReadError }
import sim
import tasks
import ./device { BadByte, Device, FakeDevice }
import ./rig { Ask, Reads, exact, play_exactly }

with Reads = batcher.new<BadByte>(rig.options), Device = FakeDevice { bad: [505] }

test "neighbors share a trip, and a lone read waits only for the hold" {
  asks = [
    Ask { offset: 20, size: 10 },
    Ask { offset: 25, size: 10, at: 1ms },
    Ask { offset: 1, size: 10, at: 1ms },
    Ask { offset: 45, size: 1, at: 1ms },
  ]

  expect play_exactly(asks) == [exact(12ms), exact(12ms), exact(12ms), exact(13ms)]
  expect Device.trips() == [(1, 34), (45, 1)]
}

test "a latecomer gets its bytes from the fetch that's under way" {
  asks = [Ask { offset: 0, size: 100 }, Ask { offset: 40, size: 5, at: 11ms }]
  expect play_exactly(asks) == [exact(12ms), exact(12ms)]
  expect Device.trips() == [(0, 100)]
}

test "reads go on merging while every fetcher is busy" {
  asks = List.filled_by(5, i => Ask { offset: 100 * min(i, 1) + 5 * i, size: 5, at: 1ms * (2 * i) })
  expect play_exactly(asks, fetchers: 1).all(reply => reply.got is :exact)
  expect Device.trips() == [(0, 5), (105, 20)]
}

test "every fetcher is put to work, and no more" {
  asks = List.filled_by(7, i => Ask { offset: 50 * i, size: 5 })
  times = play_exactly(asks, fetchers: 3).map(reply => reply.at.ms())
  expect times.sorted() == [12, 12, 12, 22, 22, 22, 32]
  expect Device.peak() == 3
}

test "only the caller of a bad range gets its error" {
  asks = List.filled_by(4, i => Ask { offset: 480 + 10 * i, size: 10 })
  got = rig.outcomes(play_exactly(asks))
  expect got == [:exact, :exact, :failed(:device(BadByte { at: 505 })), :exact]
}

test "only a read that passes the device's end is short" {
  asks = [Ask { offset: 9980, size: 20 }, Ask { offset: 9996, size: 10 }]
  expect rig.outcomes(play_exactly(asks)) == [:exact, :failed(:wrong_size(4))]
}

test "the largest offset and size don't overflow" {
  asks = [Ask { offset: 1 << 56, size: 1 << 56 }, Ask { offset: 1 << 56, size: 1 }]
  expect play_exactly(asks).all(reply => reply.got == :failed(:wrong_size(0)))
}

test "an empty read needs no trip" {
  expect play_exactly([Ask { offset: 505, size: 0 }]) == [exact(0ms)]
  expect Device.trips().is_empty()
}

test "closing sends what's held at once, and refuses later reads" {
  sim.set_max_delay(0ms)
  (replies, _) = tasks.all(
    () => play_exactly([Ask { offset: 0, size: 5 }, Ask { offset: 0, size: 5, at: 3ms }]),
    () => {
      _ = tasks.sleep(1ms)
      Reads.close()
    },
  )

  expect replies == [exact(11ms), rig.Reply { got: :failed(:closed), at: 3ms }]
}

test "an error names its range" {
  expect message(:device(BadByte { at: 505 })) == "can't read 10 bytes at 500: byte 505 is bad"
  expect message(:wrong_size(4)) == "can't read 10 bytes at 500: the device returned 4 bytes"
  expect message(:fetcher_stopped) == "can't read 10 bytes at 500: the fetcher was stopped"
  expect message(:gave_up) == "can't read 10 bytes at 500: the caller gave up"
  expect message(:closed) == "can't read 10 bytes at 500: the batcher is closed"
}

fn message(cause: batcher.Cause<BadByte>) -> Text {
  error = ReadError { offset: 500, size: 10, cause }
  "{error}"
}

test "an empty read succeeds at any offset, even after close" {
  Reads.close()
  expect rig.read(each(0, device.device_size, 1 << 56), 0) == :exact
}

test "a fetch that returns too many bytes fails its read" {
  got = rig.run_beside(
    () => rig.read(0, 5),
    () => batcher.serve(Reads, (offset, size) => device.fetch(offset, size + 1)),
  )

  expect got == :failed(:wrong_size(6))
}

test "closing ends even a hold that has no end"
    with Reads = batcher.new<BadByte>(batcher.Options { ..rig.options, hold: forever }) {
  sim.set_max_delay(0ms)
  (replies, _) = tasks.all(
    () => play_exactly([Ask { offset: 0, size: 5 }]),
    () => {
      _ = tasks.sleep(1h)
      Reads.close()
    },
  )

  expect replies == [exact(1h + 10ms)]
}

test "after close, every fetcher stays to share the retries" {
  sim.set_max_delay(0ms)
  asks = [Ask { offset: 490, size: 10 }, Ask { offset: 500, size: 10 }]
  (replies, _) = tasks.all(
    () => play_exactly(asks),
    () => {
      _ = tasks.sleep(5ms)
      Reads.close()
    },
  )

  expect replies.map(reply => reply.at) == [22ms, 22ms]
}

// The backlog changes how it's stored above 256 reads, and changes back at 128.
test "a long backlog reads through just the gaps that pay" {
  asks = List.filled_by(600, i => Ask { offset: 600 + i / 2 * 25 + i % 2 * 12, size: 3 })
  expect play_exactly(asks).all(reply => reply.got is :exact)
  expect Device.trips().sorted() == List.filled_by(300, i => (600 + 25 * i, 15))
}

// There are 60 different ranges, and each may cost two trips.
test "a stream of later reads that keep failing doesn't hold up an earlier one" {
  stream = List.filled_by(1500, i => Ask { offset: 470 + i * 7 % 60, size: 10, at: 1ms * i })
  replies = play_exactly([Ask { offset: 9000, size: 5, at: 20ms }] + stream, fetchers: 1)
  expect replies[0].got == :exact and replies[0].at <= 20ms + 2 * 60 * 10ms
}

test "a good read doesn't wait for each of the bad ones that start where it does" {
  bad = List.filled_by(127, i => Ask { offset: 500, size: 10 + i })
  replies = play_exactly([Ask { offset: 500, size: 2 }] + bad, fetchers: 64)
  expect replies[0].got == :exact
  expect replies[0].at <= 2ms + 8 * 10ms
}
