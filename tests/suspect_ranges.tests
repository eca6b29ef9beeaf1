// What later reads can and can't do in and around a range that has become suspect.

import batcher { Options }
import tasks
import ./device { BadByte, Device, Extent, FakeDevice }
import ./rig { Ask, Reads, Reply, exact }

const options = Options { ..rig.wide_gaps, hold: 1ms }

with Reads = batcher.new<BadByte>(options), Device = FakeDevice { bad: [230], fault_time: 1s }

// Begins with two reads whose shared trip is late and fails, which makes its range suspect. Checks
// that everyone gets their bytes, and returns the replies and the trips that came after those two.
fn play_after_late_trip(late_trip: Extent, asks: [Ask]) -> (List<Reply>, List<Extent>) {
  first = [Ask { offset: 200, size: 10 }, Ask { offset: 250, size: 10 }]
  replies = rig.play_exactly(first + asks)
  expect replies.all(reply => reply.got is :exact)
  trips = Device.trips()
  expect trips[..3] == [late_trip, (200, 10), (250, 10)]
  (copy replies[2..], copy trips[3..])
}

test "a report doesn't clear a suspect range, and reads that touch still merge there" {
  asks = [
    Ask { offset: 200, size: 10, at: 3s },
    Ask { offset: 210, size: 10, at: 3s },
    Ask { offset: 240, size: 10, at: 4s },
    Ask { offset: 255, size: 5, at: 4s },
  ]

  ((_, trips), _) =
    tasks.all(() => play_after_late_trip((200, 60), asks), () => rig.change(0, 1000, at: 2s))
  expect trips.sorted() == [(200, 20), (240, 10), (255, 5)]
}

test "kept bytes answer inside a suspect range, and extra bytes stop just short of it"
    with Reads =
      batcher.new<BadByte>(Options { ..options, cache_bytes: 1000, read_ahead_bytes: 30 }) {
  asks = [(250, 2s), (180, 3s), (290, 4s)].map(((offset, at)) => Ask { offset, size: 10, at })
  (replies, trips) = play_after_late_trip((200, 90), asks)
  expect replies[0] == exact(2s) and trips == [(180, 20), (290, 40)]
  expect Reads.cached_bytes() == 80 and Reads.cache_hits() == 1
}

test "reads merge right up to both ends of a suspect range" {
  asks = [150, 190, 260, 300].map(offset => Ask { offset, size: 10, at: 2s })
  (_, trips) = play_after_late_trip((200, 60), asks)
  expect trips.sorted() == [(150, 50), (260, 50)]
}
