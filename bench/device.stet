// A simulated device. A trip takes a fixed time plus a time for each byte. The device works on a
// few trips at once, and the rest wait in line.

pub data Model {
  trip_cost: Duration = 2ms,
  bytes_per_second: Int = 200_000_000,
  channels: Size = 4,
  bad_byte: Int? = none,
} where bytes_per_second > 0, channels > 0

pub data BadByte { at: Int }

pub data Usage { trips: Int = 0, bytes: Int = 0 }

pub locked port Device = Channels { book, usage }

pub type Channels { free_at: List<MonotonicTime>, used: Usage = Usage {} }

pub fn new(model: Model) -> Channels {
  Channels { free_at: List.filled(model.channels, MonotonicTime.distant_past()) }
}

// Gives a trip the channel that's free first, and returns the time when the trip will end.
fn Channels.book(edit self, size: Size, length: Duration) -> MonotonicTime {
  @used = Usage { trips: @used.trips + 1, bytes: @used.bytes + size }
  channel = @free_at.find_min_by(time => time) else panic("a device has a channel")
  @free_at[channel] = max(@free_at[channel], Clock.monotonic()) + length
  @free_at[channel]
}

fn Channels.usage(self) -> Usage { @used }

pub fn fetch(model: Model, offset: Size, size: Size) -> List<u8> fails BadByte {
  end = Device.book(size, model.trip_cost + 1us * (size * 1_000_000 / model.bytes_per_second))
  bytes = contents(offset, size)
  left = end - Clock.monotonic()
  if left > 0s { _ = Timer.sleep(left) }
  if model.bad_byte is some(at) and offset <= at < offset + size { fail BadByte { at } }
  bytes
}

// The device's bytes repeat after a prime number of them, so a slip of whole blocks is noticed.
const period = 65_521
const pattern: List<u8> = List.filled_by(period, i => u8((i * i + i / 256) % 251))

pub fn contents(offset: Size, size: Size) -> List<u8> {
  var bytes = List<u8>()
  bytes.reserve(size)
  while bytes.size < size {
    from = (offset + bytes.size) % period
    bytes.extend(pattern[from..min(period, from + size - bytes.size)])
  }

  bytes
}
