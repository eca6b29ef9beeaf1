// The fake device that these tests read from. A test sets just the fields that matter to it.

import tasks

pub data BadByte { at: Int }

BadByte is Shown {
  fn text(self) -> Text { "byte {@at} is bad" }
}

pub const device_size = 10_000

pub locked port Device = FakeDevice { begin, end, write, writes, trips, unfinished, peak, cancels }

pub data FakeDevice {
  size: Int = device_size,  // A fetch that goes past this comes back short.
  bad: List<Int> = [],      // A fetch that covers one of these bytes fails.
  deadly: Int? = none,      // A fetch that covers this byte panics.

  // A fetch takes `trip_time`, plus that of its bytes if there's a rate.
  trip_time: Duration = 10ms,
  bytes_per_second: Int? = none,
  first_trip_time: Duration? = none,  // What the first fetch takes instead.
  fault_time: Duration? = none,       // What a fetch that fails or panics takes instead.

  log: Log = Log {},
}

// An offset and a size.
pub type Extent = (Int, Int)

pub data Log {
  writes: List<Extent> = [],
  begun: List<Extent> = [],
  unfinished: List<Extent> = [],
  peak: Int = 0,
  cancels: Int = 0,
}

// It has no end, and takes as long as `rig.disk_options` say.
pub const disk = FakeDevice { size: Int.max_value(), trip_time: 2ms, bytes_per_second: 200_000_000 }

// What a fetch will do, which is settled as it begins. So it misses any later write.
pub data Plan { time: Duration, bad_byte: Int?, is_deadly: Bool, size: Size, writes: List<Extent> }

fn FakeDevice.begin(edit self, offset: Size, size: Size) -> Plan {
  bad_byte = @bad.filter(at => offset <= at < offset + size).min()
  is_deadly = @deadly is some(at) and offset <= at < offset + size
  time = @time_for(size, is_faulty: bad_byte is not none or is_deadly)
  @log.begun.push((offset, size))
  @log.unfinished.push((offset, size))
  @log.peak = max(@log.peak, @log.unfinished.size)
  Plan { time, bad_byte, is_deadly, size: min(size, max(@size - offset, 0)), writes: @log.writes }
}

fn FakeDevice.time_for(self, size: Size, is_faulty: Bool) -> Duration {
  if is_faulty and @fault_time is some(time) { return time }
  if @log.begun.is_empty() and @first_trip_time is some(time) { return time }
  rate = @bytes_per_second else return @trip_time
  @trip_time + 1us * (size * 1_000_000 / rate)
}

fn FakeDevice.end(edit self, offset: Size, size: Size, is_canceled: Bool) {
  if is_canceled { @log.cancels += 1 }
  _ = @log.unfinished.remove(@log.unfinished.find((offset, size)) else panic("it never began"))
}

// Adds one to each byte in the range.
fn FakeDevice.write(edit self, offset: Size, size: Size) { @log.writes.push((offset, size)) }

fn FakeDevice.writes(self) -> List<Extent> { @log.writes }

// Returns the range of each trip, in the order that they began.
fn FakeDevice.trips(self) -> List<Extent> { @log.begun }

// Returns the ranges of the fetches that haven't returned. In the end, they're the stopped ones.
fn FakeDevice.unfinished(self) -> List<Extent> { @log.unfinished }

// Returns the most fetches that were ever unfinished at once.
fn FakeDevice.peak(self) -> Int { @log.peak }

fn FakeDevice.cancels(self) -> Int { @log.cancels }

// Returns a range's bytes, as they are after some writes.
pub fn contents(offset: Int, size: Size, writes: [Extent] = []) -> List<u8> {
  // They repeat after 251, so a large range is made by doubling.
  var bytes = List.filled_by(min(size, 251), i => u8((offset + i) % 251))
  while bytes.size < size { bytes.append(copy bytes.first_items(size - bytes.size)) }
  for (start, count) in writes {
    for at in max(start, offset)..min(start + count, offset + size) { bytes[at - offset] +%= 1 }
  }

  bytes
}

// A canceled fetch ends at once, and as badly as a real one might. At an odd offset it fails. At an
// even one it returns a buffer that it never filled, or panics if that has the deadly byte.
pub fn fetch(offset: Size, size: Size) -> List<u8> fails BadByte {
  plan = Device.begin(offset, size)
  is_canceled = tasks.sleep(plan.time) is not :woke
  heeds_cancel = is_canceled and offset % 2 == 1
  if plan.is_deadly and not heeds_cancel { panic("a byte can't be decoded") }
  Device.end(offset, size, is_canceled)
  if heeds_cancel { fail BadByte { at: -1 } }
  if is_canceled { return List.filled(size, u8(255)) }
  if plan.bad_byte is some(at) { fail BadByte { at } }
  contents(offset, plan.size, plan.writes)
}
