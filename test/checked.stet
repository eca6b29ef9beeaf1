// Reads for the scripts here, which panic unless they get the bytes of the benchmark's device.

import batcher { ReadError }
import ../bench/device

// What a script's fetch fails with.
pub data Failed {}

pub locked port Reads = batcher.Batcher<Failed>

// Passes an error on, for a script that expects some.
pub fn try_read(offset: Size, size: Size) fails ReadError<Failed> {
  bytes = batcher.read(Reads, offset, size)
  if bytes != device.contents(offset, size) { panic("the read at {offset} got the wrong bytes") }
}

pub fn read(offset: Size, size: Size) {
  try_read(offset, size) catch _ { panic("the read at {offset} failed") }
}
