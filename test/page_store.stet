// Has 64 real threads each write one of its own pages, report it and read it back, 100 times. An
// old page panics, and a lost wake hangs.

import batcher
import cores
import random
import ./checked { Failed, Reads }

locked port Disk = Pages { write, bytes_at }

const threads = 64
const fetchers = 4
const pages_each = 4
const page_size = 4096

const disk_size = threads * pages_each * page_size

type Pages { bytes: List<u8> = List.filled(disk_size, u8(0)) }

fn Pages.write(edit self, offset: Size, page: [u8]) {
  @bytes[offset..offset + page.size].copy_from(page)
}

fn Pages.bytes_at(self, offset: Size, size: Size) -> List<u8> { copy @bytes[offset..offset + size] }

// Brings the bytes that the device had when the trip began, and too few at its end.
fn fetch(offset: Size, size: Size) -> List<u8> fails Failed {
  bytes = Disk.bytes_at(offset, min(size, disk_size - offset))
  if Timer.sleep(2ms + 1us * (size / 200)) is not :woke { panic("a fetch was canceled") }
  bytes
}

fn write_and_read_back(thread: Int, cache_bytes: Size) {
  var rng = random.stream(1, thread)
  for turn in 1..=100 {
    offset = (rng.below(pages_each) * threads + thread) * page_size
    page = List.filled_by(page_size, i => u8((turn + thread + i) % 251))
    Disk.write(offset, page)
    Reads.report_change(offset, page_size)
    bytes = batcher.read(Reads, offset, page_size) catch _ { panic("a read failed") }
    if bytes != page {
      panic("the read at {offset} didn't get what was just written")
    }

    if Reads.cached_bytes() > cache_bytes { panic("too much is kept") }
  }
}

fn main() {
  for (cache_bytes, read_ahead_bytes) in [
    (0, 0),
    (65_536, 0),
    (2_097_152, 0),
    (2_097_152, 32_768),
  ] {
    options = batcher.Options {
      trip_cost: 2ms,
      bytes_per_second: 200_000_000,
      cache_bytes,
      read_ahead_bytes,
    }

    with Disk = Pages {}, Reads = batcher.new<Failed>(options, owners: threads) {
      cores.each(threads + fetchers, thread => if thread < threads {
        write_and_read_back(thread, cache_bytes)
        Reads.close()
      } else {
        batcher.serve(Reads, fetch)
      })
    }
  }
}
