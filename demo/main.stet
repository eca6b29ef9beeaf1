// Eight threads read neighboring records from a slow disk, one of whose records is damaged.

import batcher
import cores

data BadSector { offset: Int }

BadSector is Shown {
  fn text(self) -> Text { "bad sector at {@offset}" }
}

// Declare one port for each device. It's `locked` so that threads can share it.
locked port Reads = batcher.Batcher<BadSector>

const fetchers = 2
const readers = 8
const record_size = 100
const damaged = 520

// This stands in for your device. Each record is filled with a letter of its own.
fn fetch(offset: Size, size: Size) -> List<u8> fails BadSector {
  Console.print("trip for {size} bytes at {offset}")
  _ = Timer.sleep(20ms)
  if offset <= damaged < offset + size { fail BadSector { offset: damaged } }
  List.filled_by(size, i => u8(Int('a') + (offset + i) / record_size % 26))
}

fn print_record(number: Int) {
  require 0 <= number < readers

  record = batcher.read(Reads, number * record_size, record_size) catch error {
    Console.print("record {number}: {error}")
    return
  }

  Console.print("record {number}: {record.first_items(5).utf8_lossy()}...")
}

fn main() {
  options = batcher.Options { trip_cost: 20ms, bytes_per_second: 100_000_000, hold: 5ms }
  with Reads = batcher.new<BadSector>(options, owners: readers) {
    cores.each(readers + fetchers, thread => if thread < readers {
      print_record(thread)
      Reads.close()  // The fetchers stop once every reader has done this.
    } else {
      batcher.serve(Reads, fetch)
    })
  }
}
