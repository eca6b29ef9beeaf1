# batcher
This is a Stet package for programs whose threads read many small ranges of bytes from a slow
device, where each request has a high fixed cost. It holds reads briefly, merges those that are
worth fetching together, and wakes each caller with just its own bytes. A bad range fails only the
reads that ask for it, and a caller can give up without harming the others.

It can also keep bytes to answer later reads, and read ahead for a thread that walks through a file.

You give it a function, `fetch`, that reads one range from your device. This page uses these words:
- A *caller* is a thread or task that calls `read`.
- A *fetcher* is one that calls `serve`, which calls your `fetch`.
- A *trip* is one call of `fetch`. A *latecomer* is a read that joins a trip that's under way.
- A *batch* is the range of the reads that were merged for a trip, with the *gaps* between them. If
  you read ahead, the trip has *extra bytes* after its batch.
- A *stop* is a panic or a limit that ends a *unit of work*, such as a `tasks.isolated` call.

## A first program
Make a project, add the package, and let it use timers and tasks. Replace `PATH/TO/batcher` with the
path of this folder.

```sh
stet new records tool empty
cd records
stet add PATH/TO/batcher local/batcher
echo '  may use Clock, Timer, tasks' >> package.stet
```

Replace src/main.stet with this. It makes a small file, and has four threads each read a record of
five bytes from it. The last record is cut short.

```stet
import cores
import io
import local/batcher

// Declare one port for each device. Its type argument is what your fetch fails with.
locked port Reads = batcher.Batcher<io.Error>

const readers = 4
const fetchers = 2

// Makes one trip to the device. At the file's end, it returns only the bytes that are there.
fn fetch(file: io.File, offset: Size, size: Size) -> List<u8> {
  var bytes = List.filled(size, u8(0))
  count = file.read_at(offset, edit bytes)
  bytes.truncate(count)
  bytes
}

fn print_record(number: Size) {
  bytes = batcher.read(Reads, number * 5, 5) catch error {
    Console.print("record {number}: {error}")
    return
  }

  Console.print("record {number}: {bytes.utf8_lossy()}")
}

fn main() {
  io.save("data.bin", "applelemonmangofig")
  file = io.open("data.bin")
  options = batcher.Options { trip_cost: 2ms, bytes_per_second: 200_000_000 }
  with Reads = batcher.new<io.Error>(options, owners: readers) {
    cores.each(readers + fetchers, thread => if thread < readers {
      print_record(thread)
      Reads.close()  // The fetchers return once every owner has done this.
    } else {
      batcher.serve(Reads, (offset, size) => fetch(file, offset, size))
    })
  }
}
```

Allow the program to use data.bin, and run it.

```sh
stet needs --fix
stet run
```

It prints these lines, in whatever order the threads finish.

```text
record 0: apple
record 1: lemon
record 2: mango
record 3: can't read 5 bytes at 15: the device returned 3 bytes
```

Reads that come close enough together share a trip. If that fails, as one that has the last record
does, its batch is split and tried again until the error belongs to one range.

To see the trips themselves, run demo/main.stet, which isolates a bad sector. In this folder, build
it with `stet build demo/main.stet -o tmp/demo`, and run `tmp/demo`.

## Using it
| Call | What it does |
|-|-|
| `new<E>(options, owners = 1)` | Makes a batcher, which stays open until it has been closed `owners` times. |
| `read(Reads, offset, size)` | Waits for the bytes, or fails with a `ReadError`, which has the range and a `cause`. To give up, wrap it in `tasks.limit_waits`, or cancel its task. |
| `serve(Reads, fetch, max_poll = 200us)` | Acts as one fetcher. Run as many as the device can work for at once. If `fetch` blocks, give each its own thread. |
| `Reads.report_change(offset, size)` | Says that a write has finished. Any thread can call it, for any range, even after `close`. It never fails or waits for the device. |
| `Reads.cached_bytes()` | Says how many bytes are kept now. |
| `Reads.cache_hits()` | Says how many reads kept bytes have answered. Empty reads don't count. |
| `Reads.close()` | Once each owner has called it, new reads are refused, and the fetchers finish the rest and return. It counts calls, so an owner that calls it twice closes for another too. |

| Option | Meaning |
|-|-|
| `trip_cost`, `bytes_per_second` | These are the device's costs. A gap is read through only if that takes less time than a trip. |
| `hold` | This is how long a read waits for company when a fetcher is free. The default is 200 µs. While they're all busy, reads go on merging. |
| `max_batch_bytes` | Merging stops at this size. The default is 1 MiB. A larger read is fetched whole. |
| `cache_bytes` | At most this many bytes are kept. The default is 0, which keeps nothing. |
| `read_ahead_bytes` | A trip goes on this far past its batch. The default is 0. It does nothing without `cache_bytes`. |

Follow these rules in any program. [Limits and warnings](#limits-and-warnings) has the details.
- Have `fetch` return all of the bytes, or fail. If your device can hang, have it fail after a time,
  so that the batch is split.
- Start a fetcher again if it's stopped, and let each unit of work serve only one batcher.
- If you write to the device, call `report_change` after each write.

### Writing
Write to the device yourself, and report the range once the write has finished. Do that even with
`cache_bytes` at 0, or a read could join a fetch that began before the write. Here the file comes
from `io.open_to_write`.

```stet
fn write_page(file: io.File, offset: Size, page: [u8]) {
  file.write_at(offset, page) catch error {
    Reads.report_change(offset, page.size)  // A write that failed may have changed some bytes.
    fail error
  }

  Reads.report_change(offset, page.size)
}
```

A read that begins after the report never gets any of those bytes from a fetch that began before it.
**A read that began before the report may get old bytes, new ones or a mix.**

A report drops the kept bytes in its range, and no others. A trip that's under way goes on, with all
who are on it. But it takes no more latecomers that touch the range, and those bytes of it aren't
kept. An empty report does nothing.

### Keeping bytes
Set `cache_bytes` if the same bytes are read again and again. A trip that succeeds has its bytes
kept, gaps included, unless it's larger than `cache_bytes`. Errors are never kept. If all of a
read's bytes are kept when it begins, it's answered at once, with no hold or fetcher. Any other read
travels whole. A closed batcher refuses both kinds.

Each byte belongs to the last trip that had it kept. To make room, all that's left of the trip that
was used longest ago is dropped. A trip is used when it lands, and when its bytes answer a read.

Keeping bytes takes more memory than `cache_bytes` says. If your fetchers have memory limits, read
[Memory](#memory) first.

### Reading ahead
Set `read_ahead_bytes` as well as `cache_bytes` if a thread walks through a large file. Each trip
then goes on past its batch, and those bytes answer the next reads.

**Leave it at 0 if your reads are scattered.** Each trip then pays for bytes that nobody wants, and
can take almost twice as long. Those bytes also push useful ones out of what's kept. With 252 KiB
read ahead, the benchmark's scattered reads take 60 to 70% longer, and the device sends 64 times as
much.

It doesn't suit small files either, and `fetch` may be asked for bytes past the device's end. See
[Extra bytes](#extra-bytes).

## What's proved, and what's tested
In short, it's proved which bytes or error each caller is given, and that trips keep to their
limits. That every read is answered in the end, and how soon, is only tested.

Callers and fetchers share one state, and change it in steps under a lock. The rules below are
proved of those steps, for every input and in any order. Some use terms from
[Limits and warnings](#limits-and-warnings), such as *late* and *suspect*.
- **Your own bytes.** `fetch` is asked for just the trip's range, which covers every read on it.
  Each caller is given exactly its own part of what came back, and an answer never changes.
- **Your own error.** A failed trip's error goes only to callers who asked for its whole range,
  extra bytes included. The others wait for a retry. They're split into two groups, and each group
  spans less than the trip did.
- **Stops.** A stop fails a read only if two trips for exactly its range have been stopped, and the
  second was the batcher's only fetch on record in its unit of work. After a first stop, everyone on
  the trip waits for a retry.
- **Large trips.** No read ever rides on a trip that's both larger than `max_batch_bytes` and more
  than twice its size. One that's turned away waits for another trip.
- **Gaps.** When a trip leaves, its batch starts and ends with bytes that its callers want. Each gap
  in it takes less time than a trip, by the costs that you gave. The batch fits `max_batch_bytes`,
  unless it's one read's range. All of that holds for retries too.
- **Merging.** When a read is weighed against a batch, it's taken in if the result fits
  `max_batch_bytes` and any gap takes less time than a trip and has no suspect byte. It's also taken
  in if it lies inside the batch and is at least half its size, and in no other case. By your costs,
  the merged batch never takes longer than the two would apart.
- **Reading ahead.** A trip's extra bytes are never more than `read_ahead_bytes`, take less time
  than a trip by your costs, and never take it over `max_batch_bytes` or `cache_bytes`. A trip
  that's made again has none. Unless a retry is waiting, a trip has as many as those limits allow,
  up to the first that's suspect.
- **Suspect bytes.** No trip, even a retry, leaves with a byte that's on record as suspect, unless
  one of its callers wants that byte. The other rules here hold however late a trip is.
- **Giving up.** A caller that gives up changes no other caller's answer or trip. A fetcher is told
  that its trip is needed for exactly as long as anyone is on it.
- **Waiting reads.** Each read on record has an answer, is on a trip or is waiting for one. Unless a
  retry is waiting, each trip carries the oldest waiting read. A fetcher is told to wake each caller
  that its trip answered, and isn't told that it's done while a read on record has no answer.
- **Closing.** A new read that wants any bytes is refused exactly when `close` has been called
  `owners` times, whoever made those calls.
- **Kept bytes.** An open batcher answers a read at once exactly when all of its bytes are kept, and
  with just those bytes. Each is as a trip brought it. A trip that fails or is canceled changes
  nothing that's kept.
- **The limit.** No more than `cache_bytes` are ever kept, and no kept block holds more bytes than
  are counted for it.
- **Reports.** After a byte is reported, no copy of it from an earlier trip is ever kept, and no new
  read that wants it rides on such a trip. A report drops the kept bytes in its range and no others.
  It changes no caller's answer or trip, and ends no trip.

The proofs say nothing of how long a read waits, and little of the code outside the lock. They cover
calls that return, with the error types and closures that this project uses, and they rely on the
claims of Stet's libraries. These are only tested:
- **That no read is lost.** Taking in a read, starting a trip and checking on one all clear up after
  stops, and the proofs would let those steps drop any read. Tests check that they drop only callers
  that were stopped, and fail only trips that were.
- **That every read is answered in the end.** No wake is missed, a trip leaves when it's due, the
  two groups of a split stay apart, and retries come to an end.
- **The code between steps.** A caller collects its own answer, or the copy of its kept bytes. A
  fetcher reports how each trip ended, passes on the very error that `fetch` gave, and discards what
  a canceled fetch returns. It cancels a fetch only when nobody needs it or it's canceled itself.
- **The counts of stops and failures.** A range that always panics fails on its second try, and a
  later read starts afresh. A canceled try or a report leaves the counts alone.
- **Which trips are late, and which bytes are suspect.** That covers the times, turning latecomers
  away, and what's put on record or forgotten as each trip ends.
- **That trips are few.** A batch finds all that's worth adding, extra bytes don't change what
  merges, and a failed batch is split well.
- **What's kept.** A trip's unreported bytes do get kept unless it's too large, and the trip that
  was used longest ago makes room. Real memory was only measured.
- **The fetchers.** The record of each unit's fetches, the limit on trips at once, polling, and that
  another takes over from one whose thread is busy.

The tests compare the schedule and the kept bytes with plain models, compare the two ways that
waiting reads are stored, and simulate many orders of threads. On real threads, they run 16,000
reads at once, stop callers and fetchers with panics, keep fetchers' threads busy, keep bytes beyond
a fetcher's memory limit, and have 64 threads write and read back pages.

The size of each fetch's result is checked at run time. So is the match between a fetcher's buffer
and the callers that it's handed to: if it didn't cover one, the program would panic.

## Limits and warnings

### Who shares a trip
A read joins a trip that's already under way if that covers its range, and none of the read's bytes
have been reported as changed since it left. But a trip takes no latecomers once it's late (see
[Slow bytes](#slow-bytes)), or if it's the retry of a batch that has failed eight times in a row.

A trip that's larger than `max_batch_bytes` carries only reads of at least half its size. The others
wait, merge and travel as if it weren't there, even if no fetcher is free.

### Failures, cancels and stops
A range that gets a device's error or a wrong size by itself, with no extra bytes, isn't tried
again.

A caller can give up at any time, and a fetch is canceled only when nobody needs it, or when its
fetcher is canceled. A canceled fetcher's trip is made again, ahead of new reads, for as long as its
callers wait. So if fetchers are always canceled before it can finish, it holds up later reads.

A panic in `fetch` stops its fetcher's whole unit of work, such as a `tasks.isolated` call, and it
may take several stops to find the range at fault. So start stopped fetchers again. It's quickest
with a unit for each, as those that share one have to take turns during the search.

Nobody can tell what caused a stop, so a range that's stopped by itself gets one more try, and fails
with `fetcher_stopped` only if that's stopped too. Two unrelated stops in a row can still fail a
good read.

**A unit of work must serve only one batcher.** A batcher can't see another's fetches, so it takes a
stop during its only fetch in the unit to be that fetch's doing. If two share a unit, a range that
panics on one device stops the other's trips too, and good reads there can get `fetcher_stopped`
every time. Nothing checks this rule. Nobody gets wrong bytes by breaking it, and no read is lost.

### Busy threads and polling
A fetcher can share its thread with other tasks. If one of those computes without yielding, another
free fetcher takes the reads, about 5 ms after their hold at the latest. **But a trip that the busy
thread has already taken waits for it,** with all who are on it. To notice busy threads, each free
fetcher looks for work every 5 ms, until there has been none for 20 ms.

A sleeping thread wakes 50 to 100 µs late, so a fetcher polls for up to `max_poll` as each hold or
trip is due to end. It leaves off polling for trips while processors are short. Pass `max_poll: 0s`
to spend no processor time on that. A `fetch` that blocks its thread gets no polling for its trips.
The thread's other tasks run between polls, and a trip leaves at the fetcher's first turn after its
hold.

### Slow bytes
A bad sector can take a second to fail, and nobody can know of it beforehand.
- A trip is *late* once it has run for more than 20 ms, and more than ten times what your costs give
  for it. It goes on, with all who are on it, but takes no latecomers.
- Its whole range is then *suspect* until it brings its bytes. If it ends without them, for any
  reason, the range stays suspect for another minute. The last 16 that ended so are remembered.
- No trip that leaves, even a retry, reads a suspect byte that none of its callers wants. It crosses
  no such gap, and its extra bytes stop short. Wanted bytes are fetched as usual.

That rule has its limits:
- Those who are on a trip before it's late still wait for it, or give up. That can happen again each
  time the range is forgotten, after a minute or after 16 more such trips.
- A trip that fails or is called off before it's late teaches nothing. So if all of your deadlines
  are that short, a slow byte goes on costing good reads. So does one that's slow but succeeds.
- A read that wants a slow byte still ties up a fetcher, and holds up the reads that merge with it
  by touching or overlapping. Once its trip is late, the next such read ties up another fetcher.
- A suspect range can be far larger than its bad sector, and reads there take more trips. Costs that
  are far too low, or a fetcher's thread that's busy, can make a healthy range suspect.

### Memory
Kept bytes are copied into blocks of at most 16 KiB, and a block that loses some is copied again, so
a few bytes never hold on to a large buffer. These aren't counted in `cache_bytes`:
- Bookkeeping takes about 280 bytes for each block. That's 2% for large trips and 7% for separate
  pages of 4 KiB, but 28 MB for 100,000 tiny ranges. Nothing else limits it, so with reads of 8
  bytes, keeping 8 MiB took over 200 MB. Its tables needn't shrink when blocks go.
- The allocator rounds an odd size up, such as 4,097 bytes by an eighth. It also holds on to some of
  what's freed. With 64 threads that read and report, keeping 32 MiB added 38 to 55 MB in all.
- A trip's blocks are made before others are dropped for them, and a read holds on to its blocks
  until it has copied them.

**Kept bytes count against the memory limit of the fetcher that brought them,** and a trip that's
kept needs twice its size. A fetcher that passes its limit is stopped, which can fail good reads. To
avoid that, pass `count_frozen: false` to its `tasks.isolated` call, and to any around that which
has a memory limit. Or else give each fetcher room for all of `cache_bytes`, plus twice the largest
trip and 2 MiB, and for the overheads above.

### Extra bytes
When a batch leaves, even a batch of one read, its trip goes on for `read_ahead_bytes` past its end,
whether or not those bytes are kept already. It reads fewer where it must: as many as take less time
than a trip, and leave it within both `max_batch_bytes` and `cache_bytes`, up to the first that's
suspect. The extra bytes play no part in what merges. They're kept, counted, dropped and reported
like the rest of their trip, and a latecomer that they cover can join. A read that kept bytes answer
starts no trip.

**`fetch` may be asked for bytes past the device's end.** It should return those that there are, or
fail. When a trip fails, comes back short, is stopped or has its fetcher canceled, its reads are
tried again with no extra bytes, so trouble in those fails nobody who didn't ask for them. But that
trip is wasted. So a walk takes two trips for each read once its extra bytes would reach the
device's end, or a bad sector that isn't suspect. **Reading ahead doesn't suit small files:** a walk
through 128 KiB in pages of 4 KiB takes 64 trips with 252 KiB read ahead, and 32 without.

## How it performs
Build the benchmark with `stet build bench/main.stet -o tmp/bench`, and run `tmp/bench`. Its
simulated device takes 2 ms a trip, reads 200 MB/s, and works on four trips at once. Here 64 threads
make 100 reads of 4 KiB each, on a machine with four cores. Each cell is direct → batched, where
*direct* means that each thread makes its own trips to the same device.

| Reads | Trips | Median | 99th percentile |
|-|-|-|-|
| A shared scan | 6,400 → 470 | 32 → 3.8 ms | 32 → 5.6 ms |
| Random, in 1 MiB | 6,400 → 250 | 32 → 7.4 ms | 32 → 8.4 ms |
| The same, with a bad byte | 6,400 → 740 | 32 → 5.5 ms | 32 → 21 ms |
| Random, in 16 MiB | 6,400 → 1,100 | 32 → 13 ms | 32 → 25 ms |
| Too scattered to merge | 6,400 → 6,400 | 32 → 33 ms | 32 → 33 ms |
| One thread alone, 500 reads | 500 → 500 | 2.1 → 2.3 ms | 2.1 → 2.4 ms |

With a device that takes no time, and nothing to merge, the batcher itself handles about 100,000
reads a second from 64 threads. If the whole device is down, n different ranges cost up to 2n trips.

bench/phases.stet, built the same way, times a longer load. It takes 16.6 s, with 11 s of processor
time and 24 MB of memory. The scans vary by a fifth from run to run.

| Phase | 2 ms a trip, 200 reads a thread | 100 µs a trip, 1,000 reads a thread |
|-|-|-|
| A shared scan | 0.85 s | 0.72 s |
| Random, in 16 MiB with a bad byte | 2.77 s | 1.18 s |
| Too scattered to merge | 6.58 s | 1.89 s |
| One thread alone, 1,000 reads | 2.30 s | 0.35 s |

Scattered reads, and one thread's, are within 4% of what the slower device and the hold allow.

bench/cache.stet times that hot 16 MiB load on the slower device, where 64 threads read 52 MB.

| `cache_bytes` | Time | Trips | The device sends | Median | 99th percentile |
|-|-|-|-|-|-|
| 0 | 2.75 s | 2,300 | 1,250 MB | 13 ms | 27 ms |
| 32 MiB | 0.1 s | 115 | 25 MB | 1 µs | 14 ms |

bench/read_ahead.stet reads pages of 4 KiB from that device, with 8 MiB kept. Each cell is with
`read_ahead_bytes` at 0 → at 258,048, which makes each trip 256 KiB.

| Reads | Time | Trips | The device sends | Median |
|-|-|-|-|-|
| One thread walks through 4 MiB | 2.39 → 0.06 s | 1,024 → 16 | 4 → 4 MB | 2.3 ms → 1 µs |
| One thread, 1,024 scattered | 2.39 → 3.9 s | 1,024 → 1,024 | 4 → 268 MB | 2.3 → 3.8 ms |
| 64 threads, 6,400 scattered | 3.3 → 5.6 s | 6,400 → 6,400 | 26 → 1,680 MB | 33 → 56 ms |

test/busy_threads.stet times reads of 2 ms. While one of three fetchers' threads computes for a
second, they take under 3 ms. If the only fetcher's thread has eight other tasks that are always
ready, the median is 3.8 ms, or 2.9 ms with `max_poll` at zero.

test/large_cache.stet keeps 100,000 separate ranges. A kept read then takes under 1 µs, and a small
report 2 µs. A report holds the lock for about 1 µs for each block that it drops. Large reads are
copied without the lock, and let their thread's other tasks run. Beside kept reads of 256 MiB,
another thread's slowest read took 0.6 ms. Keeping a trip of that size holds the lock for 6 ms.

## Working on the package
Run `stet prove --thorough`, and then `stet test --thorough --scripts`. NOTES.md has the rules that
a change must keep.

| Where | What's there |
|-|-|
| batcher.stet | It has the calls that users make. |
| state.stet, callers.stet, stops.stet | These have the steps that run under the lock. |
| core/ | It has the planning of trips, and the kept bytes. Read core/README.md first. |
| tests/ | These tests use the package as a caller does, on a fake device in simulated time. |
| test/ | These scripts use real threads and real time. |
| bench/, demo/ | These are the programs that are described above. |
