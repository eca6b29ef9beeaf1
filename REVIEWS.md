# Reviews
The bugs and questions below have all been settled. README.md and NOTES.md say what holds now.

## 2027-01-07, after reading ahead was added
One bug, which delays reads. I saw no wrong or stale bytes, misplaced error, lost read or panic.

**Tried**, all from callers that aren't committed:
- 1,878 random setups on real threads, with 2.7 million trips. They mixed every option with writes
  and reports, deadlines, stopped callers, canceled fetchers, a bad byte, a byte that panics and the
  device's end. Each answer was checked. One setup timed out, which is question 3 below.
- Options at their extremes, offsets at 2^56, and README.md's first program in a new project.
- 4 million reads and reports, where memory stayed at 16 MB, and 16,000 callers stopped in turn.
- Fetchers that share a thread with busy tasks, a sector that fails slowly, and walks to a file's end.

### Bug: a hold of 200 µs lasts tens of milliseconds if the fetcher's thread has other work
**Input.** A built program with two real threads, and the options `trip_cost: 2ms`,
`bytes_per_second: 200_000_000` and `cache_bytes: 8 << 20`. `fetch` waits with `Timer.sleep(2ms)`,
so it doesn't block and may share a thread.
- One thread runs `serve` with the default `max_poll`, beside n tasks that each call
  `batcher.read(Reads, 0, 4096)` in a loop. After the first trip, kept bytes answer those.
- The other makes 200 reads of 4 KiB, one at a time and 4 MiB apart, each after a random pause of up
  to 1.5 ms. The fetcher is free for every one.

**Right answer.** Each trip leaves about 200 µs after its read, or at the fetcher's next turn on its
thread, and the read takes about 3 ms. SPEC.md asks for a short added delay. README.md says that
`hold` is how long a read waits when a fetcher is free, and that a fetcher polls for up to
`max_poll`. With `max_poll: 0s`, the same program does that.

**What it did.** Each cell is with `max_poll: 0s` → with the default.

| Other tasks on the fetcher's thread | Median wait before `fetch` is called | Median read |
|-|-|-|
| None | 0.3 → 0.2 ms | 2.5 → 2.3 ms |
| 8 that read kept bytes | 0.8 → 24 ms | 3.3 → 27 ms |
| 32 that read kept bytes | 0.7 → 91 ms | 9.7 → 97 ms |
| 8 that compute, and call `tasks.yield_now()` | 0.7 → 10 ms | 2.9 → 13 ms |

With 8 readers and a deadline of 20 ms, 88 of 200 good reads got `gave_up`. With `max_poll: 0s`, none
did. A caller on the fetcher's own thread was seldom delayed at the default hold.

### For the owner to decide
The first three use a device of 2 ms a trip and 200 MB/s, unless they say otherwise. Reading ahead
means `read_ahead_bytes` at 258,048, with `cache_bytes` at 8 MiB.
1. **Should a slow bad sector among the extra bytes make good bytes unreadable?** Any fetch that
   covers byte 200,000 fails after 1 s. A read of (0, 4096) with a deadline of 100 ms got `gave_up`
   48 times out of 48, as every new trip read ahead into that byte. Without reading ahead, all 48
   succeeded. With no deadline, a walk through the 48 good pages before it took 48 s, against 0.14 s.
   The ticket has every batch read ahead, but rule 2 in NOTES.md says that someone else's bad range
   never fails my read.
2. **Should reading ahead make the end of a file slower?** A walk through a file of 128 KiB in pages
   of 4 KiB took 64 trips, and the device sent 2.3 MB. Without reading ahead, it took 32 trips and
   128 KiB. A file one page short of 4 MiB took 141 trips, where the ticket's walk takes 16.
   README.md warns of this, but with small files the option does only harm.
3. **Should a trip whose fetcher is always canceled hold up every other read?** It's made again
   whole, ahead of new reads, any number of times. With the device of question 1, reading ahead, and
   one fetcher that's canceled and restarted every 500 ms, neither a read of (0, 4096) nor a later
   one at 50,000,000 was answered in 50 s. Without reading ahead, each took 3 ms. On real threads,
   and with a faster device, reads also waited 20 s when fetchers were canceled every 3 ms or less,
   on a device of 1.6 MB that could all merge into one trip.
4. **Should one owner be able to close the batcher for another?** `close` counts calls, not owners.
   With `owners: 2`, one task that calls it twice has all later reads refused with `closed`.

## 2027-01-07, a second look
Three bugs: a good read that fails, a stall, and a wasted stop. I saw no wrong or stale bytes, lost
read or panic in the package.

**Tried**, all from built programs in another project, which aren't committed:
- Two batchers side by side, one that fetches from another, and fetchers in nested units of work.
- A real file, with README.md's `fetch` and `write_page`. Six threads wrote, read back, grew the
  file and read past its end, in 36 setups and 864,000 steps. Each answer was checked.
- README.md's first program with a file that's cut short or empty, and on one processor.
- 20,000 reads at once in ten shapes, such as equal, nested, sliding and too large to merge, with
  no bad byte, one, or a device that's down. Each answer was checked, and no run took a second.
- Memory limits on fetchers and callers, a million tiny kept ranges, a slow bad byte in a gap, and
  a fetcher whose thread computes without yielding.
- Many fetchers on one thread, each making 50 trips of 20 ms. 1,024 took 1.7 s, about as 16 did.
  8,192 took 60 s, but that's hardly the spec's "limited set".

### Bug 1: a range that panics on one device fails a good read on another
**Input.** Two batchers, A and B, each with its own port, `trip_cost: 10ms` and
`bytes_per_second: 1000`. One `tasks.isolated` call runs a `serve` for each, and is started again
whenever it's stopped. A's `fetch` sleeps for 10 ms, and then panics if it covers byte 12. B's
sleeps for 20 ms, and never fails. Two callers read (10, 10) from A and (900, 10) from B at once.

**Right answer.** A's caller gets `fetcher_stopped`, and B's gets its bytes. Rule 9 in NOTES.md says
that a range that always panics "fails nobody else", and NOTES.md also says that if a unit is
stopped during several fetches, none counts as failed. README.md has a port for each device, and
lets fetchers share a unit. These aren't two stray stops, as one bad range causes both, every time.

**What it did.** Each device had two trips, and both callers got `fetcher_stopped`. B's read failed
50 times out of 50, and never with a unit for each fetcher. It also gets its bytes if both reads,
and both fetchers in the one unit, belong to a single batcher.

### Bug 2: one fetcher's busy thread stalls every read, while the other fetchers sit idle
**Input.** Four real threads, `trip_cost: 2ms` and `bytes_per_second: 200_000_000`. `fetch` waits
with `Timer.sleep(2ms)`, so it may share a thread.
- Threads 1, 2 and 3 each start `serve`, at 5, 10 and 15 ms. Thread 3 has one more task, which
  computes from 50 to 1,050 ms without yielding. Threads 1 and 2 have nothing else to do.
- Thread 0 starts five reads of 4 KiB, 1 GiB apart, at 100, 150, 200, 250 and 300 ms.

**Right answer.** Each takes a few milliseconds. Two fetchers are free throughout, and README.md
says that a read then waits for just the `hold`. SPEC.md asks for a short added delay. If thread 1
or 2 does the computing instead, the reads take 2 to 4 ms.

**What it did.** No `fetch` was called until 1,051 ms, so the reads took 953, 903, 853, 805 and
755 ms. With a deadline of 100 ms, all five got `gave_up`. Unlike the last review's bug, it's the
same with `max_poll: 0s`. Under a steady 200 reads a second, with thread 3 computing for 100 ms of
every 200, the 99th percentile was 63 ms. Without that third fetcher, it was 3 to 4 ms.

### Bug 3, a small one: a trip that's stopped along with another reads ahead again
**Input.** The ticket's options, with two fetchers in one unit of work that's started again when
it's stopped. Within one hold, callers read (0, 10) and (900, 10). A fetch at 0 takes 10 ms, and
panics if it covers byte 25. A fetch at 900 takes 20 ms.

**Right answer.** One stop, and then (0, 10) and (900, 10). README.md says that when a trip "is
stopped, its reads are tried again with no extra bytes", and NOTES.md's open question agrees.

**What it did.** The trips were (900, 40) and (0, 40), both of those again, and then (0, 10). So
byte 25, which nobody wanted, stopped the unit twice. Both callers got their bytes. NOTES.md's last
rule, on a trip that's "made again with no failure", may mean this. If so, README.md is what's wrong.

### For the owner to decide
The numbers go on from the last review's.

5. **Should a slow bad byte in a gap fail most of the reads around it?** This is question 1, but
   with the default options and no reading ahead. Four fetchers serve a device of 2 ms a trip and
   200 MB/s, where a fetch that covers byte 500,000 fails after 1 s, as README.md advises for one
   that hangs. 64 callers each read 50 random pages of 4 KiB in the first MiB, and none asks for the
   bad page. With a deadline of 100 ms, 2,015 of 3,200 got `gave_up`. With none, the run took over
   40 s. With merging turned off by `max_batch_bytes: 4096`, it took 1.4 s and no read failed.
6. **Should kept bytes stop a fetcher that has a memory limit?** `tasks.isolated` counts them against
   the fetcher that brought them, and README.md doesn't say so. Four fetchers with 16 MiB each made
   4,000 reads of 256 KiB. They were never stopped with `cache_bytes` at 0. At 256 MiB they were
   stopped over 60 times a run, and in one run of three a good read got `fetcher_stopped`. Passing
   `count_frozen: false` avoided that. Keeping also doubles what a trip needs: with two fetchers of
   64 MiB each, ten reads of 40 MiB all failed with `cache_bytes` at 256 MiB, and none did at 0.
7. **Should `cache_bytes` count the bookkeeping?** README.md says that it doesn't, but nothing else
   limits it. With `cache_bytes` at 8 MiB, 1.2 million scattered reads of 8 bytes took the process
   from 14 MB to 237 MB. One report of the whole device then took 0.5 s, all of it under the lock.
