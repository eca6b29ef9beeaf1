# Reviews

## 2027-01-07, after reading ahead was added
One bug, which delays reads. I saw no wrong or stale bytes, misplaced error, lost read or panic.

**Tried**, all from callers that aren't committed:
- 1,878 random setups on real threads, with 2.7 million trips. They mixed every option with writes
  and reports, deadlines, stopped callers, canceled fetchers, a bad byte, a byte that panics and the
  device's end. Each answer was checked. One setup timed out, which is question 3 below.
- Options at their extremes, offsets at 2^56, and README.md's first program in a new project.
- 4 million reads and reports, where memory stayed at 16 MB, and 16,000 callers stopped in turn.
- Fetchers that share a thread with busy tasks, a sector that fails slowly, and walks to a file's end.

### Bug: a hold of 200 µs lasts tens of milliseconds if the fetcher's thread has other work
**Input.** A built program with two real threads, and the options `trip_cost: 2ms`,
`bytes_per_second: 200_000_000` and `cache_bytes: 8 << 20`. `fetch` waits with `Timer.sleep(2ms)`,
so it doesn't block and may share a thread.
- One thread runs `serve` with the default `max_poll`, beside n tasks that each call
  `batcher.read(Reads, 0, 4096)` in a loop. After the first trip, kept bytes answer those.
- The other makes 200 reads of 4 KiB, one at a time and 4 MiB apart, each after a random pause of up
  to 1.5 ms. The fetcher is free for every one.

**Right answer.** Each trip leaves about 200 µs after its read, or at the fetcher's next turn on its
thread, and the read takes about 3 ms. SPEC.md asks for a short added delay. README.md says that
`hold` is how long a read waits when a fetcher is free, and that a fetcher polls for up to
`max_poll`. With `max_poll: 0s`, the same program does that.

**What it did.** Each cell is with `max_poll: 0s` → with the default.

| Other tasks on the fetcher's thread | Median wait before `fetch` is called | Median read |
|-|-|-|
| None | 0.3 → 0.2 ms | 2.5 → 2.3 ms |
| 8 that read kept bytes | 0.8 → 24 ms | 3.3 → 27 ms |
| 32 that read kept bytes | 0.7 → 91 ms | 9.7 → 97 ms |
| 8 that compute, and call `tasks.yield_now()` | 0.7 → 10 ms | 2.9 → 13 ms |

With 8 readers and a deadline of 20 ms, 88 of 200 good reads got `gave_up`. With `max_poll: 0s`, none
did. A caller on the fetcher's own thread was seldom delayed at the default hold.

### For the owner to decide
The first three use a device of 2 ms a trip and 200 MB/s, unless they say otherwise. Reading ahead
means `read_ahead_bytes` at 258,048, with `cache_bytes` at 8 MiB.
1. **Should a slow bad sector among the extra bytes make good bytes unreadable?** Any fetch that
   covers byte 200,000 fails after 1 s. A read of (0, 4096) with a deadline of 100 ms got `gave_up`
   48 times out of 48, as every new trip read ahead into that byte. Without reading ahead, all 48
   succeeded. With no deadline, a walk through the 48 good pages before it took 48 s, against 0.14 s.
   The ticket has every batch read ahead, but rule 2 in NOTES.md says that someone else's bad range
   never fails my read.
2. **Should reading ahead make the end of a file slower?** A walk through a file of 128 KiB in pages
   of 4 KiB took 64 trips, and the device sent 2.3 MB. Without reading ahead, it took 32 trips and
   128 KiB. A file one page short of 4 MiB took 141 trips, where the ticket's walk takes 16.
   README.md warns of this, but with small files the option does only harm.
3. **Should a trip whose fetcher is always canceled hold up every other read?** It's made again
   whole, ahead of new reads, any number of times. With the device of question 1, reading ahead, and
   one fetcher that's canceled and restarted every 500 ms, neither a read of (0, 4096) nor a later
   one at 50,000,000 was answered in 50 s. Without reading ahead, each took 3 ms. On real threads,
   and with a faster device, reads also waited 20 s when fetchers were canceled every 3 ms or less,
   on a device of 1.6 MB that could all merge into one trip.
4. **Should one owner be able to close the batcher for another?** `close` counts calls, not owners.
   With `owners: 2`, one task that calls it twice has all later reads refused with `closed`.
