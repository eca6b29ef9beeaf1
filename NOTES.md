# Notes

## Open questions
None.

## Rules that must always hold
1. I get exactly the bytes that I asked for, or an error.
2. If I get an error, it's about my own range. Someone else's bad range never fails my read. The one
   exception is that two unrelated stops in a row can fail a good read. This rule and rule 9 need
   each unit of work to serve only one batcher.
3. A gap that nobody asked for is read only if that costs less than another trip.
4. Another caller giving up never cancels a fetch that I still need.
5. While a fetcher is running, my read is never lost, and later reads can't keep it waiting forever.
6. The device never has more trips under way than there are fetchers.
7. My read never rides on a trip that's both larger than `max_batch_bytes` and more than twice my
   size.
8. Every read that's turned away from a trip is still answered.
9. I get `fetcher_stopped` only after two trips for exactly my range were stopped. A range that
   always panics still gets that error in the end, and fails nobody else.
10. A read that begins after I've reported a change never gets any of those bytes from a fetch that
    began before the report.
11. No more than `cache_bytes` are ever kept.
12. However often changes are reported, none of them cancels a fetch, fails a read or keeps one
    waiting forever.
13. Reading ahead never takes a trip over `max_batch_bytes` or `cache_bytes`.
14. A trip's extra bytes are never more than `read_ahead_bytes`, and take less time than another
    trip.
15. A trip that's made again has no extra bytes.
16. No trip leaves with a suspect byte that none of its callers wants.
17. A trip's being late never cancels it, and never fails or loses a read.

## Other rules
- SPEC.md's "few" trips and "short" delay are measured against each thread making its own trips to
  the same device.
- A latecomer joins a fetch only if that covers all of its range. Sharing a part would save no trip.
- A read that finds a fetcher free is held, even if no other thread has been reading. A user with
  one thread can set the hold to zero.
- The oldest read goes first, even if later ones would make a fuller batch.
- The halves of a failed batch go ahead of new reads, with no second hold.
- Once a batch has failed eight times in a row, its retries take on no other reads. Those wait for a
  trip of their own. The number isn't an option.
- A gap is judged as its trip leaves. If a caller then gives up, its bytes are still read.
- An empty read succeeds at any offset, with no trip, even after `close`.
- If a fetcher is canceled, its trip is made again by another. While no fetcher is running, reads
  wait until one starts or they give up.
- If a fetcher's unit of work is stopped during one fetch, that trip counts as failed. If it's
  stopped during several, none does. They're made again, and each unit makes one trip at a time
  until their callers have left.
- A second try after a stop goes behind the halves of the trip's other reads, and ahead of new
  reads, with no second hold. The stop is one of the eight failures.
- If a second try is stopped during one fetch, all on it who asked for exactly its range fail,
  latecomers included. If it's canceled, or stopped along with other fetches, it's made again as a
  second try, unless those callers have all left. A later read, on a new trip, starts afresh.
- The last 16 places where trips failed are remembered, and a failed batch is split at one if it can
  be. That changes only how many trips it takes, so a range that has healed reads as usual. They're
  apart from the 16 suspect ranges.
- Each fetcher keeps up to 64 of the small buffers that it handed out, until it returns. That's at
  most 1 MiB, plus any spare room that `fetch` left in them.
- A caller that's already canceled or past its deadline gets `gave_up`, even if its bytes are kept.
  Otherwise a loop of reads might never notice. Once the copying has begun, a cancel is too late:
  the read succeeds, and the rest is copied without letting its thread's other tasks run.
- A read that's only partly kept uses no trip's bytes, so it doesn't save them from being dropped.
  Nor is a waiting read answered by bytes that come to be kept after it began.
- If a read's bytes come from one trip, then another, then the first again, the first was used last.
- A trip that lands takes over the bytes that it shares with others before any room is made.
- A trip is measured against `cache_bytes` whole, even if reports leave less of it to keep.
- A trip's reported bytes drop nothing as it lands, so a newer trip's copy of them stays.
- A trip is under way from when a fetcher takes it, which is just before `fetch` is called.
- A trip whose callers have all left keeps nothing, even if `fetch` had just returned its bytes.
- Closing drops no kept bytes, and both counts can still be asked for.
- A report doesn't change the counts of failures or stops. A trip that starts after it, a retry
  included, is shared and kept as usual.
- A trip with extra bytes fails as a whole, and counts as one of the eight failures. Its error or
  stop counts against a read only if that asked for the whole trip, extra bytes included.
- Where the device ends, or a trip failed without being late, doesn't shorten a new batch's extra
  bytes. A fetch that comes back short answers nobody and keeps nothing, even if only extra bytes
  are missing.
- A trip that's called off runs until its `fetch` returns, so it can still become late. A stopped
  one runs until a fetcher or a new read notices the stop.
- A late trip that ends without its bytes takes one of the 16 places, even if its range already has
  one. Neither a report nor another trip that brings those bytes clears a suspect range.
