# Notes

## Rules that must always hold
1. I get exactly the bytes that I asked for, or an error.
2. If I get an error, it's about my own range, so someone else's bad range never fails my read. I
   get `fetcher_stopped` only after two trips for exactly my range were stopped, and a range that
   always panics does get it in the end. The one exception is that two unrelated stops in a row can
   fail a good read. This rule needs each unit of work to serve only one batcher.
3. While a fetcher is running, my read is answered, even if a trip turns it away. It's never lost,
   and no number of later reads or reports can keep it waiting forever.
4. Another caller giving up, a report or a trip's being late never cancels a fetch that I still
   need, and never fails my read.
5. The device never has more trips under way than there are fetchers.
6. My read never rides on a trip that's both larger than `max_batch_bytes` and more than twice my
   size.
7. A gap that nobody asked for is read only if that costs less than another trip.
8. A trip's extra bytes are never more than `read_ahead_bytes`, take less time than another trip,
   and never take it over `max_batch_bytes` or `cache_bytes`. A trip that's made again has none.
9. No trip leaves with a suspect byte that none of its callers wants.
10. A read that begins after I've reported a change never gets any of those bytes from a fetch that
    began before the report.
11. No more than `cache_bytes` are ever kept.

## Other rules

### Reads and trips
- A read that finds a fetcher free is held, even if no other thread has been reading. A user with
  one thread can set the hold to zero.
- An empty read succeeds at any offset, with no trip, even after `close`.
- While no fetcher is running, reads wait until one starts or they give up.
- A gap is judged as its trip leaves. If a caller then gives up, its bytes are still read.
- A trip is under way from when a fetcher takes it, which is just before `fetch` is called. One
  that's called off runs until its `fetch` returns, so it can still become late. A stopped one runs
  until a fetcher or a new read notices the stop.
- Each fetcher keeps up to 64 of the small buffers that it handed out, until it returns. That's at
  most 1 MiB, plus any spare room that `fetch` left in them.

### Failures and stops
- Retries go ahead of new reads, with no second hold. A second try after a stop goes behind the
  halves of the trip's other reads.
- Once a batch has failed eight times in a row, its retries take on no other reads, which wait for a
  trip of their own. A failure in its extra bytes counts as one of the eight, and so does a stop.
  The number isn't an option.
- If a fetcher's unit of work is stopped during one fetch, that trip counts as failed. If it's
  stopped during several, none does. They're made again, and each unit makes one trip at a time
  until their callers have left.
- If a second try is stopped during one fetch, all on it who asked for exactly its range fail,
  latecomers included. If it's canceled, or stopped along with other fetches, it's made again as a
  second try, unless those callers have all left.
- The last 16 places where trips failed are remembered, apart from the suspect ranges, and a failed
  batch is split at one if it can be. That changes only how many trips it takes.
- A late trip that ends without its bytes takes one of the 16 places for suspect ranges, even if its
  range already has one. Neither a report nor another trip that brings those bytes clears it.

### Kept bytes
- A caller that's already canceled or past its deadline gets `gave_up`, even if its bytes are kept.
  Otherwise a loop of reads might never notice. Once the copying has begun, a cancel is too late:
  the read succeeds, and the rest is copied without letting its thread's other tasks run.
- A read that's only partly kept uses no trip's bytes, so it doesn't save them from being dropped.
  Nor is a waiting read answered by bytes that come to be kept after it began.
- If a read's bytes come from one trip, then another, then the first again, the first was used last.
- A trip that lands takes over the bytes that it shares with others before any room is made. Its
  reported bytes drop nothing, so a newer trip's copy of them stays.
- A trip is measured against `cache_bytes` whole, even if reports leave less of it to keep.
- A trip whose callers have all left keeps nothing, even if `fetch` had just returned its bytes.
- Closing drops no kept bytes, and both counts can still be asked for.
