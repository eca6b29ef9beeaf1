# Notes

## Open questions
- Does a stopped fetcher's error concern the range that it was fetching? The batcher can't tell a
  panic in `fetch` from a limit, or from a bug in another task of that unit of work. For now, a lone
  trip is blamed either way, so a good read can fail with `fetcher_stopped`. Trying it once more
  would spare that read, but each range that does panic would stop one more fetcher.

## Rules that must always hold
1. I get exactly the bytes that I asked for, or an error.
2. If I get an error, it's about my own range. Someone else's bad range never fails my read.
3. A gap that nobody asked for is read only if that costs less than another trip.
4. Another caller giving up never cancels a fetch that I still need.
5. While a fetcher is running, my read is never lost, and later reads can't keep it waiting forever.
6. The device never has more trips under way than there are fetchers.
7. My read never rides on a trip that's both larger than `max_batch_bytes` and more than twice my
   size.
8. Every read that's turned away from a trip is still answered.

## Other rules
- Bytes mustn't change while they're being read, and there's no way to say that a range was written.
- SPEC.md's "few" trips and "short" delay are measured against each thread making its own trips to
  the same device.
- A latecomer joins a fetch only if that covers all of its range. Sharing a part would save no trip.
- A read that finds a fetcher free is held, even if no other thread has been reading. A user with
  one thread can set the hold to zero.
- The oldest read goes first, even if later ones would make a fuller batch.
- The halves of a failed batch go ahead of new reads, with no second hold.
- Once a batch has failed eight times in a row, its retries take on no other reads. Those wait for a
  trip of their own. The number isn't an option.
- A gap is judged as its trip leaves. If a caller then gives up, its bytes are still read.
- An empty read succeeds at any offset, with no trip, even after `close`.
- If a fetcher is canceled, its trip is made again by another. While no fetcher is running, reads
  wait until one starts or they give up.
- If a fetcher's unit of work is stopped during one fetch, that trip counts as failed. If it's
  stopped during several, none does. They're made again, and each unit makes one trip at a time
  until their callers have left.
- The last 16 places where trips failed are remembered, and a failed batch is split at one if it can
  be. That changes only how many trips it takes, so a range that has healed reads as usual.
- Each fetcher keeps up to 64 of the small buffers that it handed out, until it returns. That's at
  most 1 MiB, plus any spare room that `fetch` left in them.
