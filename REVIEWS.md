# Reviews

## 2027-01-07, at b168e5f

One bug was found, and there are three ways to reach it. No wrong sample was served, and nothing was
lost that the rules say must stay.

### Bug: a full disk can refuse every clear-out, so the studio can't make room
**The right answer** is 200, with the buried take and its files gone. The ticket and README.md say
that a clear-out works on a full disk, and NOTES.md says that deleting does too.

**What it did** was answer 507 `full`, and keep the files. `POST /login` got 507 too, and so did
`DELETE /takes/:id` in a and c. Neither waiting nor another restart helped. In a, it worked again ten
minutes after 50 MB was freed by hand. Each way involves a restart, so the store's way of starting has
a part in it, but no document here warns of the result.

The first two are scenario tests on the simulated disk. They begin with `Example()` and
`bury_vocal()`, as in src/clear_out.tests.

- **a. A power cut, once the store has some size.** Give another song 200 tracks of one take each,
  and deliver it 60 times. Set `free_bytes` to 0, call `power_loss()` and `start([])`, and clear out.
  With 30 deliveries, or with `kill()` for the power cut, it gets 200.
- **b. A power cut, and then more work.** With no other song, set `free_bytes` to 0, and call
  `power_loss()` and `start([])`. Writes are now accepted again. Upload files of 96,000 bytes until
  one gets 507 (13 fit), then of 9,600 bytes (6), and then add takes on new tracks (33). Clear out.
- **c. Two clean restarts.** This was the built server. A wrapper stood in for a 30 MiB disk with
  4 KiB blocks, by failing `pwrite64` and `fallocate` with ENOSPC and adjusting `fstatfs`. Bury one
  9.6 MB take under another. Fill the disk as in b, but with takes on one track of the backing. Send
  SIGTERM and start it, fill the disk again, send SIGTERM and start it, and clear out. 17 of 20 runs
  got 507, and the log said "it's read-only until the copy at startup has been made". With just one
  restart, all 20 got 200.

A full simulated disk also runs out of deletes with no restart, though that takes thousands of tiny
takes. Of 3,000 takes that were deleted one by one, each with an `Idempotency-Key`, the last 254 got
507, and so did all of their recordings. Of four songs with 2,000 one-sample takes each, the third
and fourth got 507 for a clear-out with a key.

### For the owner to decide
Each of these was seen, and breaks no written rule.

1. **A clear-out deletes the good take under a damaged one.** With the top take's file cut short, the
   track got 500 `damaged`. A clear-out then got 200, and removed the only playable recording. Should
   it first check what it keeps?
2. **A clear-out deletes a whole recording for the sake of a part.** A buried take used 1 sample of 8,
   and the other 7, which nobody had chosen or rejected, went too. That could be a whole session in
   one file. NOTES.md has this rule.
3. **A clear-out ignores a body and a query.** With `{"dry_run":true}`, `{"version":"x"}` or
   `?track=bass`, it deleted the buried vocal take, which can't be undone. A new take with an unknown
   field gets 400. Should this too?
4. **A recording that a clear-out kept for a delivery stays for good.** Once the delivery had gone,
   another clear-out left it. That's the open question in NOTES.md.
5. **A clear-out can break off a producer's download,** if that began before the take was buried.
6. **FLAC, CAF, Wave64 and big-endian WAV (`RIFX`) headers are saved as samples,** and would play as
   noise. README.md names the first three.
7. **Anyone can join under a name that looks like an engineer's,** as README.md warns.

### What was tried, and held
All of this was on the built server, unless it says otherwise.
- 150 random riddims in six formats, with two songs, shared recordings, punch-ins, deliveries and
  clear-outs, against a separate model. Replies, audio and deliveries matched, and no clear-out
  changed the sources of either song or of the backing.
- Ten callers at once uploading, choosing, delivering, downloading and clearing out, through 25 kills
  and stops. No take lost its file, and no cleared file came back.
- Each role and a stranger; repeats; odd `If-Match` headers, ranges, cursors and names; uploads that
  were cut short or encoded; a damaged file and its repair; and a linked recordings folder.
- 100 deliveries of 10,000 tracks, a clear-out of 4,800 recordings by way of punch-ins, and a 102 GB
  bundle of 48 tracks. The bundle took 45 s, and each of the others under 2 s.
- On a full simulated disk, deleting a song of 5,000 takes got 204 at the first try.

### What's called proved
Three slips were put into a copy, and `stet prove` still passed: a clear-out that deletes one of the
song's deliveries, one that checks `If-Match` against another version than the song's, and a take's
DELETE that also deletes its recording. The tests catch the first and the last, and the second wasn't
run against them. README.md now says that these are only tested.
