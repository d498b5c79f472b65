# Reviews

## 2027-01-07, at b168e5f

One bug was found, and there are three ways to reach it. No wrong sample was served, and nothing was
lost that the rules say must stay.

### Bug: a full disk can refuse every clear-out, so the studio can't make room
**The right answer** is 200, with the buried take and its files gone. The ticket and README.md say
that a clear-out works on a full disk, and NOTES.md says that deleting does too.

**What it did** was answer 507 `full`, and keep the files. `POST /login` got 507 too, and so did
`DELETE /takes/:id` in a and c. Neither waiting nor another restart helped. In a, it worked again ten
minutes after 50 MB was freed by hand. Each way involves a restart, so the store's way of starting has
a part in it, but no document here warns of the result.

The first two are scenario tests on the simulated disk. They begin with `Example()` and
`bury_vocal()`, as in src/clear_out.tests.

- **a. A power cut, once the store has some size.** Give another song 200 tracks of one take each,
  and deliver it 60 times. Set `free_bytes` to 0, call `power_loss()` and `start([])`, and clear out.
  With 30 deliveries, or with `kill()` for the power cut, it gets 200.
- **b. A power cut, and then more work.** With no other song, set `free_bytes` to 0, and call
  `power_loss()` and `start([])`. Writes are now accepted again. Upload files of 96,000 bytes until
  one gets 507 (13 fit), then of 9,600 bytes (6), and then add takes on new tracks (33). Clear out.
- **c. Two clean restarts.** This was the built server. A wrapper stood in for a 30 MiB disk with
  4 KiB blocks, by failing `pwrite64` and `fallocate` with ENOSPC and adjusting `fstatfs`. Bury one
  9.6 MB take under another. Fill the disk as in b, but with takes on one track of the backing. Send
  SIGTERM and start it, fill the disk again, send SIGTERM and start it, and clear out. 17 of 20 runs
  got 507, and the log said "it's read-only until the copy at startup has been made". With just one
  restart, all 20 got 200.

A full simulated disk also runs out of deletes with no restart, though that takes thousands of tiny
takes. Of 3,000 takes that were deleted one by one, each with an `Idempotency-Key`, the last 254 got
507, and so did all of their recordings. Of four songs with 2,000 one-sample takes each, the third
and fourth got 507 for a clear-out with a key.

### For the owner to decide
Each of these was seen, and breaks no written rule.

1. **A clear-out deletes the good take under a damaged one.** With the top take's file cut short, the
   track got 500 `damaged`. A clear-out then got 200, and removed the only playable recording. Should
   it first check what it keeps?
2. **A clear-out deletes a whole recording for the sake of a part.** A buried take used 1 sample of 8,
   and the other 7, which nobody had chosen or rejected, went too. That could be a whole session in
   one file. NOTES.md has this rule.
3. **A clear-out ignores a body and a query.** With `{"dry_run":true}`, `{"version":"x"}` or
   `?track=bass`, it deleted the buried vocal take, which can't be undone. A new take with an unknown
   field gets 400. Should this too?
4. **A recording that a clear-out kept for a delivery stays for good.** Once the delivery had gone,
   another clear-out left it. That's the open question in NOTES.md.
5. **A clear-out can break off a producer's download,** if that began before the take was buried.
6. **FLAC, CAF, Wave64 and big-endian WAV (`RIFX`) headers are saved as samples,** and would play as
   noise. README.md names the first three.
7. **Anyone can join under a name that looks like an engineer's,** as README.md warns.

### What was tried, and held
All of this was on the built server, unless it says otherwise.
- 150 random riddims in six formats, with two songs, shared recordings, punch-ins, deliveries and
  clear-outs, against a separate model. Replies, audio and deliveries matched, and no clear-out
  changed the sources of either song or of the backing.
- Ten callers at once uploading, choosing, delivering, downloading and clearing out, through 25 kills
  and stops. No take lost its file, and no cleared file came back.
- Each role and a stranger; repeats; odd `If-Match` headers, ranges, cursors and names; uploads that
  were cut short or encoded; a damaged file and its repair; and a linked recordings folder.
- 100 deliveries of 10,000 tracks, a clear-out of 4,800 recordings by way of punch-ins, and a 102 GB
  bundle of 48 tracks. The bundle took 45 s, and each of the others under 2 s.
- On a full simulated disk, deleting a song of 5,000 takes got 204 at the first try.

### What's called proved
Three slips were put into a copy, and `stet prove` still passed: a clear-out that deletes one of the
song's deliveries, one that checks `If-Match` against another version than the song's, and a take's
DELETE that also deletes its recording. The tests catch the first and the last, and the second wasn't
run against them. README.md now says that these are only tested.

## 2027-01-07, second review, at e58f021

This looked where the first didn't: memory, a failing or slow disk, long spans of time, sessions and
HTTP itself. Two more bugs were found. Neither served a wrong sample or lost a recording. The code
hasn't changed since the first review, whose bug wasn't tried again.

### Bug 1: the server accepts more deliveries than it can restart with
**Input.** Run the built server with `STET_MEMORY=1G`. Upload 10,002 samples at 0. Give the backing 16
tracks of 130 takes each, where take `i` runs from `2i + 1` to `2i + 2`. Deliver a song on it, with a
new song after each 100 deliveries. Then send SIGTERM, and start it with the same settings.

**The right answer** is that it works as it did before the restart, or else that it refused the
deliveries that it had no room for. Each got 201, all are within NOTES.md's limits, and just before
the stop a login, a track, a bundle and an upload all worked.

**What it did:**

| Deliveries | Warning in the log before the stop | After the restart |
|-|-|-|
| 550 | None | It works |
| 580 | None | `POST /login` and a 4-byte upload get 507 |
| 700 | Half of memory is used | Login, a track and a bundle get 503, and an upload 507 |
| 750 | The same | It exits with 2: "the loaded data leaves no room to serve requests" |

With 750, the process held about 620 MB before the stop, and the start counted 1,001 MB. Starting
again didn't help. A limit of 4G did, with nothing lost, so a studio whose machine has no more memory
is locked out. The library advises staying under half of the limit, but 580 drew no warning of that,
and no document here gives the advice.

It depends on the songs. At 256M, delivering until the first 507 left a store that wouldn't start
with 66, 130, 260, 520, 1,030 or 2,060 such takes on one track. It worked with 24 tracks of 20 takes,
or 3 of 500. With 5,000 on one track it started, but login got 503 and deleting a delivery got 507.

### Bug 2: a recording that the disk can't read isn't reported as damaged, or named in the log
**Input.** Upload 400,000 bytes, choose them for a track, and deliver the song. Make reads of that one
file fail with EIO, as a bad sector does, by
`strace -f -p PID -P DATA/recordings/ID -e inject=preadv2:error=EIO`. Download the track and the
bundle, and upload the same file again. No real bad disk was used.

**The right answer** is README.md's for a damaged file: downloads "get 500 `damaged` or break off, and
the log names the recording", and the upload gets 409 `damaged`, which tells the engineer to keep
their copy. The operator needs that id to know which file to copy back.

**What it did** was answer all three with 503 `unsure`, "it may have been done, so check before you
try again". An engineer who does check finds the recording listed, though its only copy on the server
can't be read. The log has neither the recording's id nor any word of a disk error. If the reads only
fail partway (`:when=4+`), the downloads break off, and the log says just "503 after a stream had
already responded: it may or may not have been done". With two bytes of the same file changed
instead, it did as README.md says.

### For the owner to decide
Each of these was seen, and breaks no written rule. The numbers go on from the first review's.

8. **A clear-out can delete a recording that a second engineer has just uploaded.** They sent the same
   file, name and position as a buried take's, and got 201 with its id. The next clear-out removed it
   before they had chosen it. The ticket spares recordings that "may be waiting to be chosen".
9. **Most writes ignore `If-Match`,** though delivering and clearing out obey it. With a wrong one,
   `DELETE /songs/:id` got 204, and so did deleting a take, a recording or a delivery. Adding a take
   and changing a rank went ahead too.
10. **A login can cut off an upload.** An account keeps 20 sessions, so 20 more logins ended an upload
    that was under way, with 504. A script that logs in for each file could do that. A token also
    ends after 30 days. Neither is in README.md or NOTES.md.
11. **An unknown query field is ignored.** `?start=5&end=9` gave the whole track, and `?format=wav`
    gave raw samples. A raw recording ignores `from`, `to` and `container`.
12. **An upload's own description of itself is ignored.** One with a wrong `Content-Digest` and
    `Content-MD5` was saved, and so was `audio/L16;rate=44100;channels=2` on a 48 kHz mono riddim. So
    was this server's own bundle, which is a tar of WAV files.

### What was tried, and held
All of this was on the built server, unless it says otherwise.
- HEAD, HTTP/1.0, half-closed connections, chunk extensions and trailers, repeated headers and query
  fields, an `Idempotency-Key` on an upload, and resuming a bundle with curl and wget.
- 64 uploads of 43 MB at once, and then their repeats; 192 downloads at once; and 200 callers at once
  on the tracks, sources and bundle of a song with 10,000 takes. None was refused or cut short.
- EIO and ENOSPC at 18 points in an upload's calls to the disk. Each retry gave the right bytes. Syncs
  and removals that took 40 s lost nothing, though one deleted recording's file stayed behind.
- 30,000 recordings with no checksums, and three starts that were killed while making them. The next
  took 8 s, and every file came down right. Links, folders and odd names among the files did no harm.
- Piping a track into an upload, and clearing out the take under it, in three formats; 2,000 reads
  straight after a write on another connection; a second server on the same data; and a promotion or
  a logout during a transfer.
- In simulated time, 31 days and a power cut changed no file and no bundle. An upload of just under
  8 hours was saved, and one of just over was refused and left no file.

The toolchain's own backup program wasn't tried, since this copy of Stet leaves out its library.
