# Notes

## Open questions
None.

## Rules that must always hold
1. My recording stays exactly as I uploaded it.
2. All tracks of a song come out with exactly the same number of samples.
3. Where takes overlap, the highest-ranked one supplies every sample, unchanged. Where there is no
   take, I get silence. The list of sources says which it was.
4. A recording can't be deleted while any song or delivery still draws on it.
5. What I choose for my song never changes another song, or the backing.
6. Only people whom the studio has let in can hear anything, and only engineers can change anything.
7. A file that begins with a WAV or AIFF header is never accepted as a recording.
8. Once my upload has been acknowledged, the server only removes its file if someone deletes that
   recording.
9. If I ask for a version, I get that version's sources or a refusal.
10. Until I delete a delivery, its tracks, sources and bundle stay exactly as they were when I made
    it, whatever else is changed or deleted.
11. After a clear-out, my song has the same tracks, and each has the same samples from the same sources
    as before.
12. A clear-out keeps a recording that's still drawn on, and doesn't list it.
13. A clear-out never deletes a take unless the samples that are heard in its place can be read
    undamaged.
14. If the server accepted my work, then after a restart with the same settings I can still log in,
    hear it and make room.

## Other rules that a user would notice
- One server is one studio. Everyone who's been let in shares all of its riddims.
- A manager can change anyone's role but their own. Accounts aren't deleted: make one a guest. A
  password can't be changed.
- Lowering someone's role cuts off their downloads and uploads within about 30 seconds, even those
  that the new role allows. An upload that's cut off gets 504, and isn't saved.
- A token lasts 30 days, and an account keeps 20. A further login ends the one that has gone unused
  for longest, and cuts off any upload that it's making (504).
- An unknown query field is ignored, except by a clear-out. So `?start=5` gives the whole track, and a
  raw recording ignores `from`, `to` and `container`.
- Of the writes, only delivering and clearing out obey `If-Match`. The others go ahead whatever it
  says, even a DELETE.
- A riddim's format never changes, and covers all of its tracks. Nothing is converted or mixed.
- An upload has to be one or more whole samples. Only its first 12 bytes are looked into.
- An upload's `Content-Digest`, `Content-MD5` and audio content type aren't compared with its body or
  its riddim. A big-endian WAV file (`RIFX`) or one of this server's bundles is saved as samples.
- An upload gets its 415 without waiting for the rest of its body. A client that sends on for over a
  minute without reading the reply may see the connection close instead.
- A recording can only be used on its own riddim, and at the position where it was uploaded.
- A track exists while it has a take. Its name is 1 to 64 of a-z, 0-9, - and _.
- Two takes on one track of a song or a backing can't share a rank (409). Ranks run from 1 to
  1,000,000,000, and higher wins.
- A song's takes lie over the whole backing, so a backing take never outranks one. Rank numbers are
  only compared within one song or one backing.
- The backing is shared, and isn't copied. A change to it reaches the songs that already exist, and
  can change their length too.
- A song runs from sample 0 to the end of its last take, on any track, backing included.
- A punch-in replaces part of its own take alone, so it's hidden with that take when another is ranked
  over it.
- A punch-in has to lie within its take. Where two overlap, the later one is heard. To replace part of
  a backing take in just one song, give that song a short take on the same track.
- A range that's empty or runs past the song's end is refused (400), and isn't trimmed or padded.
- A download uses the takes as they were when it began, but doesn't draw on their recordings. If one
  is freed and deleted before the download reaches it, the download fails or breaks off.
- A recording that's damaged on the disk is refused a block of 16 KiB at a time, so ranges that keep
  clear of the damage can usually still be fetched. One that has no checksums isn't sent at all.
- Uploading a damaged recording again is refused, and doesn't mend it, so that no code ever replaces
  a recording's file. The operator has to copy it back.
- The server doesn't look for damage by itself, so a recording that nobody fetches can stay damaged
  until its last good backup has gone.
- A song draws on a take even if it's buried under others. So a recording can't be deleted while any
  take or punch-in uses it, heard or not, even in the backing of a riddim that has no songs yet.
- A delivery draws on just the recordings that its sources name, and not on one that was wholly buried.
- Delivering or clearing out also gets 412 if an `If-None-Match` names the song's version, as HTTP asks
  of a write.
- Deliveries can share a name, and a version can be delivered more than once.
- Other writes wait while a song is delivered. At the limit of 10,000 takes that's a third of a second,
  or two seconds if each has a track of its own, and the delivery then takes about 6 MB of memory.
- A bundle's file name isn't shortened, so two long names can be more than a file system allows.
- A song that has no tracks and 100 deliveries gets `empty`, and not `too_many`.
- A clear-out deletes a whole recording, even if the buried take used only a part of it.
- A recording that a clear-out kept has to be deleted by hand once it's free, unless a later clear-out
  deletes another take that uses it.
- Uploading a buried take's file again gives the same recording, so the next clear-out deletes it
  unless it has been chosen by then.
- A clear-out can break off a download that began before the take was buried.
- A clear-out whose body is over 16 MiB gets 413, and not 400 or 404. It deletes nothing.
- A clear-out's recordings are in the order that their uploads began, as in a riddim's list.
- A clear-out still gets 200 if a file can't be removed. That's logged, and the next clear-out or start
  tries again.
- Other writes wait while a clear-out finds the buried takes, for about as long as for a delivery, but
  not while it reads samples.
- When room is short, a write's other refusals come before its 507, and a repeat with an
  `Idempotency-Key` still gets its first reply. But joining gets the 507 first, and an upload gets it
  before its body is looked at, even if it's a repeat.
- A song can only be deleted once it has no deliveries. That deletes its takes, and no recordings. A
  riddim can only be deleted once it has no songs and no recordings. Deleting still works when the
  disk is full.
- Limits: a sample rate is 8 to 768 kHz; a recording has 4 GiB, and 8 hours to arrive;
  a song or a backing has 5,000 takes and punch-ins; a song has 100 deliveries; a take has 100
  punch-ins; a name has 200 characters. WAV can't hold more than 4 GiB, so a longer track comes raw
  or in ranges, and its delivery has no bundle.
