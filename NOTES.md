# Notes

## Open questions
None.

## Rules that must always hold
### Recordings
1. My recording stays exactly as I uploaded it. Once my upload has been acknowledged, the server only
   removes its file if someone deletes that recording.
2. A file that begins with a WAV or AIFF header is never accepted as a recording.
3. A recording can't be deleted while any song or delivery still draws on it. A clear-out keeps such a
   recording, and doesn't list it.

### Songs and deliveries
4. All tracks of a song come out with exactly the same number of samples.
5. Where takes overlap, the highest-ranked one supplies every sample, unchanged. Where there is no
   take, I get silence. The list of sources says which it was.
6. What I choose for my song never changes another song, or the backing.
7. If I ask for a version, I get that version's sources or a refusal.
8. Until I delete a delivery, its tracks, sources and bundle stay exactly as they were when I made it,
   whatever else is changed or deleted.

### Clear-outs
9. After a clear-out, my song has the same tracks, and each has the same samples from the same sources
   as before.
10. A clear-out never deletes a take unless the samples that are heard in its place can be read
    undamaged.

### Access and restarts
11. Only people whom the studio has let in can hear anything, and only engineers can change anything.
12. If the server accepted my work, then after a restart with the same settings I can still log in,
    hear it and make room.

## Other rules that a user would notice
### Accounts
- One server is one studio. Everyone who's been let in shares all of its riddims.
- A manager can change anyone's role but their own. Accounts aren't deleted: make one a guest. A
  password can't be changed.
- Lowering someone's role cuts off their downloads and uploads within about 30 seconds, even those
  that the new role allows. An upload that's cut off gets 504, and isn't saved.
- A token lasts 30 days, and an account keeps 20. A further login ends the one that has gone unused
  for longest, and cuts off any upload that it's making (504).

### Requests
- An unknown query field is ignored, except by a clear-out. So `?start=5` gives the whole track, and a
  raw recording ignores `from`, `to` and `container`.
- Of the writes, only delivering and clearing out obey `If-Match`. The others go ahead whatever it
  says, even a DELETE. Those two also get 412 if an `If-None-Match` names the song's version.
- When room is short, a write's other refusals come before its 507, and a repeat with an
  `Idempotency-Key` still gets its first reply. But joining gets the 507 first, and an upload gets it
  before its body is looked at, even if it's a repeat.
- A name has at most 200 characters.

### Riddims and songs
- A riddim's format never changes, and covers all of its tracks. Nothing is converted or mixed. Its
  sample rate is 8 to 768 kHz.
- The backing is shared, and isn't copied. A change to it reaches the songs that already exist, and
  can change their length too.
- Deleting a song deletes no recordings. A riddim can only be deleted once it has no songs and no
  recordings.

### Uploads
- An upload has to be one or more whole samples. It has at most 4 GiB, and 8 hours to arrive.
- Only its first 12 bytes are looked into. Its `Content-Digest`, `Content-MD5` and audio content type
  aren't compared with its body or its riddim. A big-endian WAV file (`RIFX`) or one of this server's
  bundles is saved as samples.
- An upload gets its 415 without waiting for the rest of its body. A client that sends on for over a
  minute without reading the reply may see the connection close instead.

### Takes and punch-ins
- A recording can only be used on its own riddim, and at the position where it was uploaded.
- A track exists while it has a take. Its name is 1 to 64 of a-z, 0-9, - and _.
- Ranks run from 1 to 1,000,000,000. Asking for one that's taken on that track gets 409 `rank_taken`.
- A punch-in has to lie within its take, and replaces part of that take alone, so it's hidden with it
  when another is ranked over it. To replace part of a backing take in just one song, give that song a
  short take on the same track.
- A take or a punch-in draws on its recording whether it's heard or buried, even in the backing of a
  riddim that has no songs yet.
- A song or a backing has at most 5,000 takes and punch-ins, and a take at most 100 punch-ins.

### Downloads
- A download uses the takes as they were when it began, but doesn't draw on their recordings. If a
  DELETE or a clear-out removes one before the download reaches it, the download fails or breaks off.
- WAV can't hold more than 4 GiB, so a longer track comes raw or in ranges, and its delivery has no
  bundle.

### Deliveries
- Deliveries can share a name, and a version can be delivered more than once.
- A song that has no tracks and 100 deliveries gets `empty`, and not `too_many`.
- A bundle's file name isn't shortened, so two long names can be more than a file system allows.
- Other writes wait while a song is delivered. At the limit of 10,000 takes that's a third of a second,
  or two seconds if each has a track of its own.

### Clear-outs
- A clear-out deletes a whole recording, even if the buried take used only a part of it.
- A recording that a clear-out kept has to be deleted by hand once it's free, unless a later clear-out
  deletes another take that uses it.
- Uploading a buried take's file again gives the same recording, so the next clear-out deletes it
  unless it has been chosen by then.
- A clear-out's recordings are in the order that their uploads began, as in a riddim's list.
- A clear-out gets 200, and a recording's DELETE 204, even if a file can't be removed. That's logged,
  and the next clear-out or start tries again.
- Other writes wait while a clear-out finds the buried takes, for about as long as for a delivery, but
  not while it reads samples.
