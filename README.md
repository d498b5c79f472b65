# Studio takes and overdubs

This is an HTTP service for a recording studio. Engineers upload raw recordings, and choose which of
them are heard where. Producers then download any track as one continuous file, which the service
assembles from those choices. The recordings themselves are never changed.

- A **riddim** has a timeline and a sample format. Its **songs** share its **backing**.
- A **recording** is a raw sample file, uploaded with its position on a riddim's timeline.
- A **take** puts a recording, or a part of one, on a **track** of the backing or of one song. Where
  takes overlap, the highest **rank** is heard. A song's takes lie over all of the backing's, whatever
  their ranks.
- A **punch-in** replaces part of one take with part of another recording. Where two overlap, the
  later one is heard.
- A **delivery** is a song fixed as it stood. Its **bundle** has all of its tracks in one download.
- A **clear-out** deletes a song's **buried** takes, which are those that aren't heard anywhere.

Read on to [try it](#trying-it) and to see [how sure we are](#how-sure-we-are) of it. After that come
[the API](#using-the-api), [running a server](#running-a-server) and
[the proofs in detail](#the-proofs-in-detail). NOTES.md has the rules that must always hold, and the
finer points of behavior.

## Trying it

Build the server, and start it with the name and password of its first account:

    stet build
    MANAGER_NAME=boss MANAGER_PASSWORD='a long password' tmp/main

Then run this in another terminal. It makes a song with a bass, a vocal and a punch-in, downloads its
tracks and delivers it. It uses text for samples, two letters to each, so that you can read the result.

```sh
url=http://127.0.0.1:${PORT:-8080}
field() { python3 -c "import json, sys; print(json.load(sys.stdin)['$1'])"; }
token=$(curl -s $url/login --json '{"name":"boss","password":"a long password"}' | field token)
api() { route=$1; shift; curl -s -H "Authorization: Bearer $token" "$url$route" "$@"; }

riddim=$(api /riddims --json '{"name":"Stalag","format":{"sample_rate":48000,"encoding":"s16le"}}' | field id)
song=$(api /riddims/$riddim/songs --json '{"name":"Bam Bam"}' | field id)
record() { api "/riddims/$riddim/recordings?name=$1&from=$2" --data-binary "$3" | field id; }
bass=$(record bass 0 b1b2b3b4b5b6); vocal=$(record vocal 1 v1v2v3v4); fix=$(record fix 2 XX)

api /riddims/$riddim/takes --json '{"track":"bass","recording":"'$bass'"}' >/dev/null
take=$(api /songs/$song/takes --json '{"track":"vocal","recording":"'$vocal'"}' | field id)
api /takes/$take/punch-ins --json '{"recording":"'$fix'"}' >/dev/null

api /songs/$song/tracks/bass/audio; echo                 # b1b2b3b4b5b6
api /songs/$song/tracks/vocal/audio | tr '\0' .; echo    # ..v1XXv3v4..
api /songs/$song/tracks/vocal/sources; echo              # five segments, two of them silent
api /recordings/$fix -X DELETE | field error             # in_use

delivery=$(api /songs/$song/deliveries --json '{"name":"Master"}' | field id)
api /takes/$take -X DELETE                               # The song loses its vocal.
api /deliveries/$delivery/tracks/vocal/audio | tr '\0' .; echo    # still ..v1XXv3v4..
api /deliveries/$delivery/bundle | tar tf -              # a .wav and a .sources.json for each track
api /recordings/$fix -X DELETE | field error             # still in_use
```

## How sure we are

The compiler **proves** the heart of the program, for every input:
- All tracks of a song have the same length, and each sample comes from the highest-ranked take there.
- No request edits a recording, and none deletes one that a take, a punch-in or a delivery draws on.
- A choice for one song changes no other song's takes, and a saved delivery never changes.
- A clear-out leaves the same take on top at every sample.

These things are **only tested:** who may hear or change anything; that your work outlasts crashes,
power cuts and a full disk; that damage is noticed; versions and limits; and the code that joins the
proved steps and writes the replies. [The proofs in detail](#the-proofs-in-detail) draws the line for
each rule. To check it all, run `stet prove --thorough` and then `stet test --thorough --scripts`.

## Using the API

### Accounts
Anyone can `POST /join` or `POST /login` with `{name, password}`, and gets a bearer token, which
`POST /logout` ends. A new account is a `guest`, and can do nothing until a manager gives it a role.
A `producer` may use the GET routes, and an `engineer` the others too. Only a `manager` may use those
under /members.

Anyone can join under a name that looks like someone else's, such as "tubby" with a Cyrillic letter.
So as a manager, confirm a newcomer's id with them before you give them a role. They get it as `id` in
the reply to `/join`.

### Routes
Below, LAYER is `/songs/:id`, or `/riddims/:id` for the backing alone. `?` marks an optional field.

| Route | Takes, or returns |
|-|-|
| `GET /members`, `PUT /members/:id/role` | `{role}` |
| `POST /riddims` | `{name, format: {sample_rate, encoding, channels?}}`. The encoding is `s16le`, `s24le`, `s32le` or `f32le`, and there are 1 or 2 channels |
| `GET /riddims`, `GET` or `DELETE /riddims/:id` | |
| `POST /riddims/:id/songs` | `{name}` |
| `GET /riddims/:id/songs`, `GET` or `DELETE /songs/:id` | Deleting one that has a delivery gets 409 `in_use` |
| `POST /riddims/:id/recordings?name=…&from=…` | The body is samples in the riddim's format, with no header (see [Uploads](#uploads)) |
| `GET /riddims/:id/recordings`, `GET` or `DELETE /recordings/:id` | Deleting one that's in use gets 409 |
| `GET /recordings/:id/raw` | The file as it was uploaded |
| `GET /recordings/:id/takes` | The takes that draw on it |
| `POST LAYER/takes` | `{track, recording, rank?, from?, to?}`. By default it's the whole recording, on top |
| `GET LAYER/takes`, `GET` or `DELETE /takes/:id` | |
| `PUT /takes/:id/rank` | `{rank}` |
| `POST /takes/:id/punch-ins` | `{recording, from?, to?}` |
| `DELETE /takes/:id/punch-ins/:punch_in` | |
| `POST /songs/:id/clear-out` | Takes no body and no query, and deletes the song's buried takes and their recordings (see [Clear-outs](#clear-outs)). Returns `{version, takes, recordings}`: the song's version afterwards, and the ids of what it deleted, oldest first |
| `GET LAYER/tracks` | `{version, format, samples, tracks}` |
| `GET LAYER/tracks/:track/audio` | The track. Add `from` or `to` for a range, and `container=wav` for a WAV file. A `Range` header works too |
| `GET LAYER/tracks/:track/sources` | `{version, segments: [{from, to, source}]}`, for the same `from` and `to`. A source is null for silence, or `{take, punch_in, recording, sha256, offset}`, where `offset` counts samples into the recording |
| `POST /songs/:id/deliveries` | Takes `{name}`, and returns `{id, song, name, delivered_at, version, format, samples, tracks}`. A song with no tracks gets 409 `empty`, and one with 100 deliveries 409 `too_many` |
| `GET /songs/:id/deliveries`, `GET` or `DELETE /deliveries/:id` | The list is oldest first |
| `GET /recordings/:id/deliveries` | The deliveries that draw on it, which are those whose sources name it |
| `GET /deliveries/:id/tracks`, and each track's `/audio` and `/sources` | Just what the song's answered when it was delivered |
| `GET /deliveries/:id/bundle` | `SONG NAME - DELIVERY NAME.tar`, which has `TRACK.wav` and `TRACK.sources.json` for each track, or 400 `too_long_for_wav`. A `Range` header works too |

### Ranges, lists, errors and retries
Positions count samples from 0, and a range runs from `from` up to but not including `to`. A stereo
sample has both channels. A song runs from sample 0 to the end of its last take, on any track and
including the backing's. A range that's empty or runs past that gets 400, and isn't trimmed or padded.

Lists of members, riddims, songs, recordings, takes and deliveries come as `{items, next}`. They take a
`cursor`, and a `limit` of 1 to 200, which is 50 if you leave it out. Errors are `{error, message}`.

To retry a write safely, send an `Idempotency-Key`. An upload needs none, since the same file, name and
position give the same recording.

### Uploads
Send the samples alone, as the whole body. A multipart form, a `Content-Encoding` or a `Content-Range`
gets 415.

An upload also gets 415 `bad_type`, and nothing of it is kept, if it begins with a WAV or AIFF header.
That means that bytes 0 to 3 are `RIFF`, `RF64` or `BW64` and bytes 8 to 11 are `WAVE`, or that bytes 0
to 3 are `FORM` and bytes 8 to 11 are `AIFF` or `AIFC`. It holds in every format, whatever the upload's
name or content type, and comes before `not_whole_samples` and `past_the_end`. Other containers, such
as FLAC, CAF or Wave64, aren't recognized, and would be saved as samples. A WAV or AIFF file that was
saved before there was this rule stays usable, header and all.

### Versions
A song can be edited between two downloads. To be sure that a set of tracks belongs together, send
its `version` with each as `If-Match: "VERSION"`, and you'll get 412 if it has changed. A list of
sources takes `If-Match` just as the audio does. An unknown track's 404 and a bad range's 400 come
before the 412.

The version is also each download's ETag, so send it as `If-Range` when you resume one. A bundle's ETag
is the version that was delivered.

To deliver just the version that you heard, send `If-Match` with that request too. Its 412 comes after
a 404 or a 400, and before either 409.

### Clear-outs
A clear-out deletes each of a song's own takes that none of its sources name, with its punch-ins. A
take that's named, even for one sample, stays whole. The recordings that the deleted takes and
punch-ins used go too, files and all, unless another take, a punch-in or a delivery still draws on
them. Those stay, and aren't in the reply. It can't be undone, so send `If-Match` to clear out just
the version that you heard. It works on a full disk.

It first reads the samples that the song plays wherever a buried take lies, on that take's track, which
can take as long as downloading them. Damage anywhere else doesn't stop it, even in what it deletes.
Its refusals come in this order, and delete nothing:
1. 404 for an unknown song.
2. 400 `bad_request` for any query field, or a body of one byte or more. A body of over 16 MiB gets 413
   instead, even for an unknown song.
3. 412 `changed` if `If-Match` doesn't name the song's version.
4. 409 `changed` if the song or its backing was edited while those samples were read. Send it again.
5. 409 `damaged` if a download of them would find damage. The log names the recording.

## Running a server

### Settings
| Variable | What it sets |
|-|-|
| `MANAGER_NAME`, `MANAGER_PASSWORD` | The first account, which is a manager |
| `HOST`, `PORT` | Where the server listens, which is 127.0.0.1:8080 by default |
| `HOSTS` | Its public names, which it needs behind a proxy |
| `DATA` | The folder where it keeps everything, which is `data` by default |
| `TIMELINE_SAMPLES` | A lower limit on where a recording may end than sample 2^32 |
| `STET_MEMORY` | Its memory limit (see [Memory](#memory)) |

### Backups and leftover files
The raw files are in DATA/recordings, outside the store, so a backup has to copy that folder too.

An upload is DATA/recordings/ID.part until all of it has arrived. Each start removes those, and what's
left of deleted recordings. It keeps any other file that the store has no recording for, and logs
`kept the file ID` each time. That happens if you restore a store that's older than the file, or if a
crash or a failing disk hits the end of an upload.

Such a file isn't listed or served, and may be the only copy of a take. It's the raw samples as they
were sent, so ask the engineers whose it is. To use it, upload it again with its riddim, name and
position. Once you have, or if nobody wants it, remove DATA/recordings/ID and any DATA/checksums/ID by
hand. One that was left by a version from before there were .part files may be incomplete.

### Damaged recordings
Downloads are checked against DATA/checksums. If a file has been damaged, or the disk gives an
input/output error for it or its checksums, they get 500 `damaged` or break off, and the log names the
recording each time. A recording is refused a block of 16 KiB at a time, so ranges that keep clear of
the damage can usually still be fetched. Uploading it again gets 409 `damaged`, and doesn't mend it, so
copy a backup or the engineer's original to DATA/recordings/ID.

Nothing scans the disk. Damage is only found when someone downloads that block, uploads the recording
again, or clears out a take under it. So a recording that nobody fetches can stay damaged until its
last good backup has gone.

A recording that has no checksums isn't sent at all, but checksums need no backup. Each start makes any
that are missing, which means reading those recordings, and comparing each with its sha256. So the
first start on data from before there were checksums reads all of it. If it's the checksums that are
damaged, remove their file and restart.

### Disk space
The server holds back **32 MiB plus the size of the store's journal**, in DATA/held_space, so that it
can start on a full disk. The journal is the larger of DATA/state.0 and DATA/state.1, and a delivery
adds about 160 bytes to it for each take that's heard. What's held only shrinks at a start, and needs
no backup. The store keeps another 1.3 MB in DATA/state.room.

Unless all of that is held and 2 MiB more is free, an addition gets 507 `full`. That's a new account,
riddim, song, recording, take, punch-in or delivery. Logging in, downloading, clearing out and deleting
go on, and additions resume as soon as enough has been deleted. These limits remain:
- It's deleting recordings that frees space at once. A deleted take or delivery stays in the journal
  until that's rewritten, which on a full disk may have to wait for a restart.
- On a disk with no byte free, there's room for about 3,000 small deletions or logins, or one of the
  largest clear-outs. After that they get 507 too, until you restart. So delete large recordings first.
- Each start on a full disk lets go of half a megabyte. If something else takes that every time, and
  nothing is ever freed, then after some twenty starts you may have to free space by hand.
- An earlier version held nothing back, and this one has to rewrite its store before it first starts.
  If the disk is too full for that it exits, having changed nothing. Free the amount above, and start
  it again. The earlier version can't open the store afterwards, so take a backup first.

### Memory
Set the memory limit with `STET_MEMORY`, as in `STET_MEMORY=1G`. Otherwise it's the container's limit,
or all of the machine's memory. Everything but the samples is kept in memory, and takes about as much
after a restart as before. A delivery gets 507 `memory` once nearly 60% of the limit is in use, and any
other addition at nearly 70%. Then delete some deliveries, or restart with a higher limit.

A delivery takes about 400 bytes for each take or punch-in that's heard in it, or up to 650 if each has
a track of its own. So roughly this many fit:

| Takes heard in each | `256M` | `1G` |
|-|-:|-:|
| 66 | 5,000 | 23,000 |
| 520 | 650 | 2,900 |
| 2,080 | 160 | 740 |
| 5,000 | 60 | 290 |

## The proofs in detail

Three limits apply to every proof:
- The proofs trust the store and the server library, and say nothing of a call that never returns.
- They go a function at a time. The few lines that pass one's answer to the next, and that make a
  reply's JSON and headers, are only tested. So is that a valid request is accepted, unless a rule
  says otherwise.
- They don't say which requests may delete a delivery or an unused recording. It's only tested that
  a delivery goes just by its own DELETE, and a recording just by its own DELETE or a clear-out.

### Rule by rule
The rules are numbered as in NOTES.md. Each says what's proved, and then what's only tested.

1. **A recording stays as it was uploaded, until it's deleted.** No request edits its details. Only an
   upload writes samples, and only to a new file, which is on the disk before the recording is saved.
   A repeated upload is only acknowledged once the earlier file has been read in full. A start or a
   clear-out only removes a finished upload's file if the store says that its recording was deleted.
   An upload only removes its own file, and only if that certainly wasn't saved.
   *It's only tested* that the file gets the bytes that you sent, that it isn't removed while they
   arrive, and that writing checksums, or removing them or a .part file, can't hit it.
2. **An upload that begins with a WAV or AIFF header isn't saved,** however it was cut into chunks.
   *It's only tested* which bytes count as a header, and that the reply is 415.
3. **A recording can't be deleted while a take, a punch-in or a delivery draws on it,** by a DELETE
   or by a clear-out. Deleting it is refused as in use only then.
   *It's only tested* that a clear-out's reply leaves it out.
4. **All tracks of a song have the same number of samples.** They end where the last take does, and
   are in the riddim's format. A range has exactly the samples that you asked for. It's only refused
   as a bad range if it's empty, runs past the end, or is too long for the WAV file that you asked for.
5. **The highest-ranked take supplies every sample.** Each byte comes from the right place in that
   take's recording, or in its latest punch-in there, and is zero where there's no take. The bytes are
   sent once each and in order, as long as the file doesn't change meanwhile. A WAV file has the same
   bytes, after a header with the right format and sizes, and a `Range` is the right part of either.
   The list of sources names the right take, punch-in, recording, sha256 and offset.
   *It's only tested* that a float WAV's `fact` chunk has the right count of samples.
6. **Choosing for one song changes no other song's takes, nor the backing's.** A new take goes just
   where you asked, and changes no other. A request about a take or its punch-ins changes no other
   take, and never moves that one. Deleting a song deletes all of its takes, and no others. A song is
   assembled from all of its own takes and its backing's, and from no other song's.
   *It's only tested* what you get for a rank, `from` or `to` that you leave out.
7. **You only get a list of sources if your `If-Match` allows the version that it names.**
   *It's only tested* how `If-Match` is read, and that the segments are that version's.
8. **A delivery never changes.** It's saved with every track of the song and its backing, at the
   song's length, and with the right source for each sample. While it exists, so do its song and the
   recordings that it names. Deleting it changes nothing else. Any range gives the sources that were
   saved for those samples, and the audio that they name. A bundle is made from the delivery alone,
   and each file goes in whole.
   *It's only tested* that it has the song's version and gives the song's replies, and that a bundle
   has the right files and tar headers.
9. **A clear-out leaves your song sounding the same.** At every sample the same take is on top,
   unchanged, and silence stays silence. That relies on no two takes sharing a rank, which is checked
   as it runs. All of the song's wholly buried takes go, and no take of another song or the backing
   does. A recording goes if one of those takes or their punch-ins used it and nothing else draws on
   it, and no other recording does. `If-Match` is checked before the takes go.
   *It's only tested* that it's checked against this song's version, that a query or a body stops the
   clear-out, and that the files go.
10. **No take is cleared out unless what's heard in its place was read without a failure.** Wherever a
    buried take lies, its track is laid out as a download would be, and all of that is read. Takes only
    go if that succeeded, for the version that the song then has. A file can still go bad afterwards.
    *It's only tested* that the versions that are compared are this song's, that an edit changes the
    version, that damage elsewhere doesn't stop it, and that the replies are the right 409s.
11. **Who may hear or change anything isn't proved.** A test finds every route, and calls it as a
    stranger and in each role. Another checks that no reply to a guest or a stranger depends on what
    the studio holds.
12. **That you can log in, hear your work and make room after a restart isn't proved,** and it has the
    limits under [Disk space](#disk-space). It's proved that the step that shrinks a delivery as it's
    loaded changes none of its values. Tests draw orders of a filling disk, more work, crashes and
    power cuts, on a simulated disk. Scripts fill the built server's memory, and restart it.

### What's checked as it runs
- Each 16 KiB block of a recording has to match the CRC-32C that was made at its upload before any of
  it is sent, raw or in a track. That catches accidents, and not someone who rewrites the checksums too.
- The stored sha256 is only compared with the file when missing checksums are made again, and not at
  a download. A client can compare it with a raw download.
- Only an engineer's or a manager's change is saved.
- No two takes on a track of one song or backing share a rank.
- A download that isn't the length that it declared is broken off.

### What the tests do
Besides what's named above, it's only tested that checksums are worked out rightly, that a failed read
counts as damage, and that a start clears away what it should and logs what it keeps.

The tests compare the whole server with a model that paints each sample, in every format. They also
race its routes, damage its files and restore older stores. The scripts in test/ run the built server
on a five-minute song, on the most takes, tracks and deliveries, on the largest clear-out and on
earlier versions' data. Two more are too slow for every run. slow/largest.py tries a 4 GiB recording in
a 32 GiB track and a 12 GiB bundle, and slow/full_memory.py fills memory with songs of drawn shapes.
