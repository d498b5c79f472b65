import tasks
import server/scenarios { kill, start, TestClient }
import ./helpers/disk { count_files_with, recordings_files }
import ./helpers/people { hire }
import ./helpers/requests { new_riddim, record, send_samples }
import ./helpers/session { begin_upload, send_more, Session }
import ./main { with_server, with_short_timeline }

with scenarios

test "a recording comes back byte for byte, even after a crash" {
  with_server(() => {
    tubby = hire("tubby", :engineer)
    riddim = new_riddim(tubby)
    every_byte = List.filled_by(256, i => u8(i))
    id = record(tubby, riddim, 10, every_byte)
    kill()
    start([])

    producer = hire("bunny", :producer)
    shown = producer.get("/recordings/{id}")
    expect (shown.int_at("from"), shown.int_at("to")) == (10, 138)
    expect shown.text_at("sha256")
      == "40aff2e9d2d8922e47afd4648e6967497158785fbd1da870e7110266bf944880"
    expect producer.get("/recordings/{id}/raw").bytes() == every_byte
    expect producer.get("/riddims/{riddim}/recordings").json_at("items.0") == shown.body
  })
}

test "a recording's ETag is its sha256" {
  with_server(() => {
    tubby = hire("tubby", :engineer)
    path = "/recordings/{record(tubby, new_riddim(tubby), 0, "aabb")}"
    tag = tubby.get(path).json_at("sha256")
    expect tubby.with_header("if-match", tag).get("{path}/raw").header("etag") == tag
    expect tubby.with_header("if-none-match", tag).get("{path}/raw").status() == 304
    expect tubby.with_header("if-match", `"other"`).get("{path}/raw").status() == 412
    expect tubby.with_header("range", "bytes=4-").get("{path}/raw").status() == 416
  })
}

test "an upload has to be whole samples that fit on a riddim's timeline" {
  with_server(() => {
    tubby = hire("tubby", :engineer)
    riddim = new_riddim(tubby)
    last = timeline.timeline_end - 1
    expect send_samples(tubby, riddim, 0, "").text_at("error") == "not_whole_samples"
    expect send_samples(tubby, riddim, 0, "abc").text_at("error") == "not_whole_samples"
    expect send_samples(tubby, riddim, last, "aabb").text_at("error") == "past_the_end"
    expect send_samples(tubby, riddim, -1, "aa").status() == 400
    expect send_samples(tubby, "nothing", 0, "aa").status() == 404
    expect tubby.get("/riddims/{riddim}/recordings").int_at("items.size") == 0
    expect send_samples(tubby, riddim, last, "aa").status() == 201
  })
}

test "a form, as curl -F sends, isn't taken for samples" {
  with_server(() => {
    tubby = hire("tubby", :engineer)
    riddim = new_riddim(tubby)
    form = "--b\r\nContent-Disposition: form-data; name=\"f\"\r\n\r\naabb\r\n--b--\r\n"
    sender = tubby.with_header("content-type", "multipart/form-data; boundary=b")
    expect send_samples(sender, riddim, 0, form).status() == 415
    expect tubby.get("/riddims/{riddim}/recordings").int_at("items.size") == 0
  })
}

// Each row is a header's value, and whether the body is then still the file itself. An empty value
// leaves the header out.
const body_types: List<(Text, Bool)> = [
  ("", true),
  ("application/octet-stream", true),
  ("application/x-www-form-urlencoded", true),  // what curl --data-binary says of any file
  ("audio/pcm; rate=48000", true),
  ("multipart/form-data; boundary=b", false),
  ("Multipart/Related; boundary=b", false),
]

const body_codings: List<(Text, Bool)> = [
  ("", true),
  ("Identity", true),
  ("gzip", false),
  ("aws-chunked", false),
  ("identity, zstd", false),
]

const body_ranges: List<(Text, Bool)> = [("", true), ("bytes 0-3/8", false), ("bytes 4-7/8", false)]

test "an upload is saved just when its headers say that the body is the whole file, unwrapped" {
  with_server(() => {
    tubby = hire("tubby", :engineer)
    riddim = new_riddim(tubby)
    var saved = 0
    for (media_type, is_bare) in body_types {
      for (coding, is_plain) in body_codings {
        for (range, is_whole) in body_ranges {
          sender = tubby
            .with_header("content-type", media_type)
            .with_header("content-encoding", coding)
            .with_header("content-range", range)
          reply = send_samples(sender, riddim, saved, "riff")
          expect reply.status() == if is_bare and is_plain and is_whole { 201 } else { 415 }
          if reply.status() == 201 {
            expect tubby.get("/recordings/{reply.text_at("id")}/raw").body == "riff"
            saved += 1
          }
        }
      }
    }

    expect scenarios.count_files_containing("riff") == saved
  })
}

test "a track that was downloaded as WAV can't be uploaded as samples" {
  with_server(() => {
    session = Session()
    (tubby, vocal) = (session.engineer, session.record(0, "v1v2v3v4"))
    expect session.choose(session.song, "vocal", vocal).status() == 201
    wav = tubby.get("{session.song}/tracks/vocal/audio?container=wav").bytes()
    expect wav.size == 52

    // In this format, 52 bytes aren't whole samples either.
    stereo = new_riddim(tubby, `{"sample_rate":48000,"encoding":"s24le","channels":2}`)
    for riddim in [session.riddim, stereo] {
      reply = send_samples(tubby, riddim, 0, wav)
      expect reply.status() == 415 and reply.text_at("error") == "bad_type"
      expect reply.text_at("message").contains("raw samples with no header")
    }

    expect tubby.get("{session.backing}/recordings").int_at("items.size") == 1
    expect recordings_files() == ["data/checksums/{vocal}", "data/recordings/{vocal}"]
  })
}

const file_headers: List<Text> = [
  "RIFF....WAVE",
  "RF64....WAVE",
  "BW64....WAVE",
  "FORM....AIFF",
  "FORM....AIFC",
]

test "an upload is refused just if it begins with a WAV or AIFF header" {
  with_server(() => {
    session = Session()
    var bodies: List<Text> = [
      "RI", "RIFF....WA", "..RIFF....WAVE", "RIFFWAVE....", "FORM......AIFF",
    ]
    for first in ["RIFF", "RF64", "BW64", "FORM", "RIFX", "riff", "WAVE"] {
      for kind in ["WAVE", "AIFF", "AIFC", "WAVX", "AIFX", "wave"] {
        bodies.push("{first}....{kind}")
      }
    }

    for body in bodies {
      reply = send_samples(session.engineer, session.riddim, 0, body)
      expect reply.status() == if file_headers.has(body) { 415 } else { 201 }
      if reply.status() == 201 {
        expect reply.int_at("to") == body.size / 2
        expect session.engineer.get("/recordings/{reply.text_at("id")}/raw").body == body
      }
    }

    expect recordings_files().size == 2 * (bodies.size - file_headers.size)
  })
}

test "a header is refused in every format, ahead of the file's size and its position" {
  with_server(() => {
    tubby = hire("tubby", :engineer)
    for encoding in samples.Encoding.all {
      for channels in 1..=2 {
        riddim = new_riddim(tubby, json.encode(Format { sample_rate: 48_000, encoding, channels }))
        for header in file_headers {
          for (from, rest) in [(0, ""), (0, "x"), (timeline.timeline_end - 1, "aabbccddeeff")] {
            reply = send_samples(tubby, riddim, from, header + rest)
            expect reply.status() == 415 and reply.text_at("error") == "bad_type"
          }
        }
      }
    }

    expect recordings_files().is_empty()
  })
}

test "whether an upload has a header doesn't depend on how it arrives" {
  with_server(() => {
    session = Session()
    for (body, status) in [("RIFF....WAVEfmt ", 415), ("..RIFF....WAVE", 201)] {
      // It comes a byte at a time, and then in two parts, cut at each place.
      var arrivals: List<List<[u8]>> = [body.bytes.chunks(1).list()]
      for cut in 1..body.size { arrivals.push([body.bytes[..cut], body.bytes[cut..]]) }
      for parts in arrivals {
        begin_upload(session, body.size)
        expect parts.map(part => send_more(part)).join("").starts_with("HTTP/1.1 {status}")
        scenarios.close("upload")
      }
    }

    expect recordings_files().size == 2
  })
}

test "an operator can shorten the timeline" {
  with_short_timeline(() => {
    tubby = hire("tubby", :engineer)
    riddim = new_riddim(tubby)
    expect send_samples(tubby, riddim, 99_999, "aa").status() == 201
    expect send_samples(tubby, riddim, 99_999, "aabb").text_at("error") == "past_the_end"
  })
}

test "a deleted recording is gone" {
  with_server(() => {
    tubby = hire("tubby", :engineer)
    id = record(tubby, new_riddim(tubby), 0, "aa")
    expect tubby.delete("/recordings/{id}").status() == 204
    expect tubby.get("/recordings/{id}/raw").status() == 404
    expect tubby.delete("/recordings/{id}").status() == 404
  })
}

test "only the files of saved recordings stay on the disk" {
  with_server(() => {
    tubby = hire("tubby", :engineer)
    riddim = new_riddim(tubby)
    expect send_samples(tubby, riddim, 0, "refused").status() == 400
    expect tubby.delete("/recordings/{record(tubby, riddim, 0, "outtakes")}").status() == 204
    expect record(tubby, riddim, 0, "keeper") == record(tubby, riddim, 0, "keeper")

    expect scenarios.count_files_containing("keeper") == 1
    for gone in ["refused", "outtakes"] { expect scenarios.count_files_containing(gone) == 0 }
  })
}

test "an upload is a new recording unless it repeats one exactly" {
  with_server(() => {
    tubby = hire("tubby", :engineer)
    riddim = new_riddim(tubby)
    renamed = tubby.call_with_bytes("POST", "/riddims/{riddim}/recordings?name=other&from=0", "aa")
    ids = [
      renamed.text_at("id"),
      record(tubby, riddim, 0, "aa"),
      record(tubby, riddim, 1, "aa"),
      record(tubby, riddim, 0, "bb"),
      record(tubby, new_riddim(tubby), 0, "aa"),
    ]

    expect Set.of(ids).size == 5
  })
}

test "when a file is uploaded twice at once, it's kept once" {
  with_server(() => {
    tubby = hire("tubby", :engineer)
    riddim = new_riddim(tubby)
    ids = simulate(only: [], () => tasks.map_index(2, _ => record(tubby, riddim, 0, "keeper")))
    expect ids[0] == ids[1] and tubby.get("/recordings/{ids[0]}/raw").body == "keeper"
    expect count_files_with("keeper") == 1
  })
}

test "an upload to a full disk is refused" {
  with_server(() => {
    tubby = hire("tubby", :engineer)
    riddim = new_riddim(tubby)
    scenarios.set_disk_fault(:full)
    expect send_samples(tubby, riddim, 0, "aa").status() == 507
    scenarios.set_disk_fault(:ok)
    expect send_samples(tubby, riddim, 0, "aa").status() == 201
  })
}
