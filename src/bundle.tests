import time
import server/scenarios
import ./helpers/example { Example }
import ./helpers/replies { drawn, refusal, unpack }
import ./helpers/requests { deliver }
import ./main { with_server }

with scenarios

test "a bundle holds each track's WAV file and then its sources, dated as it was delivered" {
  with_server(() => {
    example = Example()
    (tubby, path) = (example.tubby, example.deliver())
    delivered_at = time.parse(tubby.get(path).text_at("delivered_at"))
    scenarios.wait(1m)
    reply = tubby.get("{path}/bundle")
    expect reply.header("content-type") == "application/x-tar"
    expect reply.header("content-disposition").contains(`filename="Bam Bam - Master.tar"`)
    expect tubby.call("HEAD", "{path}/bundle", "").header("content-length")
      == "{reply.bytes().size}"

    files = unpack(reply.bytes())
    expect files.map(file => file.name)
      == ["bass.wav", "bass.sources.json", "vocal.wav", "vocal.sources.json"]
    expect files[0].bytes.size == 56 and files[2].bytes.size == 56
    for file in files {
      view = file.name.replace(".wav", "/audio?container=wav").replace(".sources.json", "/sources")
      expect file.bytes == tubby.get("{path}/tracks/{view}").bytes()
      expect delivered_at?.seconds() == file.seconds
    }
  })
}

test "a bundle can be resumed after edits and a restart, and goes by the version that was delivered" {
  with_server(() => {
    example = Example()
    (tubby, tag, path) = (example.tubby, example.tag(), "{example.deliver()}/bundle")
    first = tubby.get(path)
    expect first.header("etag") == tag
    example.rework()
    scenarios.kill()
    scenarios.start([])

    resuming = tubby.with_header("range", "bytes=530-")
    rest = resuming.with_header("if-range", tag).get(path)
    expect rest.status() == 206 and rest.bytes() == first.bytes()[530..]
    expect resuming.with_header("if-range", example.tag()).get(path).bytes() == first.bytes()
    expect tubby.with_header("if-match", tag).get(path).bytes() == first.bytes()
    expect refusal(tubby.with_header("if-match", example.tag()).get(path)) == "412 changed"
    expect tubby.with_header("if-none-match", tag).get(path).status() == 304
    expect tubby.with_header("range", "bytes={first.bytes().size}-").get(path).status() == 416
  })
}

test "a bundle's name is made safe" {
  with_server(() => {
    Example { tubby, song, .. } = Example()
    for (name, safe) in [(`../a"b`, ".._a_b"), (`c:\a`, "c__a"), ("a\r\nb: c", "a__b_ c")] {
      id = deliver(tubby, song, name).text_at("id")
      saved_as = tubby.get("/deliveries/{id}/bundle").header("content-disposition")
      expect saved_as.contains("filename=\"Bam Bam - {safe}.tar\"")
      for unsafe in ["/", "%2F", `\`, "%5C", "%0A"] { expect not saved_as.contains(unsafe) }
    }
  })
}

test "a song that's too long for WAV can be delivered, and has no bundle" {
  with_server(() => {
    Example { tubby, song, session, .. } = Example()
    expect session.choose(song, "tail", session.record(3_000_000_000, "zz")).status() == 201
    made = deliver(tubby, song)
    expect made.status() == 201 and made.int_at("samples") == 3_000_000_001
    path = "/deliveries/{made.text_at("id")}"
    for client in [tubby, tubby.with_header("if-match", `"other"`)] {
      for view in ["bundle", "tracks/tail/audio?container=wav"] {
        expect refusal(client.get("{path}/{view}")) == "400 too_long_for_wav"
      }
    }

    expect drawn(tubby.get("{path}/tracks/tail/audio?from=2999999999")) == "..zz"
  })
}

test "a damaged recording stops a bundle, and not the delivery's other tracks" {
  with_server(() => {
    example = Example()
    (tubby, path) = (example.tubby, example.deliver())
    scenarios.write_file("data/recordings/{example.vocal}", "v1v2v3v5")
    expect refusal(tubby.get("{path}/bundle")) == "500 damaged"
    expect drawn(tubby.get("{path}/tracks/bass/audio")) == "b1b2b3b4b5b6"
  })
}
