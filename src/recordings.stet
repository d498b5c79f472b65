// The routes for raw recordings. None of them changes one once it's uploaded.
import error
import json { Json }
import settings
import server/http { Created, Reply, Request, Response }
import server/saved_state
import server/verbs { Verbs }
import ./access { Engineer, Producer }
import ./damage
import ./downloads
import ./paging { Page, Paging }
import ./recording_use { is_drawn_on, keeper_of }
import ./room
import ./sample_files/reader
import ./sample_files/receiver
import ./sample_files/removal
import ./samples { Format }
import ./state { database, Name, Recording, State }
import ./timeline { Position, Span }
import ./track_file { TrackFile }

// That's two hours of 24-bit stereo at 96 kHz.
const max_recording_bytes = 4 << 30

// The operator's limit on where a recording may end. Every track is as long as its song, so one
// mistyped position can make them all huge.
pub data TimelineLimit { samples: Position }

pub fn TimelineLimit.from_env() -> TimelineLimit {
  longest = timeline.timeline_end
  TimelineLimit { samples: settings.int("TIMELINE_SAMPLES", 1, longest) else longest }
}

pub fn add_routes(edit router: http.Router<Text>) {
  // A repeat of the largest upload spends a few seconds of CPU on checking the earlier copy.
  uploads = http.Options {
    max_body: max_recording_bytes,
    stream_body: true,
    time_limit: 8h,
    cpu: 30s,
  }

  router.with(uploads, group => group.write_stream("POST /riddims/:id/recordings", upload))
  router.read("GET /riddims/:id/recordings", list)
  router.read("GET /recordings/:id", show)
  router.stream("GET /recordings/:id/raw", download)
  router.write("DELETE /recordings/:id", delete)
}

data RecordingView is Json {
  id: Text,
  riddim: Text,
  name: Text,
  from: Int,
  to: Int,
  sha256: Text,
  uploaded_at: Moment,
}

fn RecordingView.new(id: Str, recording: Recording) -> RecordingView {
  Recording { riddim, name, span, sha256, uploaded_at, .. } = recording
  RecordingView { id, riddim, name, from: span.from, to: span.to, sha256, uploaded_at }
}

data Upload is http.Query { name: Name, from: Position }

fn upload(engineer: Engineer, edit out: http.Stream, request: Request, id: Str, given: Upload) {
  // A recording is only saved once its own file is durable.
  claim before save(_, _, _, saved_id, file) {
    last receiver.receive(written_id, _, _) returned received
      and written_id == saved_id
      and received == file
  }

  // It's only acknowledged with that file, or with an earlier one that has just been read in full.
  claim before http.Stream.send(_, _) {
    last save(_, _, _, new_id, file) returned saved
      and (saved.id == new_id
        or (last reader.read(read_id, at, size, _) returned _
          and (read_id, at, size) == (saved.id, 0, file.size)))
  }

  // It only removes its own file, and never one that may have been saved.
  claim before removal.remove_abandoned(gone) {
    (last receiver.reserve returned reserved and reserved == gone)
      and (every save(_, _, _, _, _) failed e { e.had_no_effect() })
      and (every save(_, _, _, _, _) returned saved { saved.id != gone })
  }

  // Refuse these before reading gigabytes.
  _ = error.found(database.state().riddims.get(id))
  check_body_is_bare(request)
  room.check()

  recording_id = receiver.reserve(engineer.caller)
  file = receiver.receive(recording_id, request, edit out) catch e {
    removal.remove_abandoned(recording_id)
    fail e
  }

  saved = save(engineer, id, given, recording_id, file) catch e {
    // If it may have been saved, its file has to stay.
    if e.had_no_effect() { removal.remove_abandoned(recording_id) }
    fail e
  }

  if saved.id != recording_id {
    removal.remove_abandoned(recording_id)
    check_earlier_copy(saved.id, file.size)
  }

  out.send(Created(saved).respond())
}

// Almost any bytes could be samples, so only the request's headers can tell that the body is
// compressed, is a form, or is just a part of the file.
fn check_body_is_bare(request: Request) {
  coding = request.header("content-encoding") else "identity"
  is_form = (request.media_type() else "").starts_with("multipart/")
  is_part = request.header("content-range") is not none
  if not coding.equals_no_case_ascii("identity") or is_form or is_part {
    fail error.new(415, "Send the whole file as the body, as it is.", code: "bad_type")
  }
}

// An engineer may wipe their own copy once an upload is acknowledged, so a repeat is refused unless
// the recording could be downloaded in full.
fn check_earlier_copy(id: Str, size: Size) {
  reader.read(id, 0, size, _ => damage.give_way()) catch e {
    fail damage.as_refusal(e, "The studio's copy of this file is damaged, so keep yours.")
  }
}

// A streamed body can't have an idempotency key. So to make a retry safe, this returns the earlier
// recording if the same file has been uploaded with the same name and position.
fn save(
  engineer: Engineer,
  riddim: Str,
  given: Upload,
  id: Str,
  file: receiver.Received,
) -> RecordingView {
  room.check()  // The file may have taken the last of it.
  limit = settings.Given<TimelineLimit>.get()
  database.change(engineer.caller, (state, tx) => {
    span = span_of(file.size, error.found(state.riddims.get(riddim)).format, given.from, limit)
    recording = Recording {
      riddim,
      name: given.name,
      span,
      size: file.size,
      sha256: file.sha256,
      uploaded_at: tx.now,
    }

    if state.recordings.find(it => it.upload, recording.upload_key()) is some((first_id, first)) {
      return RecordingView(first_id, first)
    }

    state.recordings.insert(id, recording)
    state.unmark_file(id)
    RecordingView(id, recording)
  })
}

// The part of the timeline that a file of `size` bytes fills, if it starts at `from`.
fn span_of(size: Size, format: Format, from: Position, limit: TimelineLimit) -> Span {
  claim if succeeds {
    result.from == from and (result.to - from) * format.sample_size() == size
  }

  if size == 0 or size % format.sample_size() != 0 {
    fail error.bad_request("The file must be one or more whole samples.", code: "not_whole_samples")
  }

  to = from + size / format.sample_size()
  if to > limit.samples {
    fail error.bad_request("It would run past the end of the timeline.", code: "past_the_end")
  }

  Span { from, to }
}

fn list(_: Producer, request: Request, id: Str, paging: Paging) -> Page<RecordingView> {
  database.read(request, state => {
    _ = error.found(state.riddims.get(id))
    rows = state.recordings.all_with_key(it => it.riddim, id)
    Page(rows.page(paging.cursor, paging.limit, (key, recording) => RecordingView(key, recording)))
  })
}

fn show(_: Producer, id: Str) -> RecordingView {
  RecordingView(id, error.found(database.state().recordings.get(id)))
}

fn download(_: Producer, edit out: http.Stream, request: Request, id: Str) {
  Recording { name, size, sha256, .. } = error.found(database.state().recordings.get(id))
  head = http.download("{name}.raw", [])
  stale = error.new(412, "the version doesn't match", code: "bad_condition")
  downloads.send(edit out, request, head, TrackFile.of_recording(id, size), sha256, stale)
}

fn delete(engineer: Engineer, request: Request, id: Str) -> Response {
  claim before removal.remove_deleted(gone) { gone == id and saved_state.Database.write returned _ }

  response = database.write(request, engineer.caller, (state, tx) => {
    // It's deleted if nothing draws on it, and only then.
    claim succeeds
      == ((old state).recordings.row(id) is not none and not is_drawn_on(old state, id))
    claim if succeeds { state.recordings.row(id) is none }
    claim state.recordings.differs_only_at((old state).recordings, id)

    _ = error.found(state.recordings.get(id))
    match keeper_of(state, id) {
      some(:takes) =>
        fail error.conflict("A song or a backing still draws on this recording.", code: "in_use")
      some(:deliveries) =>
        fail error.conflict("A delivery still draws on this recording.", code: "in_use")
      none => {}
    }

    state.delete_recording(id, tx.now)
    tx.allow_when_full()
    http.empty(204)
  })

  removal.remove_deleted(id)
  response
}
