// The routes that choose takes and mark punch-ins, for a song or for a riddim's backing.
import error
import json { Json }
import server/http { Created, Reply, Request, Response }
import server/verbs { Verbs }
import ./access { Engineer, Producer }
import ./paging { Page, Paging }
import ./room
import ./state { database, Layer, State, was_chosen_in }
import ./timeline { Clip, Position, PunchIn, Rank, Span, Take, TrackName }

// The most takes and punch-ins that one song or one backing may have. It bounds the work of
// assembling a track.
const max_clips = 5_000

pub fn add_routes(edit router: http.Router<Text>) {
  router.write("POST /riddims/:id/takes", add_to_backing)
  router.write("POST /songs/:id/takes", add_to_song)
  router.read("GET /riddims/:id/takes", list_backing)
  router.read("GET /songs/:id/takes", list_song)
  router.read("GET /recordings/:id/takes", list_uses)
  router.read("GET /takes/:id", show)
  router.write("PUT /takes/:id/rank", set_rank)
  router.write("DELETE /takes/:id", delete)
  router.write("POST /takes/:id/punch-ins", add_punch_in)
  router.write("DELETE /takes/:id/punch-ins/:punch_in", delete_punch_in)
}

data PunchInView is Json { id: Text, recording: Text, from: Int, to: Int }

fn PunchInView.new(punch_in: PunchIn) -> PunchInView {
  Clip { recording, span } = punch_in.clip
  PunchInView { id: punch_in.id, recording, from: span.from, to: span.to }
}

data TakeView {
  id: Text,
  riddim: Text,
  song: Text?,
  track: Text,
  rank: Int,
  recording: Text,
  from: Int,
  to: Int,
  punch_ins: List<PunchInView>,
}

TakeView is Json { writes_null = true }

fn TakeView.new(id: Str, chosen: Take) -> TakeView {
  Take { riddim, song, track, rank, clip, punch_ins } = chosen
  TakeView {
    id,
    riddim,
    song,
    track,
    rank,
    recording: clip.recording,
    from: clip.span.from,
    to: clip.span.to,
    punch_ins: punch_ins.map(punch_in => PunchInView(punch_in)),
  }
}

data NewTake is Json {
  track: TrackName,
  recording: Text,
  rank: Rank?,
  from: Position?,
  to: Position?,
}

fn add_to_backing(engineer: Engineer, request: Request, id: Str, new: NewTake) -> Response {
  claim before add(_, _, layer, _) { layer == :backing(id) }

  add(engineer, request, :backing(id), new)
}

fn add_to_song(engineer: Engineer, request: Request, id: Str, new: NewTake) -> Response {
  claim before add(_, _, layer, _) { layer == :song(id) }

  add(engineer, request, :song(id), new)
}

fn add(engineer: Engineer, request: Request, layer: Layer, new: NewTake) -> Response {
  room.add(request, engineer.caller, (state, tx) => {
    // No take that was there changes, and the new one goes where it was asked for.
    claim every key: Text {
      if state.takes.row(key) != (old state).takes.row(key) {
        (old state).takes.row(key) is none
          and state.takes.row(key) is some(added)
          and was_chosen_in(added, layer)
          and added.track == new.track
          and (new.rank is none or new.rank == added.rank)
          and is_as_asked(added.clip, new.recording, new.from, new.to)
      }
    }

    riddim = error.found(state.riddim_of(layer))
    song: Text? = if layer is :song(song_id) { song_id } else { none }
    chosen = Take {
      riddim,
      song,
      track: new.track,
      rank: new.rank else rank_on_top(state, song else riddim, new.track),
      clip: requested_clip(state, riddim, new.recording, new.from, new.to),
    }

    id = tx.new_id()
    check_clip_limit(state, chosen.layer_id())
    check_rank_is_free(state, id, chosen)
    state.takes.insert(id, chosen)
    Created(TakeView(id, chosen)).respond()
  })
}

spec fn is_as_asked(clip: Clip, recording: Str, from: Position?, to: Position?) -> Bool {
  clip.recording == recording
    and (from is none or from == clip.span.from)
    and (to is none or to == clip.span.to)
}

// A part of one of the riddim's recordings. An end that isn't given is the recording's own.
fn requested_clip(
  state: State,
  riddim: Str,
  recording: Str,
  from: Position?,
  to: Position?,
) -> Clip {
  source = state.recordings.get(recording)
  if source is not some(found) or found.riddim != riddim {
    fail error.bad_request("This riddim has no such recording.", code: "unknown_recording")
  }

  span = found.span.part(from, to) else fail error.bad_request(
    "from and to must be a range within the recording.",
    code: "outside_recording",
  )
  Clip { recording, span }
}

fn rank_on_top(state: State, layer_id: Str, track: Str) -> Rank {
  from_top = state.takes.all_by(it => it.rank).under((layer_id, track)).reversed()
  highest = from_top.limit(1).values().first()?.rank else return 1
  Rank.of(highest + 1) else fail error.conflict("The top rank is in use.", code: "rank_taken")
}

// A tie would leave it unclear which take is heard.
fn check_rank_is_free(state: State, id: Str, chosen: Take) {
  if state.takes.has_conflict(id, chosen) {
    fail error.conflict("Another take on this track has that rank.", code: "rank_taken")
  }
}

fn check_clip_limit(state: State, layer_id: Str) {
  if state.takes.sum_by(it => it.clips, layer_id) >= max_clips {
    fail error.conflict("There are too many takes and punch-ins here.", code: "too_many")
  }
}

fn list_backing(_: Producer, request: Request, id: Str, paging: Paging) -> Page<TakeView> {
  list(request, :backing(id), paging)
}

fn list_song(_: Producer, request: Request, id: Str, paging: Paging) -> Page<TakeView> {
  list(request, :song(id), paging)
}

fn list(request: Request, layer: Layer, paging: Paging) -> Page<TakeView> {
  database.read(request, state => {
    _ = error.found(state.riddim_of(layer))
    Page(
      state.takes_in(layer).page(paging.cursor, paging.limit, (id, chosen) => TakeView(id, chosen))
    )
  })
}

// The takes that keep a recording from being deleted.
fn list_uses(_: Producer, request: Request, id: Str, paging: Paging) -> Page<TakeView> {
  database.read(request, state => {
    _ = error.found(state.recordings.get(id))
    rows = state.takes.all_with_key(it => it.recording, id)
    Page(rows.page(paging.cursor, paging.limit, (key, chosen) => TakeView(key, chosen)))
  })
}

fn show(_: Producer, id: Str) -> TakeView {
  TakeView(id, error.found(database.state().takes.get(id)))
}

data NewRank is Json { rank: Rank }

fn set_rank(engineer: Engineer, request: Request, id: Str, new: NewRank) -> Response {
  database.write(request, engineer.caller, (state, _) => {
    claim state.takes.differs_only_at((old state).takes, id)
    claim if succeeds {
      (old state).takes.row(id) is some(was)
        and state.takes.row(id) == Take { ..was, rank: new.rank }
    }

    chosen = Take { ..error.found(state.takes.get(id)), rank: new.rank }
    check_rank_is_free(state, id, chosen)
    state.takes.put(id, chosen)
    http.json_of(200, TakeView(id, chosen))
  })
}

fn delete(engineer: Engineer, request: Request, id: Str) -> Response {
  database.write(request, engineer.caller, (state, _) => {
    claim state.takes.differs_only_at((old state).takes, id)
    claim succeeds == ((old state).takes.row(id) is not none)
    claim state.takes.row(id) is none

    _ = error.found(state.takes.get(id))
    state.takes.remove(id)
    http.empty(204)
  })
}

data NewPunchIn is Json { recording: Text, from: Position?, to: Position? }

fn add_punch_in(engineer: Engineer, request: Request, id: Str, new: NewPunchIn) -> Response {
  room.add(request, engineer.caller, (state, tx) => {
    claim state.takes.differs_only_at((old state).takes, id)

    // The new punch-in goes last, so it's the one that's heard.
    claim if succeeds {
      (old state).takes.row(id) is some(was)
        and state.takes.row(id) is some(now)
        and now.punch_ins.last() is some(added)
        and now.punch_ins == was.punch_ins + [added]
        and (now.track, now.rank, now.clip) == (was.track, was.rank, was.clip)
        and is_as_asked(added.clip, new.recording, new.from, new.to)
    }

    chosen = error.found(state.takes.get(id))
    clip = requested_clip(state, chosen.riddim, new.recording, new.from, new.to)
    if not chosen.clip.span.contains(clip.span) {
      fail error.bad_request("A punch-in must lie within its take.", code: "outside_take")
    }

    check_clip_limit(state, chosen.layer_id())
    if chosen.punch_ins.size >= timeline.max_punch_ins {
      fail error.conflict("This take has too many punch-ins.", code: "too_many")
    }

    punch_in = PunchIn { id: tx.new_id(), clip }
    state.takes.put(id, Take { ..chosen, punch_ins: chosen.punch_ins + [punch_in] })
    Created(PunchInView(punch_in)).respond()
  })
}

fn delete_punch_in(engineer: Engineer, request: Request, id: Str, punch_in: Str) -> Response {
  database.write(request, engineer.caller, (state, tx) => {
    claim state.takes.differs_only_at((old state).takes, id)

    // The other punch-ins keep their order.
    claim if succeeds {
      (old state).takes.row(id) is some(was)
        and state.takes.row(id) is some(now)
        and was.punch_ins.find_where(it => it.id == punch_in) is some(at)
        and now.punch_ins == was.punch_ins.without(at)
        and (now.track, now.rank, now.clip) == (was.track, was.rank, was.clip)
    }

    var chosen = error.found(state.takes.get(id))
    _ = chosen.punch_ins.remove(error.found(chosen.punch_ins.find_where(it => it.id == punch_in)))
    state.takes.put(id, chosen)
    tx.allow_when_full()  // It may be all that keeps a recording from being deleted.
    http.empty(204)
  })
}
