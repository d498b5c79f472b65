// A song as it's heard, which is its own takes over its riddim's backing. A backing alone is an
// arrangement too.
import codec
import error
import json { Json }
import sha256 { Sha256 }
import ./samples { Format }
import ./state { Layer, State }
import ./timeline { Clip, is_on_top, Position, Segment, Source, Span, Take }

// `take_ids` go with `takes`. `length` is the number of samples in every one of the tracks.
pub type Arrangement {
  pub readonly format: Format,
  pub readonly take_ids: List<Text>,
  pub readonly takes: List<Take>,
  pub readonly length: Position,
}
  claim @take_ids.size == @takes.size

  // No take is cut off, and the tracks end where the last take does.
  claim every chosen in @takes { chosen.clip.span.to <= @length }
  claim @length == 0 or any chosen in @takes { chosen.clip.span.to == @length }

pub fn Arrangement.new(state: State, layer: Layer) -> Arrangement {
  // It has every take of the song and of its backing, and none of another song's.
  claim if succeeds {
    every i in 0..result.takes.size {
      state.takes.row(result.take_ids[i]) == result.takes[i]
        and belongs(state, layer, result.takes[i])
    }
  }

  claim if succeeds {
    every id: Text {
      if state.takes.row(id) is some(chosen) and belongs(state, layer, chosen) {
        result.take_ids.has(id)
      }
    }
  }

  claim succeeds == (state.riddim_of(layer) is not none)
  claim if succeeds {
    riddim_id = match layer {
      :backing(id) => some(id)
      :song(id) => state.songs.row(id)?.riddim
    }

    riddim_id is some(id) and state.riddims.row(id)?.format == result.format
  }

  claim if succeeds and state.is_valid() { result.has_samples_in(state) }

  riddim = error.found(state.riddim_of(layer))
  format = state.riddims.get(riddim)?.format else panic("a riddim outlasts its songs")
  var take_ids = state.takes_in(:backing(riddim)).keys()
  if layer is :song(_) { take_ids.append(state.takes_in(layer).keys()) }
  takes = take_ids.map(id => state.takes.get(id) else panic("the index has just listed it"))
  Arrangement {
    format,
    take_ids,
    takes,
    length: takes.map(chosen => chosen.clip.span.to).max() else 0,
  }
}

pub spec fn belongs(state: State, layer: Layer, chosen: Take) -> Bool {
  match layer {
    :backing(id) => chosen.song is none and chosen.riddim == id
    :song(id) =>
      chosen.song == id or (chosen.song is none and state.songs.row(id)?.riddim == chosen.riddim)
  }
}

// Each take and punch-in lies inside a recording, whose file is in the arrangement's format.
pub spec fn Arrangement.has_samples_in(self, state: State) -> Bool {
  every chosen in @takes {
    lies_in_file(state, @format, chosen.clip)
      and every punch_in in chosen.punch_ins { lies_in_file(state, @format, punch_in.clip) }
  }
}

spec fn lies_in_file(state: State, format: Format, clip: Clip) -> Bool {
  state.recordings.row(clip.recording) is some(stored)
    and stored.span.from <= clip.span.from
    and clip.span.to <= stored.span.to
    and stored.size == (stored.span.to - stored.span.from) * format.sample_size()
}

pub fn Arrangement.track_names(self) -> List<Text> {
  Set.of(@takes.map(chosen => chosen.track)).keys().sorted()
}

// This changes whenever a take or a punch-in does, in the song or in its backing. Recordings never
// change, so downloads that have the same version always fit together.
pub fn Arrangement.version(self) -> Text {
  var hash = Sha256.new()
  for i, chosen in @takes { hash.add("{(@take_ids[i], chosen)}\n") }
  codec.hex(hash.digest()[..16])
}

// A track, or the part of it between `from` and `to`.
pub fn Arrangement.segments(self, track: Str, from: Position?, to: Position?) -> List<Segment> {
  claim succeeds
    == (@takes.any(chosen => chosen.track == track)
      and (from else 0) < (to else @length) <= @length)

  // So all whole tracks have the same number of samples.
  claim if succeeds { timeline.fills(result, from else 0, to else @length) }
  claim if succeeds {
    every segment in result {
      every at in segment.span.from..segment.span.to {
        timeline.is_heard(segment.source, @takes, track, at)
      }
    }
  }

  if not @takes.any(chosen => chosen.track == track) { fail error.not_found() }
  timeline.assemble(@takes, track, window_of(@length, from, to))
}

// The ids of the takes that the sources name, on any track.
pub fn Arrangement.named_takes(self) -> Set<Text> {
  claim succeeds and every id in result { @is_ever_on_top(id) }
  claim succeeds and every chosen in @takes { @has_tops_of(result, chosen) }

  tracks = @track_names()
  var named = Set<Text>()
  for done, track in tracks {
    invariant every id in named { @is_ever_on_top(id) }
    invariant every chosen in @takes {
      if tracks[..done].has(chosen.track) { @has_tops_of(named, chosen) }
    }

    @add_takes_named_on(track, edit named)
  }

  named
}

fn Arrangement.add_takes_named_on(self, track: Str, edit named: Set<Text>) {
  claim succeeds == @takes.any(chosen => chosen.track == track)
  claim every id in old named { named.has(id) }
  claim every id in named { (old named).has(id) or @is_ever_on_top(id) }
  claim if succeeds {
    every chosen in @takes {
      if chosen.track == track { @has_tops_of(named, chosen) }
    }
  }

  segments = @segments(track, none, none)
  for done, segment in segments {
    invariant every at in 0..(if done == 0 { 0 } else { segments[done - 1].span.to }) {
      timeline.is_heard(none, @takes, track, at) or @has_top(named, track, at)
    }

    source = segment.source else continue
    prove is_on_top(@takes, source.take_index, segment.span.from)
    named.add(@take_ids[source.take_index])
  }
}

pub spec fn Arrangement.is_ever_on_top(self, id: Text) -> Bool {
  any i in 0..@takes.size {
    @take_ids[i] == id
      and any at in @takes[i].clip.span.from..@takes[i].clip.span.to { is_on_top(@takes, i, at) }
  }
}

// At each sample of `chosen`, one of `ids` is on top of its track.
pub spec fn Arrangement.has_tops_of(self, ids: Set<Text>, chosen: Take) -> Bool {
  every at in chosen.clip.span.from..chosen.clip.span.to { @has_top(ids, chosen.track, at) }
}

pub spec fn Arrangement.has_top(self, ids: Set<Text>, track: Str, at: Int) -> Bool {
  any i in 0..@takes.size {
    ids.has(@take_ids[i]) and @takes[i].track == track and is_on_top(@takes, i, at)
  }
}

// The part that's wanted of a track that has `length` samples.
pub fn window_of(length: Position, from: Position?, to: Position?) -> Span {
  Span { from: 0, to: length }.part(from, to) else fail error.bad_request(
    "from and to must be a range within the track.",
    code: "outside_track",
  )
}

// Where a segment's samples are kept. `offset` is how many of the file's samples come before them.
pub data Origin {
  take_id: Text,
  punch_in_id: Text?,
  recording_id: Text,
  sha256: Text,
  offset: Size,
}

// The list of sources sends these as they are.
pub Origin is Json {
  writes_null = true
  take_id as "take"
  punch_in_id as "punch_in"
  recording_id as "recording"
}

// Returns none for silence. Pass the State that the arrangement was made from.
pub fn Arrangement.origin(self, state: State, segment: Segment) -> Origin? {
  claim (result is none) == (segment.source is none)

  claim if segment.source is some(heard) and result is some(origin) {
    @is_origin(state, origin, heard, segment.span.from)
  }

  source = try segment.source
  chosen = @takes[source.take_index]
  punch_in = source.punch_in_index.map(index => chosen.punch_ins[index])
  recording_id = punch_in?.clip.recording else chosen.clip.recording
  recording = state.recordings.get(recording_id) else panic("a recording outlasts its takes")
  Origin {
    take_id: @take_ids[source.take_index],
    punch_in_id: punch_in?.id,
    recording_id,
    sha256: recording.sha256,
    offset: segment.span.from - recording.span.from,
  }
}

// `origin` names the take and the punch-in of `source`, and says where their sample `at` is kept.
pub spec fn Arrangement.is_origin(
  self,
  state: State,
  origin: Origin,
  source: Source,
  at: Int,
) -> Bool {
  chosen = @takes.get(source.take_index) else return false
  clip = clip_of(@takes, source) else return false
  stored = state.recordings.row(clip.recording) else return false
  origin.take_id == @take_ids[source.take_index]
    and origin.punch_in_id
      == (if source.punch_in_index is some(i) { some(chosen.punch_ins[i].id) } else { none })
    and origin.recording_id == clip.recording
    and origin.sha256 == stored.sha256
    and stored.span.from + origin.offset == at
}

pub spec fn clip_of(takes: [Take], source: Source) -> Clip? {
  chosen = takes.get(source.take_index) else return none
  if source.punch_in_index is some(i) { chosen.punch_ins.get(i)?.clip } else { chosen.clip }
}
