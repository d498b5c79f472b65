// The stored data, and the rules that every change to it has to follow.
import system
import server/attachments
import server/saved_state { Tx }
import server/store { InMemory, Table }
import ./samples { Format }
import ./timeline { Span }

pub type Name = Text where not it.is_blank() and it.char_count() <= 200

// Everything that's recorded for a riddim or its songs shares one timeline and one format, so no
// sample ever has to be converted.
pub data Riddim { name: Name, format: Format }

// A raw file, and the part of its riddim's timeline that it fills.
pub data Recording {
  riddim: Text,
  name: Name,
  span: Span,
  file: attachments.File,
  uploaded_at: Moment,
}

pub data RecordingIndexes { riddim: store.Index<Text> }

pub RecordingIndexes is store.Indexes<Text, Recording> {
  fn add_keys(edit self, _id: Text, recording: Recording) { @riddim.add(recording.riddim) }
}

pub data Song { riddim: Text, name: Name }
pub data SongIndexes { riddim: store.Index<Text> }

pub SongIndexes is store.Indexes<Text, Song> {
  fn add_keys(edit self, _id: Text, song: Song) { @riddim.add(song.riddim) }
}

pub type State {
  pub riddims: Table<Text, Riddim> = Table(),
  pub recordings: Table<Text, Recording, InMemory, RecordingIndexes> = Table(),
  pub songs: Table<Text, Song, InMemory, SongIndexes> = Table(),
}

pub State is store.Tables

pub const database = saved_state.Database<State>.new()

// Only the studio's engineers can upload, so the disk is the only limit on a riddim's bytes.
pub const store_options: saved_state.Options = saved_state.Options {
  files: attachments.Options { max_bytes_per_owner: system.no_limit },
}

pub State is saved_state.Stored {
  keeps_members = true
  keeps_files = true

  fn rules(before: State, after: State, edit tx: Tx) {
    // A new table won't compile until it's listed here.
    State { riddims, recordings, songs } = after

    format_is_fixed = riddims.all_changes(before.riddims, (_, was, now) => {
      was is none or now is none or was?.format == now?.format
    })

    kept_format = tx.keeps_rule("a riddim's format never changes", format_is_fixed)
    proved require kept_format

    is_untouched = recordings.all_changes(before.recordings, (_, was, now) => {
      was is none or now is none or was == now
    })

    kept_untouched = tx.keeps_rule("a recording never changes", is_untouched)
    proved require kept_untouched

    fills_its_span = recordings.all_changes(before.recordings, (_, _, now) => {
      recording = now else return true
      riddims.get(recording.riddim) is some(riddim)
        and recording.file.blob.size == recording.span.size() * riddim.format.sample_size()
    })

    kept_span = tx.keeps_rule("a recording's file has each sample of its span", fills_its_span)
    proved require kept_span

    has_riddim = songs.all_changes(before.songs, (_, was, now) => {
      song = now else return true
      riddims.has(song.riddim) and (was is none or was?.riddim == song.riddim)
    })

    kept_has_riddim = tx.keeps_rule("a song stays on its riddim", has_riddim)
    proved require kept_has_riddim

    riddim_is_empty = riddims.all_changes(before.riddims, (id, _, now) => {
      now is not none
        or (songs.count_by(it => it.riddim, id) == 0
          and recordings.count_by(it => it.riddim, id) == 0)
    })

    kept_riddim = tx.keeps_rule("only an empty riddim is deleted", riddim_is_empty)
    proved require kept_riddim
  }
}
