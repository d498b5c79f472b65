// The stored data, and the rules that every change to it has to follow.
import server/saved_state { Tx }
import server/store
import ./samples { Format }

pub type Name = Text where not it.is_blank() and it.char_count() <= 200

// Everything that's recorded for a riddim or its songs shares one timeline and one format, so no
// sample ever has to be converted.
pub data Riddim { name: Name, format: Format }

pub type State { pub riddims: store.Table<Text, Riddim> = store.Table() }
pub State is store.Tables

pub const database = saved_state.Database<State>.new()

pub State is saved_state.Stored {
  keeps_members = true

  fn rules(before: State, after: State, edit tx: Tx) {
    State { riddims } = after  // A new table won't compile until it's listed here.

    format_is_fixed = riddims.all_changes(before.riddims, (_, was, now) => {
      was is none or now is none or was?.format == now?.format
    })

    tx.guard_rule("a riddim's format never changes", format_is_fixed)
  }
}
