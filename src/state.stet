// The stored data, and the rules that every change to it has to follow.
import server/saved_state { Tx }
import server/store
import ./access { editor_role }

pub type CameraId = Text
  where 1 <= it.size <= 64 and it.bytes.all(byte => byte is 'a'..='z' | '0'..='9' | '-'),
    "must be 1 to 64 lower-case letters, digits or hyphens"

pub type Title = Text
  where not it.is_blank() and it.char_count() <= 200, "must be 1 to 200 characters, and not blank"

pub data Camera { title: Title }

pub type State { pub cameras: store.Table<Text, Camera> = store.Table() }
pub State is store.Tables

pub const database = saved_state.Database<State>.new()

pub State is saved_state.Stored {
  fn rules(before: State, after: State, edit tx: Tx) {
    // A new table won't compile until it's listed here.
    State { cameras } = after

    only_editors = tx.role >= editor_role or cameras.all_changes(before.cameras, (_, _, _) => false)
    tx.guard_rule("only editors change cameras", only_editors)
  }
}
