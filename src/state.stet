// The stored data, and the rules that every change to it has to pass.
import error
import server/saved_state { Tx }
import server/store

pub type Title = Text where 1 <= it.char_count() <= 200
pub type ByteCount = Int where 0 <= it <= 1 << 40

// `reserved_bytes` is the part of the limit that's kept for the mail's headers and its own text.
pub data Issue { title: Title, limit_bytes: ByteCount, reserved_bytes: ByteCount }

pub type State { pub issues: store.Table<Text, Issue> = store.Table() }
pub State is store.Tables

pub const database = saved_state.Database<State>.new()

pub fn State.issue(self, id: Str) -> Issue { error.found(@issues.get(id)) }

pub State is saved_state.Stored {
  fn rules(_before: State, after: State, edit _tx: Tx) {
    State { issues: _ } = after  // A new table won't compile until it's listed here.
  }
}
