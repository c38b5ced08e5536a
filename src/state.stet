// The stored data. Rows are kept in memory, and each change is synced to a log on disk before its
// response is sent.
import server/private_rows { Private }
import server/saved_state { Tx }
import server/store

pub type Title = Text
  where not it.is_blank() and it.char_count() <= 200, "must have 1 to 200 characters"

pub data Project { title: Title }

// A project's key is its owner's id and its own.
pub type State { pub projects: store.Table<(Text, Text), Private<Project>> = store.Table() }
pub State is store.Tables

pub const database = saved_state.Database<State>.new()

pub State is saved_state.Stored {
  keeps_members = true

  fn rules(before: State, after: State, edit tx: Tx) {
    State { projects } = after
    is_own = projects.all_changes(before.projects, ((owner, _), _, _) => owner == tx.user_id)
    tx.guard_rule("only its owner can change a project", is_own)
  }
}
