// The stored data. Rows are kept in memory, and each change is synced to a log on disk before its
// response is sent. rules.stet has what every change has to follow.
part rules

import server/private_rows { Private }
import server/saved_state { Tx }
import server/store

pub type Title = Text
  where not it.is_blank() and it.char_count() <= 200, "must have 1 to 200 characters"

pub data Project { title: Title }

pub type Role = owner | collaborator | reader

// One person's place in a project.
pub data Seat { name: Text, role: Role }

pub data SeatIndexes { member: store.Index<Text>, owner: store.Index<Text> }

pub SeatIndexes is store.Indexes<(Text, Text), Private<Seat>> {
  fn add_keys(edit self, key: (Text, Text), seat: Private<Seat>) {
    @member.add(key.1)
    if seat.read_for_index(@owner).role is :owner { @owner.add(key.1) }
  }
}

// Every key begins with a project's id, and that project owns the `Private` row.
pub type State {
  pub projects: store.Table<Text, Private<Project>> = store.Table(),

  // By project and account.
  pub seats: store.Table<(Text, Text), Private<Seat>, store.InMemory, SeatIndexes> = store.Table(),
}

pub State is store.Tables

pub const database = saved_state.Database<State>.new()

// Returns none for someone who isn't in the project. It can't take a Reader, since it's what
// decides who gets one.
pub fn State.role(self, project: Str, member: Str) -> Role? {
  stored = try @seats.get((project, member))
  stored.read(private_rows.read_as(project))?.role
}
