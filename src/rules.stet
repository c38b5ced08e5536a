// The rules that are checked after every change, whichever route made it. If one is broken, nothing
// is saved. Routes refuse a bad request themselves, so apart from the quotas, these only catch
// bugs.
part of state

pub State is saved_state.Stored {
  keeps_members = true

  fn rules(before: State, after: State, edit tx: Tx) {
    // A new table won't compile until it's listed here.
    State { projects: _, seats: _ } = after

    guard_roles(before, after, edit tx)
    guard_quotas(before, after, edit tx)
  }
}

fn guard_roles(before: State, after: State, edit tx: Tx) {
  user = copy tx.user_id

  by_owner = after.projects.all_changes(before.projects, (project, _, _) => {
    is_managed_by(before, after, project, user)
  })

  tx.guard_rule("only its owner can change a project", by_owner)

  seated_by_owner = after.seats.all_changes(before.seats, ((project, member), _, seat) => {
    is_managed_by(before, after, project, user) or (member == user and seat is none)
  })

  tx.guard_rule("only the owner chooses a project's members, who may leave", seated_by_owner)
}

// Whether `user` owned the project before this change, or has just made it.
fn is_managed_by(before: State, after: State, project: Str, user: Str) -> Bool {
  if before.projects.has(project) {
    before.role(project, user) == :owner
  } else {
    after.role(project, user) == :owner
  }
}

// A request may go over one of these, and then gets 409 with the message.
fn guard_quotas(before: State, after: State, edit tx: Tx) {
  tx.guard_rule(
    "projects for each owner",
    after.seats.count_by(it => it.owner, tx.user_id) <= 50,
    message: "You can own at most 50 projects.",
  )

  tx.guard_rule(
    "members in a project",
    after.seats.all_changes(before.seats, ((project, _), _, _) => {
      after.seats.count_under(project) <= 1000
    }),
    message: "A project can have at most 1,000 members.",
  )
}
