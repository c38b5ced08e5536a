// The routes for projects and their members. A project holds a translator's layers and poems.
import error
import json { Json }
import server/http { Created, Reply, Request, Response, SignedIn }
import server/private_rows { Private }
import server/saved_state { Tx }
import server/verbs { Verbs }
import ./access
import ./rows { Listing, Paging }
import ./state { database, Project, Role, Seat, State, Title }

pub fn add_routes(edit router: http.Router<Text>) {
  router.write("POST /projects", create)
  router.read("GET /projects", list)
  router.read("GET /projects/:project/members", list_members)
  router.write("POST /projects/:project/members", set_member)
  router.write("DELETE /projects/:project/members/:member", remove_member)
}

data NewProject is Json { title: Title }
data ProjectView is Json { id: Text, title: Text, role: Role }

fn create(caller: SignedIn<Text>, request: Request, new: NewProject) -> Response {
  database.write(request, caller, (state, tx) => {
    id = tx.new_id()
    account = error.found(tx.members.get(tx.user_id))
    state.projects.insert(id, Private(id, Project { title: new.title }))
    state.seats.insert((id, tx.user_id), Private(id, Seat { name: account.name, role: :owner }))
    Created(ProjectView { id, title: new.title, role: :owner }).respond()
  })
}

fn list(caller: SignedIn<Text>, request: Request, paging: Paging) -> Listing<ProjectView> {
  database.read(request, state => {
    seats = state.seats.all_with_key(it => it.member, caller.id)
    rows.listing(seats.page(paging.from, paging.limit, ((id, _), seat) => {
      reader = access.to_read(state, caller, id)
      project = rows.found(reader, state.projects.get(id))
      ProjectView { id, title: project.title, role: rows.open(reader, seat).role }
    }))
  })
}

data MemberView is Json { id: Text, name: Text, role: Role }

fn list_members(
  caller: SignedIn<Text>,
  request: Request,
  project: Str,
  paging: Paging,
) -> Listing<MemberView> {
  database.read(request, state => {
    reader = access.to_read(state, caller, project)
    seats = state.seats.all().under(project)
    rows.listing(seats.page(paging.from, paging.limit, ((_, id), stored) => {
      seat = rows.open(reader, stored)
      MemberView { id, name: seat.name, role: seat.role }
    }))
  })
}

type GuestRole = collaborator | reader
data NewMember is Json { name: Text, role: GuestRole }

// Adds someone by the name of their account, or changes their role.
fn set_member(caller: SignedIn<Text>, request: Request, project: Str, new: NewMember) -> Response {
  database.write(request, caller, (state, tx) => {
    _ = access.to_change(state, tx, project, :manage)
    account = tx.members.by_name(new.name)
      else fail error.bad_request("nobody has that name", code: "unknown_account")
    role: Role = match new.role {
      :collaborator => :collaborator
      :reader => :reader
    }

    unseat(edit state, edit tx, project, account.id)
    state.seats.insert((project, account.id), Private(project, Seat { name: account.name, role }))
    http.json_of(200, MemberView { id: account.id, name: account.name, role })
  })
}

fn remove_member(caller: SignedIn<Text>, request: Request, project: Str, member: Str) -> Response {
  database.write(request, caller, (state, tx) => {
    _ = access.to_change(state, tx, project, if member == tx.user_id { :see } else { :manage })
    _ = error.found(state.role(project, member))
    unseat(edit state, edit tx, project, member)
    http.empty(204)
  })
}

// Takes away any role that the member has. Their notes stay.
fn unseat(edit state: State, edit tx: Tx, project: Str, member: Str) {
  role = state.role(project, member) else return
  if role is :owner {
    fail error.conflict("a project keeps its owner", code: "is_owner")
  }

  state.seats.remove((project, member))

  // Otherwise they could repeat an earlier write, and read the project's text in its response.
  tx.withhold_stored_responses(member)
}
