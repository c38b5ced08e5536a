// Who may do what. A project's rows can only be read with its Reader, and handlers only get one
// here.
import error
import server/http
import server/private_rows { Reader }
import server/saved_state { Tx }
import ./state { Role, State }

// `annotate` is for notes and links. `manage` is for members, layers, poems and their texts.
pub type Action = see | annotate | manage

table may(role: Role, action: Action) -> Bool {
  :owner        | _                 => true
  :collaborator | :see or :annotate => true
  :reader       | :see              => true
  _             | _                 => false
}

// Someone who isn't a member gets 404, as if the project didn't exist.
pub fn to_read(state: State, caller: http.SignedIn<Text>, project: Str) -> Reader {
  claim succeeds == (state.role(project, caller.id) is not none)
  claim if succeeds { result.owner == project }
  claim if fails error.Error(refusal) { identical(refusal, error.not_found()) }

  _ = error.found(state.role(project, caller.id))
  private_rows.read_as(project)
}

// Lets in the person that a change is made for, if their role allows the action.
pub fn to_change(state: State, tx: Tx, project: Str, action: Action) -> Reader {
  claim if succeeds {
    result.owner == project and state.role(project, tx.user_id) is not none
  }

  claim if succeeds and action != :see { state.role(project, tx.user_id) != :reader }
  claim if succeeds and action == :manage { state.role(project, tx.user_id) == :owner }
  claim if state.role(project, tx.user_id) == :owner { succeeds }
  claim if state.role(project, tx.user_id) == :collaborator and action != :manage { succeeds }
  claim if state.role(project, tx.user_id) is none and fails error.Error(refusal) {
    identical(refusal, error.not_found())
  }

  role = error.found(state.role(project, tx.user_id))
  if not may(role, action) {
    fail error.forbidden("your role in this project doesn't allow that", code: "not_allowed")
  }

  private_rows.read_as(project)
}
