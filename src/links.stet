// The routes for links. A link says that two notes are counterparts, in two languages of one poem.
// It has no direction, and a note may have several.
import error
import server/http { Request, Response, SignedIn }
import server/private_rows { Private }
import server/verbs { Verbs }
import ./access
import ./state { database, Link }

pub fn add_routes(edit router: http.Router<Text>) {
  router.write("PUT /projects/:project/notes/:note/links/:other", link)
  router.write("DELETE /projects/:project/notes/:note/links/:other", unlink)
}

fn link(caller: SignedIn<Text>, request: Request, project: Str, note: Str, other: Str) -> Response {
  database.write(request, caller, (state, tx) => {
    reader = access.to_change(state, tx, project, :annotate)
    (text, other_text) = (state.note(reader, note).text, state.note(reader, other).text)
    if not state.text(reader, text).may_link_to(state.text(reader, other_text)) {
      fail error.conflict("a link joins two languages of the same poem", code: "bad_link")
    }

    state.links.put((project, text, note, other), Private(project, Link {}))
    state.links.put((project, other_text, other, note), Private(project, Link {}))
    http.empty(204)
  })
}

fn unlink(
  caller: SignedIn<Text>,
  request: Request,
  project: Str,
  note: Str,
  other: Str,
) -> Response {
  database.write(request, caller, (state, tx) => {
    reader = access.to_change(state, tx, project, :annotate)
    state.unlink(reader, note, other)
    http.empty(204)
  })
}
