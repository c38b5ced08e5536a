// The routes for how far one layer has got on one text. Notes arrive one at a time, so a layer that
// must cover the poem is held to that from when it's declared finished.
import error
import json { Json }
import unicode
import server/http { Request, Response, SignedIn }
import server/private_rows { Private, Reader }
import server/verbs { Verbs }
import ./access
import ./edits
import ./placement
import ./state { database, Finished, State }

pub fn add_routes(edit router: http.Router<Text>) {
  router.read("GET /projects/:project/texts/:text/layers/:layer", show)
  router.write("PUT /projects/:project/texts/:text/layers/:layer/finished", finish)
  router.write("DELETE /projects/:project/texts/:text/layers/:layer/finished", reopen)
}

data Gap is Json { start: Size, end: Size, quote: Text }
data Progress is Json { revision: Int, finished: Bool, flagged: Int, gaps: List<Gap> }

fn show(caller: SignedIn<Text>, request: Request, project: Str, text: Str, layer: Str) -> Progress {
  name = unicode.nfc(layer)
  database.read(request, state => {
    reader = access.to_read(state, caller, project)
    revision = state.text(reader, text).revision
    must_cover = state.layer(reader, name).must_cover
    Progress {
      revision,
      finished: state.finished.has((project, name, text)),
      flagged: state.flagged_count(reader, name, text),
      gaps: if must_cover { gaps(state, reader, name, text, revision) } else { [] },
    }
  })
}

// Returns each run of characters that's still to be covered.
fn gaps(state: State, reader: Reader, layer: Str, text: Str, revision: Int) -> List<Gap> {
  verse = state.verse(reader, text, revision)
  marked = state.spans(reader, layer, text)
  var found = List<Gap>()
  for at in placement.uncovered(verse.nonblank_positions(), marked, verse.size()) {
    if found.last()?.end != at { found.push(Gap { start: at, end: at, quote: "" }) }
    edit gap = found[found.size - 1]
    gap.end = at + 1
    gap.quote += verse.character(at)
  }

  found
}

fn finish(
  caller: SignedIn<Text>,
  request: Request,
  project: Str,
  text: Str,
  layer: Str,
) -> Response {
  name = unicode.nfc(layer)
  database.write(request, caller, (state, tx) => {
    reader = access.to_change(state, tx, project, :annotate)
    declare_finished(edit state, reader, name, text)
    http.empty(204)
  })
}

fn declare_finished(edit state: State, reader: Reader, layer: Str, text: Str) {
  claim if succeeds and (old state).is_sound() { state.is_sound() }

  _ = (state.text(reader, text), state.layer(reader, layer))
  if state.flagged_count(reader, layer, text) > 0 {
    fail error.conflict("some of the layer's notes are flagged", code: "needs_review")
  }

  state.finished.put((reader.owner, layer, text), Private(reader.owner, Finished {}))
  edits.check_spans(state, reader, state.layers_in(reader), layer, text)
}

fn reopen(
  caller: SignedIn<Text>,
  request: Request,
  project: Str,
  text: Str,
  layer: Str,
) -> Response {
  name = unicode.nfc(layer)
  database.write(request, caller, (state, tx) => {
    reader = access.to_change(state, tx, project, :annotate)
    _ = (state.text(reader, text), state.layer(reader, name))
    state.finished.remove((project, name, text))
    http.empty(204)
  })
}
