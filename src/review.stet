// The routes for reviewing a text's flagged notes.
import error
import format
import json { Json }
import server/http { Request, Response, SignedIn }
import server/verbs { Verbs }
import ./access
import ./note_view { NoteView }
import ./reviewing { Prepared, Review }
import ./rows { Listing, Paging }
import ./state { database, State }
import ./suggestions { Kind, Suggestion }

pub fn add_routes(edit router: http.Router<Text>) {
  router.read("GET /projects/:project/texts/:text/review", list)

  // There's room to place all of a text's notes.
  router.with(http.Options { max_body: 1 << 20 }, group => {
    group.with_errors(with_place_at_fault, inner => {
      inner.write("POST /projects/:project/texts/:text/review", submit)
    })
  })
}

data SuggestionView is Json { kind: Kind, revision: Int, start: Int, end: Int, quote: Text }
data Flagged { note: format.Flat<NoteView>, suggestion: SuggestionView? }
Flagged is Json { writes_null = true }

fn list(
  caller: SignedIn<Text>,
  request: Request,
  project: Str,
  text: Str,
  paging: Paging,
) -> Listing<Flagged> {
  database.read(request, state => {
    reader = access.to_read(state, caller, project)
    revision = state.text(reader, text).revision
    all = state.notes.all_with_key(it => it.text, (project, text))
    page = all.page(paging.from, paging.limit, ((_, id), stored) => {
      if rows.open(reader, stored).flag is none { none } else { NoteView(state, reader, id) }
    })

    offered = reviewing.suggestions_for(state, reader, text, page.items.map(note => copy note.id))
    latest = state.verse(reader, text, revision)
    items = page.items.map(note => {
      suggestion = offered.get(note.id).map(found => {
        Suggestion { kind, span } = found
        quote = latest.quote(span)
        SuggestionView { kind, revision, start: span.start, end: span.end, quote }
      })

      Flagged { note: format.Flat(note), suggestion }
    })

    Listing { items, next: page.next }
  })
}

// `flagged` has the ids of the text's notes that still are.
data Reviewed is Json { added: List<Text>, flagged: List<Text> }

fn submit(
  caller: SignedIn<Text>,
  request: Request,
  project: Str,
  text: Str,
  review: Review,
) -> Response {
  // Comparing many revisions or finding many quotes takes seconds, so it's done first, where no
  // other writer waits for it. A refusal is left to the write, which may have an earlier reply to
  // repeat.
  prepared: Prepared? = database.read(request, state => {
    some(reviewing.prepare(state, access.to_read(state, caller, project), text, review)) catch _ {
      none
    }
  })

  database.write(request, caller, (state, tx) => {
    reader = access.to_change(state, tx, project, :annotate)
    ready = prepared else reviewing.prepare(state, reader, text, review)
    added = reviewing.apply(edit state, edit tx, reader, text, review, ready)
    http.json_of(200, Reviewed { added, flagged: reviewing.flagged_on(state, reader, text) })
  })
}

data Refusal is Json { error: Text, message: Text }

// Begins a refusal's message with the layer and the span that are at fault, if it has them.
fn with_place_at_fault(_request: Request, failure: error.Error) -> Response {
  (sentence, values) = failure.sentence() else fail failure
  var place = sentence
  for (name, value) in values { place = place.replace("\{{name}}", value) }
  message = "{place}: {failure.public_message()}"
  http.json(failure.status, json.encode(Refusal { error: failure.client_code(), message }))
}
