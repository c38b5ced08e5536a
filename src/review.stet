// The routes for reviewing a text's flagged notes.
import format
import json { Json }
import server/http { Request, SignedIn }
import server/verbs { Verbs }
import ./access
import ./notes { NoteView }
import ./reviewing
import ./rows { Listing, Paging }
import ./state { database, State }
import ./suggestions { Kind, Suggestion }

pub fn add_routes(edit router: http.Router<Text>) {
  router.read("GET /projects/:project/texts/:text/review", list)
}

data SuggestionView is Json { kind: Kind, revision: Int, start: Int, end: Int, quote: Text }
data Flagged { note: format.Flat<NoteView>, suggestion: SuggestionView? }
Flagged is Json { writes_null = true }

fn list(
  caller: SignedIn<Text>,
  request: Request,
  project: Str,
  text: Str,
  paging: Paging,
) -> Listing<Flagged> {
  database.read(request, state => {
    reader = access.to_read(state, caller, project)
    revision = state.text(reader, text).revision
    all = state.notes.all_with_key(it => it.text, (project, text))
    page = all.page(paging.from, paging.limit, ((_, id), stored) => {
      if rows.open(reader, stored).flag is none { none } else { notes.view(state, reader, id) }
    })

    offered = reviewing.suggestions_for(state, reader, text, page.items.map(note => copy note.id))
    latest = state.verse(reader, text, revision)
    items = page.items.map(note => {
      suggestion = offered.get(note.id).map(found => {
        Suggestion { kind, span } = found
        quote = latest.quote(span)
        SuggestionView { kind, revision, start: span.start, end: span.end, quote }
      })

      Flagged { note: format.Flat(note), suggestion }
    })

    Listing { items, next: page.next }
  })
}
