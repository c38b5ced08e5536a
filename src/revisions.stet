// The route that revises a text, and carries its notes over.
import json { Json }
import server/http { Created, Reply, Request, Response, SignedIn }
import server/private_rows { Private, Reader }
import server/verbs { Verbs }
import ./access
import ./alignment { Alignment }
import ./notes
import ./poems
import ./spans { Span }
import ./state { database, Note, PoemText, State }
import ./verse { Body, Verse }

pub fn add_routes(edit router: http.Router<Text>) {
  router.with(poems.with_body, group => {
    group.write("POST /projects/:project/texts/:text/revisions", create)
  })
}

// `replaces` is the revision that its author was editing.
data NewRevision is Json { replaces: Int, body: Body }

// `flagged` has the ids of the notes that this revision flagged.
data Revised is Json { revision: Int, kept: Int, flagged: List<Text> }

fn create(
  caller: SignedIn<Text>,
  request: Request,
  project: Str,
  text: Str,
  new: NewRevision,
) -> Response {
  verse = Verse(new.body)
  database.write(request, caller, (state, tx) => {
    reader = access.to_change(state, tx, project, :manage)
    notes.check_revision(state.text(reader, text), new.replaces)
    Created(revise(edit state, reader, text, verse)).respond()
  })
}

fn revise(edit state: State, reader: Reader, text: Str, take verse: Verse) -> Revised {
  project = reader.owner
  current = state.text(reader, text)
  before = state.verse(reader, text, current.revision)
  alignment = Alignment(before.canonical_characters(), verse.canonical_characters())

  revision = current.revision + 1
  state.texts.put((project, text), Private(project, PoemText { ..current, revision }))
  state.revisions.insert((project, text, revision), Private(project, verse))

  // Outer layers go first, so that the notes inside them are tested against what was kept.
  layers = state.layers_in(reader)
  var flagged = List<Text>(), kept = Map<Text, List<Span>>()
  for name in layers.keys()
      .sorted_by(name => state.depth(reader, name) else panic("layers form a tree")) {
    state.finished.remove((project, name, text))
    kept[name] = []
    containers = layers[name].nests_in.map(outer => copy kept[outer])
    for key in state.notes.all_with_key(it => it.sheet, (project, name, text)).keys() {
      var note = state.note(reader, key.1)

      // A note that's waiting for review stays in the revision where it was flagged.
      if note.flag is not none { continue }

      match alignment.fate(note.span, containers) {
        :kept(span) => note = Note { ..note, revision, span }
        :stranded(span) => note = Note { ..note, revision, span, flag: :stranded }
        :changed => note.flag = :changed
      }

      if note.flag is none { kept[name].push(note.span) } else { flagged.push(key.1) }
      state.notes.put(key, Private(project, note))
    }
  }

  Revised { revision, kept: kept.values().sum(spans => spans.size), flagged }
}
