// The routes for notes. A note is a span of one text, in one layer, with values for its fields.
import format
import json { Json }
import server/http { Created, Reply, Request, Response, SignedIn }
import server/private_rows { Private, Reader }
import server/verbs { Verbs }
import ./access
import ./edits
import ./fields { Value }
import ./note_view { NoteView }
import ./quotes { Target }
import ./rows { Listing, Paging }
import ./state { database, Layer, Note, State, with_nested, is_checked_edit, note_edit_is_sound }

pub fn add_routes(edit router: http.Router<Text>) {
  router.write("POST /projects/:project/texts/:text/notes", create)
  router.read("GET /projects/:project/texts/:text/notes", list)
  router.read("GET /projects/:project/notes/:note", show)
  router.write("PUT /projects/:project/notes/:note/span", move)
  router.write("PUT /projects/:project/notes/:note/fields", set_fields)
  router.write("DELETE /projects/:project/notes/:note", delete)
}

data NewNote is Json {
  layer: Text,
  revision: Int,
  target: format.Flat<Target>,
  fields: Map<Text, Value> = Map(),
}

fn create(
  caller: SignedIn<Text>,
  request: Request,
  project: Str,
  text: Str,
  new: NewNote,
) -> Response {
  values = fields.normalized(new.fields)
  database.write(request, caller, (state, tx) => {
    reader = access.to_change(state, tx, project, :annotate)
    positions = find_target(state, reader, text, new.revision, new.target.value)
    (layers, author) = (state.layers_in(reader), edits.author_of(tx))
    note = edits.new_note(layers, text, new.revision, author, new.layer, values, positions)
    id = tx.new_id()
    add(edit state, reader, layers, id, note)
    Created(NoteView(state, reader, id)).respond()
  })
}

fn add(edit state: State, reader: Reader, layers: Map<Text, Layer>, id: Str, note: Note) {
  proved require state.has_layers(reader.owner, layers)
  proved require layers.get(note.layer) is some(layer) and fields.fit(layer.fields, note.values)
  proved require state.text_at(reader.owner, note.text)?.revision == note.revision
    and note.flag is none
  claim if succeeds and (old state).is_sound() { state.is_sound() }

  state.notes.insert((reader.owner, id), Private(reader.owner, note))
  edits.check_spans(state, reader, layers, note.layer, note.text)
  prove if (old state).is_sound() and state.note_at(reader.owner, id) is some(saved) {
    state.note_is_sound(reader.owner, saved)
  }

  prove if (old state).is_sound() { is_checked_edit(old state, state, reader.owner, id) }
  proof note_edit_is_sound(old state, state, reader.owner, id)
}

data NewSpan is Json { revision: Int, target: format.Flat<Target> }

// This is also how a flagged note is reviewed.
fn move(
  caller: SignedIn<Text>,
  request: Request,
  project: Str,
  note: Str,
  new: NewSpan,
) -> Response {
  database.write(request, caller, (state, tx) => {
    reader = access.to_change(state, tx, project, :annotate)
    replace_span(edit state, reader, note, new)
    http.json_of(200, NoteView(state, reader, note))
  })
}

fn replace_span(edit state: State, reader: Reader, id: Str, new: NewSpan) {
  claim if succeeds and (old state).is_sound() { state.is_sound() }

  current = state.note(reader, id)
  span = edits.span_of(find_target(state, reader, current.text, new.revision, new.target.value))
  moved = Note { ..current, revision: new.revision, span, flag: none }
  state.notes.put((reader.owner, id), Private(reader.owner, moved))
  check_former_place(state, reader, current)
  prove if (old state).is_sound() and state.note_at(reader.owner, id) is some(saved) {
    state.note_is_sound(reader.owner, saved)
  }

  prove if (old state).is_sound() { is_checked_edit(old state, state, reader.owner, id) }
  proof note_edit_is_sound(old state, state, reader.owner, id)
}

data NewValues is Json { fields: Map<Text, Value> }

fn set_fields(
  caller: SignedIn<Text>,
  request: Request,
  project: Str,
  note: Str,
  new: NewValues,
) -> Response {
  values = fields.normalized(new.fields)
  database.write(request, caller, (state, tx) => {
    reader = access.to_change(state, tx, project, :annotate)
    replace_values(edit state, reader, note, values)
    http.json_of(200, NoteView(state, reader, note))
  })
}

fn replace_values(edit state: State, reader: Reader, id: Str, values: Map<Text, Value>) {
  claim if succeeds and (old state).is_sound() { state.is_sound() }

  current = state.note(reader, id)
  fields.check_values(state.layer(reader, current.layer).fields, values)
  state.notes.put((reader.owner, id), Private(reader.owner, Note { ..current, values }))
  prove if (old state).is_sound() and state.note_at(reader.owner, id) is some(saved) {
    state.note_is_sound(reader.owner, saved)
  }

  prove if (old state).is_sound() { is_checked_edit(old state, state, reader.owner, id) }
  proof note_edit_is_sound(old state, state, reader.owner, id)
}

fn delete(caller: SignedIn<Text>, request: Request, project: Str, note: Str) -> Response {
  database.write(request, caller, (state, tx) => {
    reader = access.to_change(state, tx, project, :annotate)
    remove(edit state, reader, note)
    http.empty(204)
  })
}

fn remove(edit state: State, reader: Reader, id: Str) {
  claim if succeeds and (old state).is_sound() { state.is_sound() }

  removed = state.note(reader, id)
  state.remove_note(reader, id)
  check_former_place(state, reader, removed)

  proof note_edit_is_sound(old state, state, reader.owner, id)
}

// Checks the revision, and then returns the `start` and `end` that were sent, or the quote's.
fn find_target(
  state: State,
  reader: Reader,
  text: Str,
  revision: Int,
  target: Target,
) -> (Int, Int) {
  edits.check_revision(state.text(reader, text), revision)
  if target.positions() is some(sent) { return sent }
  quotes.locate([target], state.verse(reader, text, revision))[0].positions()
}

// Like edits.check_spans, after a note has been moved or deleted. That can also leave the notes
// that nested in it outside.
fn check_former_place(state: State, reader: Reader, note: Note) {
  claim every name: Text {
    if succeeds
        and (name == note.layer or state.layer_at(reader.owner, name)?.nests_in == note.layer) {
      state.sheet_is_sound(reader.owner, name, note.text)
    }
  }

  layers = state.layers_in(reader)
  found = state.first_breach(reader, layers, with_nested(layers, note.layer), note.text) else return
  fail edits.error_for(found, note.layer)
}

fn list(
  caller: SignedIn<Text>,
  request: Request,
  project: Str,
  text: Str,
  paging: Paging,
) -> Listing<NoteView> {
  database.read(request, state => {
    reader = access.to_read(state, caller, project)
    _ = state.text(reader, text)
    notes = state.notes.all_with_key(it => it.text, (project, text))
    rows.listing(notes.page(paging.from, paging.limit, ((_, id), _) => NoteView(state, reader, id)))
  })
}

fn show(caller: SignedIn<Text>, request: Request, project: Str, note: Str) -> NoteView {
  database.read(request, state => NoteView(state, access.to_read(state, caller, project), note))
}
