// The routes for notes. A note is a span of one text, in one layer, with values for its fields.
import error
import format
import json { Json }
import unicode
import server/http { Created, Reply, Request, Response, SignedIn }
import server/private_rows { Private, Reader }
import server/verbs { Verbs }
import ./access
import ./fields { Value }
import ./quotes { Target }
import ./rows { Listing, Paging }
import ./spans { Span }
import ./state {
  database, Flag, Layer, LayerBreach, Note, PoemText, State, with_nested, is_checked_edit,
  note_edit_is_sound,
}

pub fn add_routes(edit router: http.Router<Text>) {
  router.write("POST /projects/:project/texts/:text/notes", create)
  router.read("GET /projects/:project/texts/:text/notes", list)
  router.read("GET /projects/:project/notes/:note", show)
  router.write("PUT /projects/:project/notes/:note/span", move)
  router.write("PUT /projects/:project/notes/:note/fields", set_fields)
  router.write("DELETE /projects/:project/notes/:note", delete)
}

// `quote` is the characters from `start` up to `end`, in that `revision`.
pub data NoteView {
  id: Text,
  poem: Text,
  text: Text,
  language: Text,
  layer: Text,
  revision: Int,
  start: Int,
  end: Int,
  quote: Text,
  fields: Map<Text, Value>,
  author: Text,
  flag: Flag?,
  links: List<Text>,
}

pub NoteView is Json { writes_null = true }

pub fn view(state: State, reader: Reader, id: Str) -> NoteView {
  note = state.note(reader, id)
  text = state.text(reader, note.text)
  NoteView {
    id,
    poem: text.poem,
    text: note.text,
    language: text.language,
    layer: note.layer,
    revision: note.revision,
    start: note.span.start,
    end: note.span.end,
    quote: state.quote(reader, note),
    fields: note.values,
    author: note.author,
    flag: note.flag,
    links: state.links_of(reader, note.text, id),
  }
}

data NewNote is Json {
  layer: Text,
  revision: Int,
  target: format.Flat<Target>,
  fields: Map<Text, Value> = Map(),
}

fn create(
  caller: SignedIn<Text>,
  request: Request,
  project: Str,
  text: Str,
  new: NewNote,
) -> Response {
  name = unicode.nfc(new.layer)
  values = fields.normalized(new.fields)
  database.write(request, caller, (state, tx) => {
    reader = access.to_change(state, tx, project, :annotate)
    (start, end) = positions_of(state, reader, text, new.revision, new.target.value)
    layers = state.layers_in(reader)
    layer = layers.get(name) else fail unknown_layer()
    fields.check_values(layer.fields, values)

    id = tx.new_id()
    author = error.found(tx.members.get(tx.user_id)).name
    span = span_of(start, end)
    note = Note { text, layer: name, revision: new.revision, span, values, author }
    add(edit state, reader, layers, id, note)
    Created(view(state, reader, id)).respond()
  })
}

fn add(edit state: State, reader: Reader, layers: Map<Text, Layer>, id: Str, note: Note) {
  proved require state.has_layers(reader.owner, layers)
  proved require layers.get(note.layer) is some(layer) and fields.fit(layer.fields, note.values)
  proved require state.text_at(reader.owner, note.text)?.revision == note.revision
    and note.flag is none
  claim if succeeds and (old state).is_sound() { state.is_sound() }

  state.notes.insert((reader.owner, id), Private(reader.owner, note))
  check_spans(state, reader, layers, note.layer, note.text)
  prove if (old state).is_sound() and state.note_at(reader.owner, id) is some(saved) {
    state.note_is_sound(reader.owner, saved)
  }

  prove if (old state).is_sound() { is_checked_edit(old state, state, reader.owner, id) }
  proof note_edit_is_sound(old state, state, reader.owner, id)
}

data NewSpan is Json { revision: Int, target: format.Flat<Target> }

// This is also how a flagged note is reviewed.
fn move(
  caller: SignedIn<Text>,
  request: Request,
  project: Str,
  note: Str,
  new: NewSpan,
) -> Response {
  database.write(request, caller, (state, tx) => {
    reader = access.to_change(state, tx, project, :annotate)
    place(edit state, reader, note, new)
    http.json_of(200, view(state, reader, note))
  })
}

fn place(edit state: State, reader: Reader, id: Str, new: NewSpan) {
  claim if succeeds and (old state).is_sound() { state.is_sound() }

  current = state.note(reader, id)
  (start, end) = positions_of(state, reader, current.text, new.revision, new.target.value)
  span = span_of(start, end)
  moved = Note { ..current, revision: new.revision, span, flag: none }
  state.notes.put((reader.owner, id), Private(reader.owner, moved))
  check_former_place(state, reader, current)
  prove if (old state).is_sound() and state.note_at(reader.owner, id) is some(saved) {
    state.note_is_sound(reader.owner, saved)
  }

  prove if (old state).is_sound() { is_checked_edit(old state, state, reader.owner, id) }
  proof note_edit_is_sound(old state, state, reader.owner, id)
}

data NewValues is Json { fields: Map<Text, Value> }

fn set_fields(
  caller: SignedIn<Text>,
  request: Request,
  project: Str,
  note: Str,
  new: NewValues,
) -> Response {
  values = fields.normalized(new.fields)
  database.write(request, caller, (state, tx) => {
    reader = access.to_change(state, tx, project, :annotate)
    replace_values(edit state, reader, note, values)
    http.json_of(200, view(state, reader, note))
  })
}

fn replace_values(edit state: State, reader: Reader, id: Str, values: Map<Text, Value>) {
  claim if succeeds and (old state).is_sound() { state.is_sound() }

  current = state.note(reader, id)
  fields.check_values(state.layer(reader, current.layer).fields, values)
  state.notes.put((reader.owner, id), Private(reader.owner, Note { ..current, values }))
  prove if (old state).is_sound() and state.note_at(reader.owner, id) is some(saved) {
    state.note_is_sound(reader.owner, saved)
  }

  prove if (old state).is_sound() { is_checked_edit(old state, state, reader.owner, id) }
  proof note_edit_is_sound(old state, state, reader.owner, id)
}

fn delete(caller: SignedIn<Text>, request: Request, project: Str, note: Str) -> Response {
  database.write(request, caller, (state, tx) => {
    reader = access.to_change(state, tx, project, :annotate)
    remove(edit state, reader, note)
    http.empty(204)
  })
}

fn remove(edit state: State, reader: Reader, id: Str) {
  claim if succeeds and (old state).is_sound() { state.is_sound() }

  removed = state.note(reader, id)
  state.remove_note(reader, id)
  check_former_place(state, reader, removed)

  proof note_edit_is_sound(old state, state, reader.owner, id)
}

pub fn unknown_layer() -> error.Error {
  error.bad_request("the project has no layer with that name", code: "unknown_layer")
}

pub fn past_end() -> error.Error {
  error.bad_request("the span goes past the end of the text", code: "bad_span")
}

// Positions that were counted in an earlier revision could mean other characters now.
pub fn check_revision(text: PoemText, revision: Int) {
  if revision != text.revision {
    fail error.conflict("the text is at revision {text.revision}", code: "wrong_revision")
  }
}

// Checks the revision, and then returns the `start` and `end` that were sent, or the quote's.
fn positions_of(
  state: State,
  reader: Reader,
  text: Str,
  revision: Int,
  target: Target,
) -> (Int, Int) {
  check_revision(state.text(reader, text), revision)
  if target.positions() is some(sent) { return sent }
  quotes.locate([target], state.verse(reader, text, revision))[0].positions()
}

pub fn span_of(start: Int, end: Int) -> Span {
  if Size.of(start) is some(from) and Size.of(end) is some(to) and from < to {
    return Span { start: from, end: to }
  }

  fail error.bad_request("start must be at least 0, and less than end", code: "bad_span")
}

// Call this after editing a layer, or adding to it, on a text. If it fails, the edit isn't saved.
pub fn check_spans(state: State, reader: Reader, layers: Map<Text, Layer>, layer: Str, text: Str) {
  proved require state.has_layers(reader.owner, layers)
  claim succeeds == state.sheet_is_sound(reader.owner, layer, text)

  found = state.first_breach(reader, layers, [copy layer], text) else return
  fail error_for(found, layer)
}

// The same, after a note has been moved or deleted.
fn check_former_place(state: State, reader: Reader, note: Note) {
  claim every name: Text {
    if succeeds
        and (name == note.layer or state.layer_at(reader.owner, name)?.nests_in == note.layer) {
      state.sheet_is_sound(reader.owner, name, note.text)
    }
  }

  layers = state.layers_in(reader)
  found = state.first_breach(reader, layers, with_nested(layers, note.layer), note.text) else return
  fail error_for(found, note.layer)
}

pub fn error_for(found: LayerBreach, edited_layer: Str) -> error.Error {
  match found.breach {
    :past_end => past_end()
    :not_nested(_) if found.layer != edited_layer =>
      error.conflict("a note that nests in this one would be left outside", code: "has_nested")
    :not_nested(_) =>
      error.conflict("each note must be inside one of the outer layer's", code: "not_nested")
    :overlaps(_) => error.conflict("this layer's notes may not overlap", code: "overlaps")
    :leaves_gap(_) =>
      error.conflict("a finished layer must cover the whole text", code: "leaves_gap")
  }
}

fn list(
  caller: SignedIn<Text>,
  request: Request,
  project: Str,
  text: Str,
  paging: Paging,
) -> Listing<NoteView> {
  database.read(request, state => {
    reader = access.to_read(state, caller, project)
    _ = state.text(reader, text)
    notes = state.notes.all_with_key(it => it.text, (project, text))
    rows.listing(notes.page(paging.from, paging.limit, ((_, id), _) => view(state, reader, id)))
  })
}

fn show(caller: SignedIn<Text>, request: Request, project: Str, note: Str) -> NoteView {
  database.read(request, state => view(state, access.to_read(state, caller, project), note))
}
