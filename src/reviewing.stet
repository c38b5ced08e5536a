// What a review does with a text's stored notes.
import error
import json { Json }
import unicode
import server/private_rows { Private, Reader }
import server/saved_state { Tx }
import ./carrying
import ./fields { Value }
import ./notes
import ./rows
import ./spans { Span }
import ./state { Layer, Note, State }
import ./suggestions { Suggestion }

// Every position is in that `revision`, which has to be the latest.
pub data Review is Json {
  revision: Int,
  accept: List<Text> = [],
  place: List<Placing> = [],
  add: List<Addition> = [],
  delete: List<Text> = [],
  accept_unchanged: Bool = false,
}

pub data Placing { note: Text, start: Int, end: Int }
pub data Addition { layer: Text, start: Int, end: Int, fields: Map<Text, Value> = Map() }

// Returns the suggestions that a review may accept. They stay right until the next revision, since
// nothing else flags a note, or moves one that's still flagged.
pub fn offers_for(
  state: State,
  reader: Reader,
  text: Str,
  review: Review,
) -> Map<Text, Suggestion> {
  check_names(state, reader, text, review)
  var ids = copy review.accept
  if review.accept_unchanged { ids = flagged_on(state, reader, text) }
  if ids.is_empty() { Map() } else { suggestions_for(state, reader, text, ids) }
}

// Makes all of a review's edits, and only then tests the layers' rules. It returns the new notes'
// ids. If it fails, none of the edits are saved.
pub fn apply(
  edit state: State,
  edit tx: Tx,
  reader: Reader,
  text: Str,
  review: Review,
  offered: Map<Text, Suggestion>,
) -> List<Text> {
  check_names(state, reader, text, review)
  size = state.verse(reader, text, review.revision).size()
  layers = state.layers_in(reader)

  for id in review.delete { state.remove_note(reader, id) }
  for id in review.accept {
    if state.note(reader, id).flag is none { fail no_suggestion() }
    place(edit state, reader, id, review.revision, (offered.get(id) else fail no_suggestion()).span)
  }

  for placing in review.place {
    place(
      edit state,
      reader,
      placing.note,
      review.revision,
      span_within(size, placing.start, placing.end),
    )
  }

  author = error.found(tx.members.get(tx.user_id)).name
  var added = List<Text>()
  for new in review.add {
    (layer, values) = (unicode.nfc(new.layer), fields.normalized(new.fields))
    fields.check_values((layers.get(layer) else fail notes.unknown_layer()).fields, values)
    span = span_within(size, new.start, new.end)
    note = Note { text, layer, revision: review.revision, span, values, author }
    id = tx.new_id()
    state.notes.insert((reader.owner, id), Private(reader.owner, note))
    added.push(id)
  }

  names = carrying.outer_first(state, reader, layers)
  if review.accept_unchanged {
    for name in names {
      accept_unchanged(edit state, reader, name, layers[name], text, review.revision, offered)
    }
  }

  check_layers(state, reader, layers, names, text)
  added
}

// A review has to name the text's latest revision, and only its notes, each at most once.
fn check_names(state: State, reader: Reader, text: Str, review: Review) {
  current = state.text(reader, text)
  ids = review.accept + review.place.map(placing => copy placing.note) + review.delete
  if Set.of(ids).size < ids.size {
    fail error.bad_request("a review may name each note only once", code: "repeated_note")
  }

  for id in ids { _ = note_on(state, reader, text, id) }
  notes.check_revision(current, review.revision)
}

fn no_suggestion() -> error.Error {
  error.conflict("only a flagged note that has a suggestion can be accepted", code: "no_suggestion")
}

fn span_within(size: Size, start: Int, end: Int) -> Span {
  span = notes.span_of(start, end)
  if span.end > size { fail notes.past_end() }
  span
}

fn place(edit state: State, reader: Reader, id: Str, revision: Int, span: Span) {
  placed = Note { ..state.note(reader, id), revision, span, flag: none }
  state.notes.put((reader.owner, id), Private(reader.owner, placed))
}

// Accepts each of a layer's flagged notes that's offered its own characters, if it fits there.
fn accept_unchanged(
  edit state: State,
  reader: Reader,
  name: Str,
  layer: Layer,
  text: Str,
  revision: Int,
  offered: Map<Text, Suggestion>,
) {
  flagged = state.notes.all_with_key(it => it.flagged, (reader.owner, name, text)).keys()
  if flagged.is_empty() { return }

  containers = layer.nests_in.map(outer => state.spans(reader, outer, text))
  var placed = state.spans(reader, name, text)
  for (_, id) in flagged {
    Suggestion { kind, span } = offered.get(id) else continue
    if kind is not :same | :moved { continue }
    if containers is some(outers) and not outers.any(outer => outer.contains(span)) { continue }
    if not layer.may_overlap and placed.any(other => other.overlaps(span)) { continue }
    place(edit state, reader, id, revision, span)
    placed.push(span)
  }
}

// The layer's name goes in a sentence for the caller alone, since an error's reason is logged.
fn check_layers(state: State, reader: Reader, layers: Map<Text, Layer>, names: [Text], text: Str) {
  found = state.first_breach(reader, layers, names, text) else return
  problem = notes.error_for(found, found.layer)
  :not_nested(span) | :overlaps(span) | :leaves_gap(span) = found.breach else fail problem
  values: List<(Text, Text)> = [
    ("layer", found.layer),
    ("start", "{span.start}"),
    ("end", "{span.end}"),
  ]

  fail error.with_sentence(problem, `{layer}, at {start} to {end}`, values)
}

// Returns the ids of a text's flagged notes, oldest first.
pub fn flagged_on(state: State, reader: Reader, text: Str) -> List<Text> {
  var ids = List<Text>()
  for row in state.notes.all_with_key(it => it.text, (reader.owner, text)) {
    if rows.open(reader, row.value()).flag is not none { ids.push(row.key().1) }
  }

  ids
}

// Returns, by id, the suggestions of those notes that are flagged and have one. It fails with 404
// if one isn't this text's.
pub fn suggestions_for(
  state: State,
  reader: Reader,
  text: Str,
  ids: [Text],
) -> Map<Text, Suggestion> {
  // Comparing two revisions is the slow part, so it's done once for all the notes in each.
  var by_revision = Map<Int, List<(Text, Span)>>()
  for id in ids {
    note = note_on(state, reader, text, id)
    if note.flag is not none {
      by_revision.get_or_insert(note.revision, []).push((id, note.span))
    }
  }

  latest = state.verse(reader, text, state.text(reader, text).revision)
  var offered = Map<Text, Suggestion>()
  for revision, flagged in by_revision {
    spans = flagged.map(note => note.1)
    for at, found in suggestions.for_spans(spans, state.verse(reader, text, revision), latest) {
      offered[flagged[at].0] = found else continue
    }
  }

  offered
}

fn note_on(state: State, reader: Reader, text: Str, id: Str) -> Note {
  note = state.note(reader, id)
  if note.text != text { fail error.not_found() }
  note
}
