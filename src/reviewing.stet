// What a review does with a text's stored notes.
import error
import format
import json { Json }
import server/private_rows { Private, Reader }
import server/saved_state { Tx }
import ./carrying
import ./edits
import ./fields { Value }
import ./quotes { Lookup, Target }
import ./rows
import ./spans { Span }
import ./state { Layer, Note, only_edits_text, State, text_edit_is_sound }
import ./suggestions { Suggestion }

// Every position and quote is in that `revision`, which has to be the latest.
pub data Review is Json {
  revision: Int,
  accept: List<Text> = [],
  place: List<Placing> = [],
  add: List<Addition> = [],
  delete: List<Text> = [],
  accept_unchanged: Bool = false,
}

pub data Placing { note: Text, target: format.Flat<Target> }
pub data Addition { layer: Text, target: format.Flat<Target>, fields: Map<Text, Value> = Map() }

// The slow parts of a review, which can be worked out before it's saved. `placings` and `additions`
// have an item for each entry in `place` and in `add`. Those stay right, since a revision never
// changes.
pub data Prepared {
  placings: List<Lookup>,
  additions: List<Lookup>,
  offered: Map<Text, Suggestion>,
}

pub fn prepare(state: State, reader: Reader, text: Str, review: Review) -> Prepared {
  check_notes_and_revision(state, reader, text, review)

  // Both lists are looked for together, so that the text is read once for each quote.
  targets =
    review.place.map(it => copy it.target.value) + review.add.map(it => copy it.target.value)
  var placings = quotes.locate(targets, state.verse(reader, text, review.revision))
  additions = placings.split_off(review.place.size)
  Prepared { placings, additions, offered: offers_for(state, reader, text, review) }
}

// Returns the suggestions that a review may accept. They stay right until the next revision, since
// nothing else flags a note, or moves one that's still flagged.
fn offers_for(state: State, reader: Reader, text: Str, review: Review) -> Map<Text, Suggestion> {
  claim if succeeds { are_harmless(result, state, reader.owner, text) }

  var ids = copy review.accept
  if review.accept_unchanged { ids = flagged_on(state, reader, text) }
  if ids.is_empty() { Map() } else { suggestions_for(state, reader, text, ids) }
}

// Makes all of a review's edits, and only then tests the layers' rules. It returns the new notes'
// ids. If it fails, none of the edits are saved.
pub fn apply(
  edit state: State,
  edit tx: Tx,
  reader: Reader,
  text: Str,
  review: Review,
  prepared: Prepared,
) -> List<Text> {
  spec project = reader.owner
  spec before = old state
  claim if succeeds {
    identical(state, State { ..before, notes: state.notes, links: state.links })
  }

  claim if succeeds { only_edits_text(before, state, project, text) }
  claim if succeeds { keeps_links(before, state, project, review.delete) }
  claim if succeeds and before.is_sound() { state.is_sound() }

  // A note that isn't deleted changes only in its place and its flag. If the review doesn't name
  // it, that takes `accept_unchanged`, and a suggestion that isn't a guess.
  claim every id: Text {
    if succeeds and before.note_at(project, id) is some(was) and not review.delete.has(id) {
      state.note_at(project, id) is some(now)
        and (identical(now, was)
          or (is_placed(was, now, review.revision)
            and (review.moves_by_name(id)
              or (review.accept_unchanged and is_unchanged(prepared.offered, id, now)))))
    }
  }

  check_notes_and_revision(state, reader, text, review)
  placings = check_quotes(prepared.placings, "place")
  additions = check_quotes(prepared.additions, "add")
  size = state.verse(reader, text, review.revision).size()
  layers = state.layers_in(reader)
  outer_first = carrying.outer_first(state, reader, layers)

  place_named(edit state, reader, text, size, review, placings, prepared.offered)
  added = add_notes(edit state, edit tx, reader, text, size, layers, review, additions)
  delete_notes(edit state, reader, text, review.delete)
  if review.accept_unchanged {
    accept_unchanged(
      edit state,
      reader,
      text,
      review.revision,
      layers,
      outer_first,
      prepared.offered,
    )
  }

  check_layers(state, reader, layers, outer_first, text)
  prove only_edits_text(before, state, project, text)
  prove every id: Text {
    if before.is_sound() and state.note_at(project, id) is some(note) {
      state.note_is_sound(project, note)
    }
  }

  proof text_edit_is_sound(before, state, project, text)
  added
}

spec fn Review.moves_by_name(self, id: Str) -> Bool {
  @accept.has(id) or any placing in @place { placing.note == id }
}

spec fn is_placed(was: Note, now: Note, revision: Int) -> Bool {
  identical(now, Note { ..was, revision, span: now.span, flag: none })
}

spec fn is_unchanged(offered: Map<Text, Suggestion>, id: Str, now: Note) -> Bool {
  offered.get(id) is some(found) and found.kind is not :reworded and found.span == now.span
}

// Whether no link has changed but those of these notes.
spec fn keeps_links(before: State, after: State, project: Str, deleted: [Text]) -> Bool {
  every key: (Text, Text, Text, Text) {
    (key.0 == project and (deleted.has(key.2) or deleted.has(key.3)))
      or identical(after.links.row(key), before.links.row(key))
  }
}

// Whether nothing has changed but that some of a text's notes were placed, each as it `may_be`.
spec fn only_places(
  before: State,
  after: State,
  project: Str,
  text: Str,
  revision: Int,
  may_be: fn(Text, Note) -> Bool,
) -> Bool {
  identical(after, State { ..before, notes: after.notes }) and every key: (Text, Text) {
    identical(after.notes.row(key), before.notes.row(key))
      or (key.0 == project
        and before.note_at(project, key.1) is some(was)
        and after.note_at(project, key.1) is some(now)
        and was.text == text
        and is_placed(was, now, revision)
        and may_be(key.1, now))
  }
}

// A review has to name only this text's notes, each at most once, and then its latest revision.
fn check_notes_and_revision(state: State, reader: Reader, text: Str, review: Review) {
  claim if succeeds {
    state.text_at(reader.owner, text)?.revision == review.revision
  }

  current = state.text(reader, text)
  ids = review.accept + review.place.map(placing => copy placing.note) + review.delete
  if Set.of(ids).size < ids.size {
    fail error.bad_request("a review may name each note only once", code: "repeated_note")
  }

  for id in ids { _ = note_on(state, reader, text, id) }
  edits.check_revision(current, review.revision)
}

fn no_suggestion() -> error.Error {
  error.conflict("only a flagged note that has a suggestion can be accepted", code: "no_suggestion")
}

// Returns the `start` and `end` of each entry in one of a review's lists, or refuses the first one
// whose quote has no place.
fn check_quotes(lookups: [Lookup], list: Str) -> List<(Int, Int)> {
  List.filled_by(lookups.size, i => {
    lookups[i].positions() catch refusal { fail error.with_field(refusal, "{list}[{i}]") }
  })
}

fn check_end(span: Span, size: Size) {
  if span.end > size { fail edits.past_end() }
}

fn place_named(
  edit state: State,
  reader: Reader,
  text: Str,
  size: Size,
  review: Review,
  positions: [(Int, Int)],
  offered: Map<Text, Suggestion>,
) {
  claim if succeeds {
    only_places(
      old state,
      state,
      reader.owner,
      text,
      review.revision,
      (id, _) => review.moves_by_name(id),
    )
  }

  for id in review.accept {
    if state.note(reader, id).flag is none { fail no_suggestion() }
    suggestion = offered.get(id) else fail no_suggestion()
    put_at(edit state, reader, text, id, review.revision, suggestion.span)
  }

  for i, placing in review.place {
    span = edits.span_of(positions[i])
    check_end(span, size)
    put_at(edit state, reader, text, placing.note, review.revision, span)
  }
}

fn put_at(edit state: State, reader: Reader, text: Str, id: Str, revision: Int, span: Span) {
  claim if succeeds {
    only_places(
      old state,
      state,
      reader.owner,
      text,
      revision,
      (other, now) => other == id and now.span == span,
    )
  }

  placed = Note { ..note_on(state, reader, text, id), revision, span, flag: none }
  state.notes.put((reader.owner, id), Private(reader.owner, placed))
}

fn add_notes(
  edit state: State,
  edit tx: Tx,
  reader: Reader,
  text: Str,
  size: Size,
  layers: Map<Text, Layer>,
  review: Review,
  positions: [(Int, Int)],
) -> List<Text> {
  claim identical(state, State { ..old state, notes: state.notes })
  claim if succeeds {
    only_adds(old state, state, reader.owner, text, review.revision, layers)
  }

  author = edits.author_of(tx)
  var added = List<Text>()
  for i, new in review.add {
    invariant only_adds(old state, state, reader.owner, text, review.revision, layers)

    values = fields.normalized(new.fields)
    note = edits.new_note(layers, text, review.revision, author, new.layer, values, positions[i])
    check_end(note.span, size)
    id = tx.new_id()
    state.notes.insert((reader.owner, id), Private(reader.owner, note))
    added.push(id)
  }

  added
}

spec fn only_adds(
  before: State,
  after: State,
  project: Str,
  text: Str,
  revision: Int,
  layers: Map<Text, Layer>,
) -> Bool {
  every key: (Text, Text) {
    identical(after.notes.row(key), before.notes.row(key))
      or (key.0 == project
        and before.notes.row(key) is none
        and after.note_at(project, key.1) is some(note)
        and note.text == text
        and note.revision == revision
        and note.flag is none
        and layers.get(note.layer) is some(layer)
        and fields.fit(layer.fields, note.values))
  }
}

fn delete_notes(edit state: State, reader: Reader, text: Str, ids: [Text]) {
  claim identical(state, State { ..old state, notes: state.notes, links: state.links })
  claim if succeeds { only_deletes(old state, state, reader.owner, text, ids) }

  for id in ids {
    _ = note_on(state, reader, text, id)
    state.remove_note(reader, id)
  }
}

spec fn only_deletes(before: State, after: State, project: Str, text: Str, ids: [Text]) -> Bool {
  keeps_links(before, after, project, ids) and every key: (Text, Text) {
    identical(after.notes.row(key), before.notes.row(key))
      or (key.0 == project
        and ids.has(key.1)
        and before.note_at(project, key.1)?.text == text
        and after.notes.row(key) is none)
  }
}

// Accepts each flagged note that's offered its own characters, if it fits there. It takes the
// layers in the order of `layer_names`.
fn accept_unchanged(
  edit state: State,
  reader: Reader,
  text: Str,
  revision: Int,
  layers: Map<Text, Layer>,
  layer_names: [Text],
  offered: Map<Text, Suggestion>,
) {
  spec project = reader.owner
  claim if succeeds {
    only_places(
      old state,
      state,
      project,
      text,
      revision,
      (id, now) => is_unchanged(offered, id, now),
    )
  }

  for name in layer_names {
    flagged = state.notes.all_with_key(it => it.flagged, (reader.owner, name, text)).keys()
    if flagged.is_empty() { continue }

    layer = layers[name]
    containers = layer.nests_in.map(outer => state.spans(reader, outer, text))
    var placed = state.spans(reader, name, text)
    for key in flagged {
      Suggestion { kind, span } = offered.get(key.1) else continue
      if kind is not :same | :moved { continue }
      if containers is some(outers) and not outers.any(outer => outer.contains(span)) { continue }
      if not layer.may_overlap and placed.any(other => other.overlaps(span)) { continue }
      put_at(edit state, reader, text, key.1, revision, span)
      placed.push(span)
    }
  }
}

// The layer's name goes in a sentence for the caller alone, since an error's reason is logged.
fn check_layers(
  state: State,
  reader: Reader,
  layers: Map<Text, Layer>,
  layer_names: [Text],
  text: Str,
) {
  proved require state.has_layers(reader.owner, layers)
  claim succeeds == every name in layer_names { state.sheet_is_sound(reader.owner, name, text) }

  found = state.first_breach(reader, layers, layer_names, text) else return
  problem = edits.error_for(found, found.layer)
  :not_nested(span) | :overlaps(span) | :leaves_gap(span) = found.breach else fail problem
  values: List<(Text, Text)> = [
    ("layer", found.layer),
    ("start", "{span.start}"),
    ("end", "{span.end}"),
  ]

  fail error.with_sentence(problem, `{layer}, at {start} to {end}`, values)
}

// Returns the ids of a text's flagged notes, oldest first.
pub fn flagged_on(state: State, reader: Reader, text: Str) -> List<Text> {
  var ids = List<Text>()
  for row in state.notes.all_with_key(it => it.text, (reader.owner, text)) {
    if rows.open(reader, row.value()).flag is not none { ids.push(row.key().1) }
  }

  ids
}

// Returns, by id, the suggestions of those notes that are flagged and have one. It fails with 404
// if one isn't this text's.
pub fn suggestions_for(
  state: State,
  reader: Reader,
  text: Str,
  ids: [Text],
) -> Map<Text, Suggestion> {
  claim if succeeds { are_harmless(result, state, reader.owner, text) }

  // Comparing two revisions is the slow part, so it's done once for all the notes in each.
  var by_revision = Map<Int, List<(Text, Span)>>()
  for id in ids {
    invariant are_grouped(by_revision, state, reader.owner)

    note = note_on(state, reader, text, id)
    if note.flag is not none {
      by_revision.get_or_insert(note.revision, []).push((id, note.span))
    }
  }

  latest = state.verse(reader, text, state.text(reader, text).revision)
  var offered = Map<Text, Suggestion>()
  for revision, flagged in by_revision {
    invariant are_harmless(offered, state, reader.owner, text)

    spans = flagged.map(note => note.1)
    for at, found in suggestions.for_spans(spans, state.verse(reader, text, revision), latest) {
      offered[flagged[at].0] = found else continue
    }
  }

  offered
}

spec fn are_grouped(by_revision: Map<Int, List<(Text, Span)>>, state: State, project: Str) -> Bool {
  every revision, flagged in by_revision {
    every entry in flagged {
      state.note_at(project, entry.0) is some(note)
        and note.revision == revision
        and note.span == entry.1
    }
  }
}

// Rules 10 and 11, for each stored note that has a suggestion.
spec fn are_harmless(
  offered: Map<Text, Suggestion>,
  state: State,
  project: Str,
  text: Str,
) -> Bool {
  every id, found in offered {
    state.note_at(project, id) is some(note)
      and state.verse_at(project, text, note.revision) is some(own)
      and state.latest_at(project, text) is some(latest)
      and found.is_harmless(own, note.span, latest)
  }
}

fn note_on(state: State, reader: Reader, text: Str, id: Str) -> Note {
  claim if succeeds {
    identical(state.note_at(reader.owner, id), some(result)) and result.text == text
  }

  note = state.note(reader, id)
  if note.text != text { fail error.not_found() }
  note
}
