// The checks and refusals that edits to notes share, whether they come one at a time or in a
// review.
import error
import unicode
import server/private_rows { Reader }
import server/saved_state { Tx }
import ./fields { Value }
import ./spans { Span }
import ./state { Layer, LayerBreach, Note, PoemText, State }

// Returns the name that goes on a request's new notes.
pub fn author_of(tx: Tx) -> Text { error.found(tx.members.get(tx.user_id)).name }

// Builds a new note, or refuses its layer, its values or its positions, in that order. `layers` is
// all of the project's, and `values` are normalized. It's left to the caller to test the span
// against the text and the other notes.
pub fn new_note(
  layers: Map<Text, Layer>,
  text: Str,
  revision: Int,
  author: Str,
  layer: Str,
  take values: Map<Text, Value>,
  positions: (Int, Int),
) -> Note {
  claim if succeeds {
    result.text == text
      and result.revision == revision
      and result.flag is none
      and layers.get(result.layer) is some(definition)
      and fields.fit(definition.fields, result.values)
  }

  name = unicode.nfc(layer)
  definition = layers.get(name) else fail unknown_layer()
  fields.check_values(definition.fields, values)
  Note { text, layer: name, revision, span: span_of(positions), values, author }
}

pub fn span_of(positions: (Int, Int)) -> Span {
  (start, end) = positions
  if Size.of(start) is some(from) and Size.of(end) is some(to) and from < to {
    return Span { start: from, end: to }
  }

  fail error.bad_request("start must be at least 0, and less than end", code: "bad_span")
}

// Call this after editing a layer, or adding to it, on a text. If it fails, the edit isn't saved.
pub fn check_spans(state: State, reader: Reader, layers: Map<Text, Layer>, layer: Str, text: Str) {
  proved require state.has_layers(reader.owner, layers)
  claim succeeds == state.sheet_is_sound(reader.owner, layer, text)

  found = state.first_breach(reader, layers, [copy layer], text) else return
  fail error_for(found, layer)
}

pub fn unknown_layer() -> error.Error {
  error.bad_request("the project has no layer with that name", code: "unknown_layer")
}

pub fn past_end() -> error.Error {
  error.bad_request("the span goes past the end of the text", code: "bad_span")
}

// Positions that were counted in an earlier revision could mean other characters now.
pub fn check_revision(text: PoemText, revision: Int) {
  if revision != text.revision {
    fail error.conflict("the text is at revision {text.revision}", code: "wrong_revision")
  }
}

pub fn error_for(found: LayerBreach, edited_layer: Str) -> error.Error {
  match found.breach {
    :past_end => past_end()
    :not_nested(_) if found.layer != edited_layer =>
      error.conflict("a note that nests in this one would be left outside", code: "has_nested")
    :not_nested(_) =>
      error.conflict("each note must be inside one of the outer layer's", code: "not_nested")
    :overlaps(_) => error.conflict("this layer's notes may not overlap", code: "overlaps")
    :leaves_gap(_) =>
      error.conflict("a finished layer must cover the whole text", code: "leaves_gap")
  }
}
