// What a review does with a text's stored notes.
import error
import server/private_rows { Reader }
import ./spans { Span }
import ./state { Note, State }
import ./suggestions { Suggestion }

// Returns, by id, the suggestions of those notes that are flagged and have one. It fails with 404
// if one isn't this text's.
pub fn suggestions_for(
  state: State,
  reader: Reader,
  text: Str,
  ids: [Text],
) -> Map<Text, Suggestion> {
  // Comparing two revisions is the slow part, so it's done once for all the notes in each.
  var by_revision = Map<Int, List<(Text, Span)>>()
  for id in ids {
    note = note_on(state, reader, text, id)
    if note.flag is not none {
      by_revision.get_or_insert(note.revision, []).push((id, note.span))
    }
  }

  latest = state.verse(reader, text, state.text(reader, text).revision)
  var offered = Map<Text, Suggestion>()
  for revision, flagged in by_revision {
    spans = flagged.map(note => note.1)
    for at, found in suggestions.for_spans(spans, state.verse(reader, text, revision), latest) {
      offered[flagged[at].0] = found else continue
    }
  }

  offered
}

fn note_on(state: State, reader: Reader, text: Str, id: Str) -> Note {
  note = state.note(reader, id)
  if note.text != text { fail error.not_found() }
  note
}
