// How a note is shown in a reply, whichever route sends it.
import json { Json }
import server/private_rows { Reader }
import ./fields { Value }
import ./state { Flag, State }

// `quote` is the characters from `start` up to `end`, in that `revision`.
pub data NoteView {
  id: Text,
  poem: Text,
  text: Text,
  language: Text,
  layer: Text,
  revision: Int,
  start: Int,
  end: Int,
  quote: Text,
  fields: Map<Text, Value>,
  author: Text,
  flag: Flag?,
  links: List<Text>,
}

pub NoteView is Json { writes_null = true }

pub fn NoteView.new(state: State, reader: Reader, id: Str) -> NoteView {
  note = state.note(reader, id)
  text = state.text(reader, note.text)
  NoteView {
    id,
    poem: text.poem,
    text: note.text,
    language: text.language,
    layer: note.layer,
    revision: note.revision,
    start: note.span.start,
    end: note.span.end,
    quote: state.quote(reader, note),
    fields: note.values,
    author: note.author,
    flag: note.flag,
    links: state.links_of(reader, note.text, id),
  }
}
