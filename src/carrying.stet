// Takes a text's stored notes to its next revision, a layer at a time.
import json { Json }
import server/private_rows { Private, Reader }
import ./alignment { Alignment }
import ./spans { Span }
import ./state { Layer, Note, State }

// The way from a text's latest revision to its next, whose number is `revision`.
pub data Change { alignment: Alignment, revision: Int }

// `flagged` has the ids of the notes that this revision flagged.
pub data Revised is Json { revision: Int, kept: Int, flagged: List<Text> }

// Carries or flags each of a text's notes, and reopens its layers.
pub fn carry_notes(edit state: State, reader: Reader, text: Str, change: Change) -> Revised {
  spec project = reader.owner
  spec before = old state
  claim identical(state, State { ..before, notes: state.notes, finished: state.finished })
  claim if succeeds {
    only_edits(before, state, project, text, name => before.layer_at(project, name) is not none)
  }

  // A note that keeps its characters is flagged only if it has nothing left to nest in.
  claim every id: Text {
    if succeeds
        and before.placed_at(project, text, id) is some(was)
        and state.layer_at(project, was.layer) is some(layer) {
      state.note_at(project, id) is some(now)
        and change.carries(was, now)
        and (now.flag == :changed
          or (now.flag is none) == state.is_nested(project, layer, text, now.span))
    }
  }

  layers = state.layers_in(reader)
  names = outer_first(state, reader, layers)
  var flagged = List<Text>(), kept = Map<Text, List<Span>>()
  for done, name in names {
    invariant every other: Text { kept.has(other) == names[..done].has(other) }
    invariant only_edits(before, state, project, text, other => kept.has(other))
    invariant every other: Text {
      if kept.get(other) is some(spans) { state.has_spans(project, other, text, spans) }
    }

    invariant every other: Text {
      if kept.has(other) and layers.get(other)?.nests_in is some(outer) { kept.has(outer) }
    }

    invariant every id: Text {
      if before.placed_at(project, text, id) is some(was) and kept.has(was.layer) {
        state.note_at(project, id) is some(now)
          and now.layer == was.layer
          and now.text == text
          and change.carries(was, now)
          and is_rightly_stranded(now, containers_in(kept, layers[was.layer]))
      }
    }

    prove not kept.has(name)
    state.finished.remove((reader.owner, name, text))
    containers = layers[name].nests_in.map(outer => copy kept[outer])
    kept[name] = carry_layer(edit state, reader, name, text, change, containers, edit flagged)
  }

  Revised { revision: change.revision, kept: kept.values().sum(spans => spans.size), flagged }
}

// Whether the layers that are done have been reopened on this text, and no note has changed but
// the unflagged ones that they have there.
pub spec fn only_edits(
  before: State,
  after: State,
  project: Str,
  text: Str,
  is_done: fn(Text) -> Bool,
) -> Bool {
  (every key: (Text, Text) {
    (key.0 == project
        and before.placed_at(project, text, key.1) is some(was)
        and is_done(was.layer))
      or identical(after.notes.row(key), before.notes.row(key))
  })
    and every key: (Text, Text, Text) {
      if key.0 == project and key.2 == text and is_done(key.1) {
        after.finished.row(key) is none
      } else {
        identical(after.finished.row(key), before.finished.row(key))
      }
    }
}

spec fn containers_in(kept: Map<Text, List<Span>>, layer: Layer) -> [Span]? {
  try kept.get(try layer.nests_in)
}

// Outer layers go first, so that the notes inside them are tested against what was kept.
pub fn outer_first(state: State, reader: Reader, layers: Map<Text, Layer>) -> List<Text> {
  claim every name: Text { result.has(name) == layers.has(name) }
  claim every later in 0..result.size {
    every earlier in 0..later { result[earlier] != result[later] }
  }

  layers.keys().sorted_by(name => state.depth(reader, name) else panic("layers form a tree"))
}

// Returns the spans of the notes that were kept, and adds the ids of the others to `flagged`.
fn carry_layer(
  edit state: State,
  reader: Reader,
  layer: Str,
  text: Str,
  change: Change,
  containers: [Span]?,
  edit flagged: List<Text>,
) -> List<Span> {
  spec project = reader.owner
  spec before = old state
  claim identical(state, State { ..before, notes: state.notes })
  claim only_edits_layer(before, state, project, layer, text)
  claim if succeeds { state.has_spans(project, layer, text, result) }
  claim every id: Text {
    if succeeds and before.span_at(project, layer, text, id) is not none {
      is_carried(before.note_at(project, id), state.note_at(project, id), change, containers)
    }
  }

  var kept = List<Span>()
  keys = state.notes.all_with_key(it => it.sheet, (reader.owner, layer, text)).keys()
  prove every key in keys {
    key.0 == project
      and if state.note_at(key.0, key.1) is some(note) { note.layer == layer and note.text == text }
  }

  prove every id: Text {
    if state.span_at(project, layer, text, id) is not none { keys.has((project, id)) }
  }

  prove every later in 0..keys.size {
    every earlier in 0..later { keys[earlier] != keys[later] }
  }

  for done, key in keys {
    invariant only_edits_layer(before, state, project, layer, text)
    invariant every i in done..keys.size {
      identical(state.notes.row(keys[i]), before.notes.row(keys[i]))
    }

    invariant every i in 0..done {
      if before.span_at(project, layer, text, keys[i].1) is not none {
        is_carried(
          before.note_at(project, keys[i].1),
          state.note_at(project, keys[i].1),
          change,
          containers,
        )
      }
    }

    invariant every span in kept {
      any i in 0..done { state.span_at(project, layer, text, keys[i].1) == span }
    }

    invariant every i in 0..done {
      if state.span_at(project, layer, text, keys[i].1) is some(span) { kept.has(span) }
    }

    was = state.note(reader, key.1)

    // A note that's waiting for review stays in the revision where it was flagged.
    if was.flag is not none { continue }

    now = change.carry(was, containers)
    if now.flag is none { kept.push(now.span) } else { flagged.push(key.1) }
    state.notes.put(key, Private(reader.owner, now))
  }

  kept
}

spec fn only_edits_layer(before: State, after: State, project: Str, layer: Str, text: Str) -> Bool {
  every key: (Text, Text) {
    (key.0 == project and before.span_at(project, layer, text, key.1) is not none)
      or identical(after.notes.row(key), before.notes.row(key))
  }
}

spec fn is_carried(before: Note?, after: Note?, change: Change, containers: [Span]?) -> Bool {
  before is some(was)
    and after is some(now)
    and change.carries(was, now)
    and is_rightly_stranded(now, containers)
}

fn Change.carry(self, note: Note, containers: [Span]?) -> Note {
  claim result.layer == note.layer and result.text == note.text
  claim @carries(note, result) and is_rightly_stranded(result, containers)

  match @alignment.fate(note.span, containers) {
    :kept(span) => Note { ..note, revision: @revision, span, flag: none }
    :stranded(span) => Note { ..note, revision: @revision, span, flag: :stranded }
    :changed => Note { ..note, flag: :changed }
  }
}

// Whether a note moved with its characters, or was flagged where it was because it didn't survive.
pub spec fn Change.carries(self, was: Note, now: Note) -> Bool {
  opaque
  identical(now, Note { ..was, revision: now.revision, span: now.span, flag: now.flag })
    and if now.flag == :changed {
      now.revision == was.revision and now.span == was.span and not @alignment.survives(was.span)
    } else {
      now.revision == @revision
        and @alignment.is_same(was.span, now.span)
        and @alignment.takes(was.span, now.span)
        and @alignment.keeps_edges(was.span, now.span)
    }
}

spec fn is_rightly_stranded(note: Note, containers: [Span]?) -> Bool {
  opaque
  if note.flag != :changed {
    (note.flag == :stranded)
      == (containers is some(outers)
        and every outer in outers { note.span.start < outer.start or outer.end < note.span.end })
  }
}
