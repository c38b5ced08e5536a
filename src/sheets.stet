// Gathering the stored notes of a layer, to test them against its definition.
part of state

// Returns the ids of the texts that have a note in this layer, or on which it's finished.
pub fn State.texts_marked_in(self, reader: Reader, layer: Str) -> Set<Text> {
  claim every id: Text {
    if @note_at(reader.owner, id) is some(note) and note.layer == layer { result.has(note.text) }
  }

  claim every text: Text {
    if @finished.row((reader.owner, layer, text)) is not none { result.has(text) }
  }

  var texts = Set<Text>()
  for row in @notes.all_by(it => it.sheet).under((reader.owner, layer)) {
    invariant every id: Text {
      if @note_at(reader.owner, id) is some(note) and note.layer == layer {
        _rest.rows_left().has((reader.owner, id)) or texts.has(note.text)
      }
    }

    texts.add(rows.open(reader, row.value()).text)
  }

  spec with_notes = texts
  for row in @finished.all().under((reader.owner, layer)) {
    invariant every text in with_notes { texts.has(text) }
    invariant every text: Text {
      if @finished.row((reader.owner, layer, text)) is not none {
        _rest.rows_left().has((reader.owner, layer, text)) or texts.has(text)
      }
    }

    texts.add(row.key().2)
  }

  texts
}

// Whether the notes in a layer fit this definition of it. Without one, there mustn't be any.
pub fn State.all_values_fit(self, reader: Reader, name: Str, layer: read Layer?) -> Bool {
  claim every id: Text {
    if result and @note_at(reader.owner, id) is some(note) and note.layer == name {
      layer is some(definition) and fields.fit(definition.fields, note.values)
    }
  }

  for row in @notes.all_by(it => it.sheet).under((reader.owner, name)) {
    invariant every id: Text {
      if @note_at(reader.owner, id) is some(note) and note.layer == name {
        _rest.rows_left().has((reader.owner, id))
          or (layer is some(definition) and fields.fit(definition.fields, note.values))
      }
    }

    definition = layer else return false
    if fields.misfit(definition.fields, rows.open(reader, row.value()).values) is not none {
      return false
    }
  }

  true
}

// Returns the spans of a layer's notes on one text. A flagged note has no place there.
pub fn State.spans(self, reader: Reader, layer: Str, text: Str) -> List<Span> {
  claim @are_spans(reader.owner, layer, text, result)

  var found = List<Span>()
  spec var ids = List<Text>()
  for row in @notes.all_with_key(it => it.sheet, (reader.owner, layer, text)) {
    invariant ids.size == found.size
    invariant every i in 0..ids.size {
      @span_at(reader.owner, layer, text, ids[i]) == found[i]
        and not _rest.rows_left().has((reader.owner, ids[i]))
    }

    invariant every later in 0..ids.size {
      every earlier in 0..later { ids[earlier] != ids[later] }
    }

    invariant every id: Text {
      if @span_at(reader.owner, layer, text, id) is not none {
        _rest.rows_left().has((reader.owner, id)) or ids.has(id)
      }
    }

    prove row.key().0 == reader.owner
    span = rows.open(reader, row.value()).current_span() else continue
    prove @span_at(reader.owner, layer, text, row.key().1) == span
    found.push(span)
    spec ids = ids + [row.key().1]
  }

  found
}

pub fn Note.current_span(self) -> Span? {
  if @flag is none { @span } else { none }
}

pub fn State.flagged_count(self, reader: Reader, layer: Str, text: Str) -> Int {
  @notes.count_by(it => it.flagged, (reader.owner, layer, text))
}

// A broken rule, and the layer whose rule it is.
pub data LayerBreach { layer: Text, breach: Breach }

// Returns a layer's name, and then those of the layers that nest in it. When one of its notes is
// moved or deleted, theirs may be left outside.
pub fn with_nested(layers: Map<Text, Layer>, outer: Str) -> List<Text> {
  claim result.has(outer) and every name, layer in layers {
    if layer.nests_in == outer { result.has(name) }
  }

  var names: List<Text> = [outer]
  for name, layer in layers {
    if layer.nests_in == outer { names.push(name) }
  }

  names
}

// Tests the named layers on one text. `layers` is all of the project's.
pub fn State.first_breach(
  self,
  reader: Reader,
  layers: Map<Text, Layer>,
  names: [Text],
  text: Str,
) -> LayerBreach? {
  claim (result is none) == every name in names {
    if layers.get(name) is some(layer) and @latest_at(reader.owner, text) is some(verse) {
      @follows(reader.owner, name, layer, text, verse)
    }
  }

  verse = try @latest_verse(reader, text)

  // Many layers may need the same containers or positions, so each is worked out only once.
  var spans = Map<Text, List<Span>>(), nonblank = List<Size>()
  for done, name in names {
    invariant every known: Text {
      if spans.get(known) is some(found) { @are_spans(reader.owner, known, text, found) }
    }

    invariant nonblank.is_empty() or verse.are_nonblank(nonblank)
    invariant every i in 0..done {
      if layers.get(names[i]) is some(layer) {
        @follows(reader.owner, names[i], layer, text, verse)
      }
    }

    layer = layers.get(name) else continue  // It has been deleted.
    if not spans.has(name) { spans[name] = @spans(reader, name, text) }
    if layer.nests_in is some(outer) and not spans.has(outer) {
      spans[outer] = @spans(reader, outer, text)
    }

    must_cover = layer.must_cover and @finished.has((reader.owner, name, text))
    if must_cover and nonblank.is_empty() { nonblank = verse.nonblank_positions() }

    sheet = Sheet {
      size: verse.size(),
      spans: spans[name],
      may_overlap: layer.may_overlap,
      containers: layer.nests_in.map(outer => copy spans[outer]),
      to_cover: if must_cover { copy nonblank } else { [] },
    }

    proof sheet_is_faithful(self, reader.owner, name, layer, text, verse, sheet)
    if sheet.breach() is some(breach) { return LayerBreach { layer: name, breach } }
  }

  none
}

// A Sheet that has just the stored spans is sound exactly when the stored notes are.
proof fn sheet_is_faithful(
  state: State,
  project: Str,
  name: Str,
  layer: Layer,
  text: Str,
  verse: Verse,
  sheet: Sheet,
) {
  require sheet.size == verse.length() and sheet.may_overlap == layer.may_overlap
  require state.are_spans(project, name, text, sheet.spans)
  require if layer.nests_in is some(outer) {
    sheet.containers is some(containers) and state.are_spans(project, outer, text, containers)
  } else {
    sheet.containers is none
  }

  require if layer.must_cover and state.finished.row((project, name, text)) is not none {
    verse.are_nonblank(sheet.to_cover)
  } else {
    sheet.to_cover.is_empty()
  }

  claim sheet.is_sound() == state.follows(project, name, layer, text, verse)
}

fn State.latest_verse(self, reader: Reader, text: Str) -> Verse? {
  claim identical(result, @latest_at(reader.owner, text))

  revision = rows.open(reader, try @texts.get((reader.owner, text))).revision
  copy rows.open(reader, try @revisions.get((reader.owner, text, revision)))
}
