// Gathering the stored notes of a layer, to test them against its definition.
part of state

// Returns the ids of the texts that have a note in this layer, or on which it's finished.
pub fn State.texts_marked_in(self, reader: Reader, layer: Str) -> Set<Text> {
  notes = @notes.all_by(it => it.sheet).under((reader.owner, layer))
  var texts = Set.of(notes.map(row => rows.open(reader, row.value()).text))
  texts.extend(@finished.all().under((reader.owner, layer)).map(row => row.key().2))
  texts
}

// Whether the notes in a layer fit this definition of it. Without one, there mustn't be any.
pub fn State.all_values_fit(self, reader: Reader, name: Str, layer: read Layer?) -> Bool {
  for row in @notes.all_by(it => it.sheet).under((reader.owner, name)) {
    definition = layer else return false
    if fields.misfit(definition.fields, rows.open(reader, row.value()).values) is not none {
      return false
    }
  }

  true
}

// Returns the spans of a layer's notes on one text. A flagged note has no place there.
pub fn State.spans(self, reader: Reader, layer: Str, text: Str) -> List<Span> {
  notes = @notes.all_with_key(it => it.sheet, (reader.owner, layer, text))
  notes.filter_map(row => rows.open(reader, row.value()).current_span())
}

pub fn Note.current_span(self) -> Span? {
  if @flag is none { @span } else { none }
}

pub fn State.flagged_count(self, reader: Reader, layer: Str, text: Str) -> Int {
  @notes.count_by(it => it.flagged, (reader.owner, layer, text))
}

// A broken rule, and the layer whose rule it is.
pub data LayerBreach { layer: Text, breach: Breach }

// Returns a layer's name, and then those of the layers that nest in it. When one of its notes is
// moved or deleted, theirs may be left outside.
pub fn with_nested(layers: Map<Text, Layer>, outer: Str) -> List<Text> {
  var names: List<Text> = [outer]
  for name, layer in layers {
    if layer.nests_in == outer { names.push(name) }
  }

  names
}

// Tests the named layers on one text. `layers` is all of the project's.
pub fn State.first_breach(
  self,
  reader: Reader,
  layers: Map<Text, Layer>,
  names: [Text],
  text: Str,
) -> LayerBreach? {
  verse = try @latest_verse(reader, text)

  // Many layers may need the same containers or positions, so each is worked out only once.
  var spans = Map<Text, List<Span>>(), nonblank = List<Size>()
  for name in names {
    layer = layers.get(name) else continue  // It has been deleted.
    if not spans.has(name) { spans[name] = @spans(reader, name, text) }
    if layer.nests_in is some(outer) and not spans.has(outer) {
      spans[outer] = @spans(reader, outer, text)
    }

    must_cover = layer.must_cover and @finished.has((reader.owner, name, text))
    if must_cover and nonblank.is_empty() { nonblank = verse.nonblank_positions() }

    sheet = Sheet {
      size: verse.size(),
      spans: spans[name],
      may_overlap: layer.may_overlap,
      containers: layer.nests_in.map(outer => copy spans[outer]),
      to_cover: if must_cover { copy nonblank } else { [] },
    }

    if sheet.breach() is some(breach) { return LayerBreach { layer: name, breach } }
  }

  none
}

fn State.latest_verse(self, reader: Reader, text: Str) -> Verse? {
  revision = rows.open(reader, try @texts.get((reader.owner, text))).revision
  copy rows.open(reader, try @revisions.get((reader.owner, text, revision)))
}
