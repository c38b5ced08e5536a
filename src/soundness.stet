// What the rules in NOTES.md mean for the stored rows. These are only for claims. They read each
// row by its key, and share no index or search with the code that they judge.
part of state

spec fn opened<T: Copy + Owned>(project: Str, row: Private<T>?) -> T? {
  (try row).read(private_rows.read_as(project))
}

pub spec fn State.layer_at(self, project: Str, name: Str) -> Layer? {
  opened(project, @layers.row((project, name)))
}

pub spec fn State.has_layers(self, project: Str, layers: Map<Text, Layer>) -> Bool {
  every name: Text { identical(layers.get(name), @layer_at(project, name)) }
}

pub spec fn State.text_at(self, project: Str, id: Str) -> PoemText? {
  opened(project, @texts.row((project, id)))
}

pub spec fn State.has_text_in(self, project: Str, language: Str) -> Bool {
  any id: Text { @text_at(project, id)?.language == language }
}

pub spec fn State.verse_at(self, project: Str, text: Str, revision: Int) -> Verse? {
  opened(project, @revisions.row((project, text, revision)))
}

pub spec fn State.latest_at(self, project: Str, text: Str) -> Verse? {
  @verse_at(project, text, (try @text_at(project, text)).revision)
}

pub spec fn State.note_at(self, project: Str, id: Str) -> Note? {
  opened(project, @notes.row((project, id)))
}

// A note, if it's on this text and isn't flagged.
pub spec fn State.placed_at(self, project: Str, text: Str, id: Str) -> Note? {
  note = try @note_at(project, id)
  if note.text == text and note.flag is none { note } else { none }
}

// Its span, if it's also in this layer.
pub spec fn State.span_at(self, project: Str, layer: Str, text: Str, id: Str) -> Span? {
  note = try @placed_at(project, text, id)
  if note.layer == layer { note.span } else { none }
}

spec fn State.ends_by(self, project: Str, layer: Str, text: Str, size: Int) -> Bool {
  every id: Text {
    if @span_at(project, layer, text, id) is some(span) { span.end <= size }
  }
}

spec fn State.has_around(self, project: Str, layer: Str, text: Str, inner: Span) -> Bool {
  any id: Text {
    @span_at(project, layer, text, id) is some(span)
      and span.start <= inner.start
      and inner.end <= span.end
  }
}

pub spec fn State.is_nested(self, project: Str, layer: Layer, text: Str, span: Span) -> Bool {
  if layer.nests_in is some(outer) { @has_around(project, outer, text, span) }
}

spec fn State.nests(self, project: Str, layer: Str, text: Str, outer: Str) -> Bool {
  every id: Text {
    if @span_at(project, layer, text, id) is some(span) { @has_around(project, outer, text, span) }
  }
}

spec fn State.are_apart(self, project: Str, layer: Str, text: Str) -> Bool {
  every id: Text {
    every other: Text {
      if id != other
          and @span_at(project, layer, text, id) is some(a)
          and @span_at(project, layer, text, other) is some(b) {
        a.end <= b.start or b.end <= a.start
      }
    }
  }
}

spec fn State.covers(self, project: Str, layer: Str, text: Str, verse: Verse) -> Bool {
  every at in 0..verse.length() {
    if not verse.is_blank_at(at) {
      any id: Text {
        @span_at(project, layer, text, id) is some(span) and span.start <= at < span.end
      }
    }
  }
}

// Rules 3 and 4, for the notes that the layer `name` has on one text.
pub spec fn State.follows(
  self,
  project: Str,
  name: Str,
  layer: Layer,
  text: Str,
  verse: Verse,
) -> Bool {
  @ends_by(project, name, text, verse.length())
    and (if layer.nests_in is some(outer) { @nests(project, name, text, outer) })
    and (layer.may_overlap or @are_apart(project, name, text))
    and (if layer.must_cover and @finished.row((project, name, text)) is not none {
      @covers(project, name, text, verse)
    })
}

// Whether `spans` has the span of each of those notes, and no others.
pub spec fn State.has_spans(self, project: Str, layer: Str, text: Str, spans: [Span]) -> Bool {
  (every span in spans {
    any id: Text { @span_at(project, layer, text, id) == span }
  })
    and every id: Text {
      if @span_at(project, layer, text, id) is some(span) { spans.has(span) }
    }
}

// The same, and it has a span twice only if two notes do.
spec fn State.are_spans(self, project: Str, layer: Str, text: Str, spans: [Span]) -> Bool {
  @has_spans(project, layer, text, spans)
    and placement.are_apart(spans) == @are_apart(project, layer, text)
}

// Each note fits its layer, which is rule 5. It's within a revision of its text, and that's the
// latest unless the note is flagged.
pub spec fn State.notes_are_sound(self) -> Bool {
  every project: Text {
    every id: Text {
      if @note_at(project, id) is some(note) { @note_is_sound(project, note) }
    }
  }
}

pub spec fn State.note_is_sound(self, project: Str, note: Note) -> Bool {
  @layer_at(project, note.layer) is some(layer)
    and fields.fit(layer.fields, note.values)
    and @verse_at(project, note.text, note.revision) is some(verse)
    and note.span.end <= verse.length()
    and @text_at(project, note.text) is some(text)
    and (note.flag is not none or note.revision == text.revision)
}

// Rule 2, for one text. Each note that it had is still there, with the same layer, fields and
// author, and covers the same characters. Unless it's flagged, that's in the latest revision, with
// no edge inside a word that wasn't inside one before.
pub spec fn State.keeps_notes(self, before: State, project: Str, text: Str) -> Bool {
  every id: Text {
    if before.note_at(project, id) is some(was) and was.text == text {
      @note_at(project, id) is some(now)
        and identical(now, Note { ..was, revision: now.revision, span: now.span, flag: now.flag })
        and before.verse_at(project, text, was.revision) is some(old_verse)
        and @verse_at(project, text, now.revision) is some(verse)
        and old_verse.has_same(was.span, verse, now.span)
        and (now.flag is not none
          or (was.flag is none and @text_at(project, text)?.revision == now.revision))
        and (now.flag is not none or old_verse.keeps_edges(was.span, verse, now.span))
    }
  }
}

// Rule 2, for any change. A text that's still there has all of its revisions, just as they were,
// and if it's at a new one then it has kept its notes.
pub spec fn State.revises_soundly(self, before: State) -> Bool {
  (every key: (Text, Text, Int) {
    if before.revisions.row(key) is not none and @text_at(key.0, key.1) is not none {
      identical(@revisions.row(key), before.revisions.row(key))
    }
  })
    and every key: (Text, Text) {
      if before.text_at(key.0, key.1) is some(was)
          and @text_at(key.0, key.1) is some(now)
          and now.revision != was.revision {
        @keeps_notes(before, key.0, key.1)
      }
    }
}

pub spec fn State.is_sound(self) -> Bool {
  @notes_are_sound() and @sheets_are_sound() and @texts_are_sound()
}

// Rules 3 and 4, for every layer on every text.
pub spec fn State.sheets_are_sound(self) -> Bool {
  every sheet: (Text, Text, Text) { @sheet_is_sound(sheet.0, sheet.1, sheet.2) }
}

pub spec fn State.sheet_is_sound(self, project: Str, name: Str, text: Str) -> Bool {
  if @layer_at(project, name) is some(layer) and @latest_at(project, text) is some(verse) {
    @follows(project, name, layer, text, verse)
  }
}

// Each text has a poem and its latest revision, and what's finished is a layer on a text.
pub spec fn State.texts_are_sound(self) -> Bool {
  (every project: Text {
    every id: Text {
      if @text_at(project, id) is some(text) {
        @poems.row((project, text.poem)) is not none and @latest_at(project, id) is not none
      }
    }
  })
    and every key: (Text, Text, Text) {
      if @finished.row(key) is not none {
        @layer_at(key.0, key.1) is not none and @text_at(key.0, key.2) is not none
      }
    }
}

pub spec fn State.role_at(self, project: Str, member: Str) -> Role? {
  opened(project, @seats.row((project, member)))?.role
}

// The second half of rule 7. In a project that exists, a collaborator changes only notes, links and
// what's finished, and nobody else but the owner changes anything. Anyone may leave.
spec fn State.respects_roles(self, before: State, user: Str) -> Bool {
  every project: Text {
    if before.projects.row(project) is not none and before.role_at(project, user) != :owner {
      @has_same_poems(before, project)
        and (before.role_at(project, user) == :collaborator or @has_same_notes(before, project))
        and every member: Text {
          identical(@seats.row((project, member)), before.seats.row((project, member)))
            or (member == user and @seats.row((project, member)) is none)
        }
    }
  }
}

spec fn State.has_same_poems(self, before: State, project: Str) -> Bool {
  identical(@projects.row(project), before.projects.row(project))
    and (every id: Text {
      identical(@layers.row((project, id)), before.layers.row((project, id)))
        and identical(@poems.row((project, id)), before.poems.row((project, id)))
        and identical(@texts.row((project, id)), before.texts.row((project, id)))
    })
    and every key: (Text, Text, Int) {
      key.0 != project or identical(@revisions.row(key), before.revisions.row(key))
    }
}

spec fn State.has_same_notes(self, before: State, project: Str) -> Bool {
  (every key: (Text, Text) {
    key.0 != project or identical(@notes.row(key), before.notes.row(key))
  })
    and (every key: (Text, Text, Text, Text) {
      key.0 != project or identical(@links.row(key), before.links.row(key))
    })
    and every key: (Text, Text, Text) {
      key.0 != project or identical(@finished.row(key), before.finished.row(key))
    }
}

// Whether the links of every other project are as they were.
pub spec fn State.has_other_links(self, before: State, project: Str) -> Bool {
  every key: (Text, Text, Text, Text) {
    key.0 == project or identical(@links.row(key), before.links.row(key))
  }
}

pub proof fn new_state_is_sound() { claim State {}.is_sound() }
