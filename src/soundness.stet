// What the rules in NOTES.md mean for the stored rows. These are only for claims. They read each
// row by its key, and share no index or search with the code that they judge.
part of state

spec fn opened<T: Copy + Owned>(project: Str, row: Private<T>?) -> T? {
  (try row).read(private_rows.read_as(project))
}

pub spec fn State.layer_at(self, project: Str, name: Str) -> Layer? {
  opened(project, @layers.row((project, name)))
}

pub spec fn State.text_at(self, project: Str, id: Str) -> PoemText? {
  opened(project, @texts.row((project, id)))
}

pub spec fn State.verse_at(self, project: Str, text: Str, revision: Int) -> Verse? {
  opened(project, @revisions.row((project, text, revision)))
}

pub spec fn State.latest_at(self, project: Str, text: Str) -> Verse? {
  @verse_at(project, text, (try @text_at(project, text)).revision)
}

pub spec fn State.note_at(self, project: Str, id: Str) -> Note? {
  opened(project, @notes.row((project, id)))
}

// The span of a note, if it's in this layer on this text, and isn't flagged.
pub spec fn State.span_at(self, project: Str, layer: Str, text: Str, id: Str) -> Span? {
  note = try @note_at(project, id)
  if note.layer == layer and note.text == text and note.flag is none { note.span } else { none }
}

spec fn State.ends_by(self, project: Str, layer: Str, text: Str, size: Int) -> Bool {
  every id: Text {
    if @span_at(project, layer, text, id) is some(span) { span.end <= size }
  }
}

spec fn State.nests(self, project: Str, layer: Str, text: Str, outer: Str) -> Bool {
  every id: Text {
    if @span_at(project, layer, text, id) is some(span) {
      any other: Text {
        @span_at(project, outer, text, other) is some(around)
          and around.start <= span.start
          and span.end <= around.end
      }
    }
  }
}

spec fn State.are_apart(self, project: Str, layer: Str, text: Str) -> Bool {
  every id: Text {
    every other: Text {
      if id != other
          and @span_at(project, layer, text, id) is some(a)
          and @span_at(project, layer, text, other) is some(b) {
        a.end <= b.start or b.end <= a.start
      }
    }
  }
}

spec fn State.covers(self, project: Str, layer: Str, text: Str, verse: Verse) -> Bool {
  every at in 0..verse.length() {
    if not verse.is_blank_at(at) {
      any id: Text {
        @span_at(project, layer, text, id) is some(span) and span.start <= at < span.end
      }
    }
  }
}

// Rules 3 and 4, for the notes that the layer `name` has on one text.
pub spec fn State.follows(
  self,
  project: Str,
  name: Str,
  layer: Layer,
  text: Str,
  verse: Verse,
) -> Bool {
  @ends_by(project, name, text, verse.length())
    and (if layer.nests_in is some(outer) { @nests(project, name, text, outer) })
    and (layer.may_overlap or @are_apart(project, name, text))
    and (if layer.must_cover and @finished.row((project, name, text)) is not none {
      @covers(project, name, text, verse)
    })
}

// Whether `spans` has one item for each of those notes.
spec fn State.are_spans(self, project: Str, layer: Str, text: Str, spans: [Span]) -> Bool {
  (every span in spans {
    any id: Text { @span_at(project, layer, text, id) == span }
  })
    and (every id: Text {
      if @span_at(project, layer, text, id) is some(span) { spans.has(span) }
    })
    and placement.are_apart(spans) == @are_apart(project, layer, text)
}
