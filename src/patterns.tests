// Compares the search with a slow model, which asks about one note and one character at a time.

type Small = Int where 0 <= it < 4

data Sample {
  is_korean: Bool,
  is_image: Bool,
  start: Small,
  extra: Small,
  state: Small,
  weight: Small,
}

fn Sample.is_flagged(self) -> Bool { @state == 3 }
fn Sample.crosses(self) -> Bool { @state == 2 }

fn Sample.language(self) -> Text {
  if @is_korean { "ko" } else { "en" }
}

fn Sample.layer(self) -> Text {
  if @is_image { "image" } else { "sound" }
}

fn Sample.has(self, at: Int) -> Bool { @start <= at <= @start + @extra }

data Model { notes: List<Sample>, links: List<(Int, Int)> }

fn Model.relates(self, relation: Relation, i: Int, j: Int) -> Bool {
  (a, b) = (@notes[i], @notes[j])
  if relation is :linked { return @links.has((i, j)) or @links.has((j, i)) }
  if i == j or a.is_korean != b.is_korean or b.is_flagged() { return false }
  characters = [0, 1, 2, 3, 4, 5, 6]
  both = characters.any(at => a.has(at) and b.has(at))
  only_a = characters.any(at => a.has(at) and not b.has(at))
  only_b = characters.any(at => b.has(at) and not a.has(at))
  match relation {
    :overlaps => both
    :inside => not only_a
    :contains => not only_b
    :same_span => not only_a and not only_b
    else => both and only_a and only_b
  }
}

fn Model.matches(self, pattern: Pattern, i: Int) -> Bool {
  note = @notes[i]
  if pattern.layer is some(layer) and layer != note.layer() { return false }
  if pattern.language is some(language) and language != note.language() { return false }
  if pattern.text is some(text) and text != "text in " + note.language() { return false }
  if pattern.flagged is some(flagged) and flagged != note.is_flagged() { return false }
  if pattern.fields.any((_, value) => value != :integer(note.weight)) { return false }
  if pattern.crosses_line_break is some(crosses)
      and (note.is_flagged() or crosses != note.crosses()) {
    return false
  }

  for at, clause in pattern.having + pattern.without {
    if note.is_flagged() and clause.relation is not :linked { return false }
    var exists = false
    for j in 0..@notes.size {
      if @relates(clause.relation, i, j) and @matches(clause.note, j) { exists = true }
    }

    if exists != (at < pattern.having.size) { return false }
  }

  true
}

fn Model.entries(self) -> List<Entry> {
  List.filled_by(@notes.size, i => {
    note = @notes[i]
    span = Span { start: note.start, end: note.start + note.extra + 1 }
    var links = List<Size>()
    for j in 0..@notes.size {
      if @relates(:linked, i, j) { links.push(j) }
    }

    Entry {
      id: "{i}",
      text: "text in " + note.language(),
      language: note.language(),
      layer: note.layer(),
      place: if note.is_flagged() {
        none
      } else {
        Place { span, crosses_line_break: note.crosses() }
      },
      links,
    }
  })
}

// Each step adds a test to the pattern. Wrapping it in a clause makes it deeper.
type Step =
  | layer(Bool)
  | language(Bool)
  | text(Bool)
  | weight(Small)
  | flagged(Bool)
  | crosses(Bool)
  | add(Relation, Bool)
  | wrap(Relation, Bool)

fn Pattern.add(edit self, take clause: Clause, wanted: Bool) {
  if wanted { @having.push(clause) } else { @without.push(clause) }
}

test "a search agrees with the model" (
  notes: List<Sample>,
  pairs: List<(u8, u8)>,
  steps: List<Step>,
) {
  var model = Model { notes: notes.first_items(12).sorted_by(note => note.is_korean), links: [] }
  if model.notes.is_empty() { return }
  for (a, b) in pairs {
    (i, j) = (Int(a) % model.notes.size, Int(b) % model.notes.size)
    if model.notes[i].is_korean != model.notes[j].is_korean { model.links.push((i, j)) }
  }

  entries = model.entries()
  var pattern = Pattern {}
  for step in steps.first_items(6) {
    match step {
      :layer(is_image) => pattern.layer = if is_image { "image" } else { "sound" }
      :language(is_korean) => pattern.language = if is_korean { "ko" } else { "en" }
      :text(is_korean) => pattern.text = if is_korean { "text in ko" } else { "text in en" }
      :weight(weight) => pattern.fields["weight"] = :integer(weight)
      :flagged(flagged) => pattern.flagged = flagged
      :crosses(crosses) => pattern.crosses_line_break = crosses
      :add(relation, wanted) => pattern.add(Clause { relation, note: Pattern {} }, wanted)
      :wrap(relation, wanted) => {
        inner = replace(edit pattern, Pattern {})
        pattern.add(Clause { relation, note: inner }, wanted)
      }
    }

    found = pattern.matches(entries, (id, values) => {
      values["weight"] == :integer(model.notes[id.to_int() else panic("ids are positions")].weight)
    })

    expect found == List.filled_by(entries.size, i => model.matches(pattern, i))
  }
}
