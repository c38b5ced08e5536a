// The stored data. Rows are kept in memory, and each change is synced to a log on disk before its
// response is sent. rules.stet has what every change has to follow.
part rules, sheets, soundness, lemmas

import unicode
import server/private_rows { Private, Reader }
import server/saved_state { Tx }
import server/store
import ./fields { Field, Value }
import ./placement { Breach, Sheet }
import ./rows
import ./spans { Span }
import ./verse { Language, Verse }

// NFC counts a Korean syllable once, but lengthens some other letters, so either count may fit.
pub type Title = Text
  where not it.is_blank() and (it.char_count() <= 200 or unicode.nfc(it).char_count() <= 200),
    "must have 1 to 200 characters"

pub data Project { title: Title }

pub type Role = owner | collaborator | reader

// One person's place in a project.
pub data Seat { name: Text, role: Role }

pub data SeatIndexes { member: store.Index<Text>, owner: store.Index<Text> }

pub SeatIndexes is store.Indexes<(Text, Text), Private<Seat>> {
  fn add_keys(edit self, key: (Text, Text), seat: Private<Seat>) {
    @member.add(key.1)
    if seat.read_for_index(@owner).role is :owner { @owner.add(key.1) }
  }
}

// `nests_in` names the layer that has to have a note around each of this one's.
pub data Layer { fields: List<Field>, may_overlap: Bool, nests_in: Text?, must_cover: Bool }

pub data Poem { title: Title, poet: Title? }

// The original of a poem, or one translation. `label` may name the edition or the translator.
pub data PoemText { poem: Text, language: Language, label: Title?, revision: Int }

pub fn PoemText.may_link_to(self, other: PoemText) -> Bool {
  @poem == other.poem and @language != other.language
}

pub data TextIndexes { poem: store.Index<(Text, Text)>, language: store.Index<(Text, Text)> }

pub TextIndexes is store.Indexes<(Text, Text), Private<PoemText>> {
  fn add_keys(edit self, key: (Text, Text), text: Private<PoemText>) {
    @poem.add((key.0, text.read_for_index(@poem).poem))
    @language.add((key.0, text.read_for_index(@language).language))
  }
}

// The bytes of text in each project, for its quota.
pub data RevisionIndexes { bytes: store.Index<Text> }

pub RevisionIndexes is store.Indexes<(Text, Text, Int), Private<Verse>> {
  fn add_keys(edit self, key: (Text, Text, Int), verse: Private<Verse>) {
    @bytes.add_amount(key.0, verse.read_for_index(@bytes).body.size)
  }
}

// Why a note needs review. Either its characters changed, or it lost the note that it nested in.
pub type Flag = changed | stranded

// `span` is in that `revision` of the text, which is the latest unless the note has a `flag`.
// `author` is the name of an account.
pub data Note {
  text: Text,
  layer: Text,
  revision: Int,
  span: Span,
  values: Map<Text, Value>,
  author: Text,
  flag: Flag? = none,
}

pub data NoteIndexes {
  text: store.Index<(Text, Text)>,           // by project and text
  sheet: store.Index<(Text, Text, Text)>,    // by project, layer and text
  flagged: store.Index<(Text, Text, Text)>,  // the same, for the notes that need review
}

pub NoteIndexes is store.Indexes<(Text, Text), Private<Note>> {
  fn add_keys(edit self, key: (Text, Text), stored: Private<Note>) {
    note = stored.read_for_index(@text)
    @text.add((key.0, note.text))
    @sheet.add((key.0, note.layer, note.text))
    if note.flag is not none { @flagged.add((key.0, note.layer, note.text)) }
  }
}

pub data Link {}

// Says that a layer is done on a text.
pub data Finished {}

// Every key begins with a project's id, and that project owns the `Private` row.
pub type State {
  pub projects: store.Table<Text, Private<Project>> = store.Table(),

  // By project and account.
  pub seats: store.Table<(Text, Text), Private<Seat>, store.InMemory, SeatIndexes> = store.Table(),

  // By project and name.
  pub layers: store.Table<(Text, Text), Private<Layer>> = store.Table(),

  pub poems: store.Table<(Text, Text), Private<Poem>> = store.Table(),
  pub texts: store.Table<(Text, Text), Private<PoemText>, store.InMemory, TextIndexes> =
    store.Table(),

  // By project, text and revision number.
  pub revisions: store.Table<(Text, Text, Int), Private<Verse>, store.InMemory, RevisionIndexes> =
    store.Table(),

  pub notes: store.Table<(Text, Text), Private<Note>, store.InMemory, NoteIndexes> = store.Table(),

  // By project, a note's text, that note and its counterpart. A link has a row for each end.
  pub links: store.Table<(Text, Text, Text, Text), Private<Link>> = store.Table(),

  // By project, layer and text.
  pub finished: store.Table<(Text, Text, Text), Private<Finished>> = store.Table(),
}

pub State is store.Tables

pub const database = saved_state.Database<State>.new()

// Returns none for someone who isn't in the project. It can't take a Reader, since it's what
// decides who gets one.
pub fn State.role(self, project: Str, member: Str) -> Role? {
  claim result == @role_at(project, member)

  stored = try @seats.get((project, member))
  stored.read(private_rows.read_as(project))?.role
}

// The lookups below are in the reader's project. Those for one row fail with 404 if it isn't there.

pub fn State.layer(self, reader: Reader, name: Str) -> Layer {
  claim if succeeds { identical(@layer_at(reader.owner, name), some(result)) }

  rows.found(reader, @layers.get((reader.owner, name)))
}

pub fn State.layers_in(self, reader: Reader) -> Map<Text, Layer> {
  claim @has_layers(reader.owner, result)

  var layers = Map<Text, Layer>()
  for row in @layers.all().under(reader.owner) {
    invariant every name: Text {
      identical(
        layers.get(name),
        if _rest.rows_left().has((reader.owner, name)) {
          none
        } else {
          @layer_at(reader.owner, name)
        },
      )
    }

    layers[row.key().1] = rows.open(reader, row.value())
  }

  layers
}

// Returns how many layers this one nests in, or none if they go round in a circle or one is
// missing.
pub fn State.depth(self, reader: Reader, layer: Str) -> Int? {
  var name = copy layer
  for depth in 0..@layers.count_under(reader.owner) {
    // `get` would copy the layer's fields, with up to 6,000 choices.
    outer =
      try @layers.read((reader.owner, name), stored => copy rows.open(reader, stored).nests_in)
    name = outer else return depth
  }

  none
}

pub fn State.poem(self, reader: Reader, id: Str) -> Poem {
  rows.found(reader, @poems.get((reader.owner, id)))
}

pub fn State.text(self, reader: Reader, id: Str) -> PoemText {
  claim if succeeds { identical(@text_at(reader.owner, id), some(result)) }

  rows.found(reader, @texts.get((reader.owner, id)))
}

// Returns the ids of a poem's texts, oldest first.
pub fn State.texts_of(self, reader: Reader, poem: Str) -> List<Text> {
  claim every id: Text {
    if @text_at(reader.owner, id)?.poem == poem { result.has(id) }
  }

  @texts.all_with_key(it => it.poem, (reader.owner, poem)).keys().map(key => key.1)
}

pub fn State.has_language(self, reader: Reader, language: Str) -> Bool {
  claim result == @has_text_in(reader.owner, language)

  for row in @texts.all_with_key(it => it.language, (reader.owner, language)) {
    invariant every id: Text {
      if @text_at(reader.owner, id)?.language == language {
        _rest.rows_left().has((reader.owner, id))
      }
    }

    text = rows.open(reader, row.value())
    prove @text_at(reader.owner, row.key().1)?.language == text.language
    if text.language == language { return true }
  }

  false
}

pub fn State.verse(self, reader: Reader, text: Str, revision: Int) -> Verse {
  claim if succeeds {
    identical(@verse_at(reader.owner, text, revision), some(result))
  }

  rows.found(reader, @revisions.get((reader.owner, text, revision)))
}

pub fn State.note(self, reader: Reader, id: Str) -> Note {
  claim if succeeds { identical(@note_at(reader.owner, id), some(result)) }

  rows.found(reader, @notes.get((reader.owner, id)))
}

// Returns the characters that a note covers, without copying the rest of its text.
pub fn State.quote(self, reader: Reader, note: Note) -> Text {
  key = (reader.owner, note.text, note.revision)
  @revisions.read(key, stored => copy rows.open(reader, stored).quote(note.span))
    else panic("a revision is kept for as long as its text's notes")
}

// Returns the ids of a note's counterparts.
pub fn State.links_of(self, reader: Reader, text: Str, note: Str) -> List<Text> {
  @links.all().under((reader.owner, text, note)).map(row => row.key().3)
}

pub fn State.unlink(edit self, reader: Reader, note: Str, other: Str) {
  @links.remove((reader.owner, @note(reader, note).text, note, other))
  @links.remove((reader.owner, @note(reader, other).text, other, note))
}

// Removes a note and its links.
pub fn State.remove_note(edit self, reader: Reader, id: Str) {
  claim identical(self, State { ..old self, notes: @notes, links: @links })
  claim @has_other_links(old self, reader.owner)
  claim every key: (Text, Text, Text, Text) {
    key.2 == id or key.3 == id or identical(@links.row(key), (old self).links.row(key))
  }

  claim if succeeds { (old self).note_at(reader.owner, id) is not none }
  claim if succeeds {
    @notes.row((reader.owner, id)) is none
      and @notes.differs_only_at(old @notes, (reader.owner, id))
  }

  for other in @links_of(reader, @note(reader, id).text, id) { @unlink(reader, id, other) }
  @notes.remove((reader.owner, id))
}
