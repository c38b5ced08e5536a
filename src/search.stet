// The route that searches a project's notes, one poem at a time.
import error
import format
import json { Json }
import unicode
import server/http { Request, SignedIn }
import server/private_rows { Reader }
import server/verbs { Verbs }
import ./access
import ./edits
import ./fields { Value }
import ./note_view { NoteView }
import ./patterns { Entry, Pattern, Place }
import ./rows { Listing, PageSize }
import ./state { database, Layer, State }

const max_clauses = 8
const max_page_bytes = 4_000_000

pub fn add_routes(edit router: http.Router<Text>) {
  router.read("POST /projects/:project/search", search)
}

// Without a `poem`, it searches them all. `from` is the previous page's `next`.
data Query is Json { find: Pattern, poem: Text?, from: Text?, limit: PageSize = 50 }

data Hit is Json { note: format.Flat<NoteView>, counterparts: List<NoteView> }

fn search(caller: SignedIn<Text>, request: Request, project: Str, query: Query) -> Listing<Hit> {
  if clause_count(query.find) > max_clauses {
    fail error.bad_request("a search can have at most {max_clauses} clauses", code: "bad_search")
  }

  after = Cursor.parse(query.from else "")
  database.read(request, state => {
    reader = access.to_read(state, caller, project)
    var pattern = copy query.find
    resolve(edit pattern, state, reader, state.layers_in(reader))
    check_languages(pattern, state, reader)
    var poems = state.poems.all().under(project).from((project, after.poem)).map(row => row.key().1)
    if query.poem is some(only) {
      _ = state.poem(reader, only)
      poems.retain(poem => poem == only)
    }

    page_of_hits(state, reader, pattern, poems, after, query.limit)
  })
}

fn clause_count(pattern: Pattern) -> Int {
  pattern.having.sum(clause => 1 + clause_count(clause.note))
    + pattern.without.sum(clause => 1 + clause_count(clause.note))
}

// Puts a pattern's names and values in NFC, and refuses any that the project doesn't have. A
// misspelling in a `without` would otherwise report that nothing has a counterpart.
// allow(may-not-terminate): it goes down the pattern, which has at most `max_clauses` levels.
fn resolve(edit pattern: Pattern, state: State, reader: Reader, layers: Map<Text, Layer>) {
  pattern.layer = pattern.layer.map(name => unicode.nfc(name))
  if pattern.layer is some(name) and not layers.has(name) { fail edits.unknown_layer() }
  if pattern.text is some(text) { _ = state.text(reader, text) }

  pattern.fields = fields.normalized(pattern.fields)
  for name, value in pattern.fields {
    is_possible = layers.any((layer_name, layer) => {
      (pattern.layer is none or pattern.layer == layer_name)
        and layer.fields.any(field => field.name == name and field.accepts(value))
    })

    if not is_possible {
      problem = error.bad_request("can't have that value in any layer searched", code: "bad_field")
      fail error.with_field(problem, "fields.{name}")
    }
  }

  for edit clause in pattern.having { resolve(edit clause.note, state, reader, layers) }
  for edit clause in pattern.without { resolve(edit clause.note, state, reader, layers) }
}

// Refuses a pattern just if it names a language that none of the project's texts has.
fn check_languages(pattern: Pattern, state: State, reader: Reader) {
  claim succeeds == every language: Text {
    if pattern.names(language) { state.has_text_in(reader.owner, language) }
  }

  if pattern.language is some(language) and not state.has_language(reader, language) {
    fail error.bad_request("the project has no text in that language", code: "unknown_language")
  }

  for clause in pattern.having { check_languages(clause.note, state, reader) }
  for clause in pattern.without { check_languages(clause.note, state, reader) }
}

// A hit's place in the results. It's made of ids, so it still works if that note is deleted.
data Cursor { poem: Text = "", text: Text = "", note: Text = "" }
Cursor is Ordered

fn Cursor.parse(from: Str) -> Cursor {
  if from.is_empty() { return Cursor {} }
  [poem, text, note] = from.split('.').list()
    else fail error.bad_request("from must be an earlier page's next", code: "bad_search")

  Cursor { poem, text, note }
}

fn page_of_hits(
  state: State,
  reader: Reader,
  pattern: Pattern,
  poems: [Text],
  after: Cursor,
  limit: PageSize,
) -> Listing<Hit> {
  // A search never answers for a language that the project doesn't have.
  proved require every language: Text {
    if pattern.names(language) { state.has_text_in(reader.owner, language) }
  }

  var hits = List<Hit>(), bytes = 0, last = copy after
  for poem in poems {
    entries = entries_of(state, reader, poem)
    found = pattern.matches(entries, (id, wanted) => has_values(state, reader, id, wanted))
    for at, entry in entries {
      if not found[at] { continue }
      cursor = Cursor { poem, text: entry.text, note: entry.id }
      if cursor <= after { continue }
      if hits.size == limit or bytes > max_page_bytes {
        return Listing { items: hits, next: "{last.poem}.{last.text}.{last.note}" }
      }

      note = NoteView(state, reader, entry.id)
      counterparts = note.links.map(other => NoteView(state, reader, other))
      hit = Hit { note: format.Flat(note), counterparts }
      bytes += json.encode(hit).size
      hits.push(hit)
      last = cursor
    }
  }

  Listing { items: hits, next: none }
}

fn has_values(state: State, reader: Reader, id: Str, wanted: Map<Text, Value>) -> Bool {
  stored = state.notes.get((reader.owner, id)) else panic("an entry is a stored note")
  wanted.all((name, value) => rows.open(reader, stored).values.get(name) == value)
}

// Returns a poem's notes, in the order of their cursors.
fn entries_of(state: State, reader: Reader, poem: Str) -> List<Entry> {
  var entries = List<Entry>(), positions = Map<Text, Size>()
  for id in state.texts_of(reader, poem) {
    text = state.text(reader, id)
    breaks = state.verse(reader, id, text.revision).line_breaks()
    for row in state.notes.all_with_key(it => it.text, (reader.owner, id)) {
      note = rows.open(reader, row.value())
      place = note.current_span()
        .map(span => Place { span, crosses_line_break: breaks.are_crossed_by(span) })
      positions[row.key().1] = entries.size
      entries.push(Entry {
        id: row.key().1,
        text: id,
        language: text.language,
        layer: note.layer,
        place,
        links: [],
      })
    }
  }

  for edit entry in entries {
    entry.links = state.links_of(reader, entry.text, entry.id).map(other => positions[other])
  }

  entries
}
