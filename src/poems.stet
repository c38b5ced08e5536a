// The routes for poems and their texts. A poem's texts are its original and its translations.
import format
import json { Json }
import server/http { Created, Reply, Request, Response, SignedIn }
import server/private_rows { Private, Reader }
import server/verbs { Verbs }
import ./access
import ./rows { Listing, Paging }
import ./state { database, Poem, PoemText, sheet_stays_sound, State, Title }
import ./verse { Body, Language, Verse }

// Room for the longest body, even if JSON writes each byte as a six-byte escape.
pub const with_body = http.Options { max_body: 1 << 20 }

pub fn add_routes(edit router: http.Router<Text>) {
  router.write("POST /projects/:project/poems", create)
  router.read("GET /projects/:project/poems", list)
  router.read("GET /projects/:project/texts/:text", show_text)
  router.with(with_body, group => {
    group.write("POST /projects/:project/poems/:poem/texts", create_text)
  })
}

data NewPoem is Json { title: Title, poet: Title? }
data PoemView is Json { id: Text, title: Text, poet: Text?, texts: List<TextView> }
data TextView is Json { id: Text, poem: Text, language: Text, label: Text?, revision: Int }

fn text_view(id: Str, text: PoemText) -> TextView {
  PoemText { poem, language, label, revision } = text
  TextView { id, poem, language, label, revision }
}

fn create(caller: SignedIn<Text>, request: Request, project: Str, new: NewPoem) -> Response {
  database.write(request, caller, (state, tx) => {
    _ = access.to_change(state, tx, project, :manage)
    id = tx.new_id()
    state.poems.insert((project, id), Private(project, Poem { title: new.title, poet: new.poet }))
    Created(PoemView { id, title: new.title, poet: new.poet, texts: [] }).respond()
  })
}

fn list(
  caller: SignedIn<Text>,
  request: Request,
  project: Str,
  paging: Paging,
) -> Listing<PoemView> {
  database.read(request, state => {
    reader = access.to_read(state, caller, project)
    poems = state.poems.all().under(project)
    rows.listing(poems.page(paging.from, paging.limit, ((_, id), stored) => {
      poem = rows.open(reader, stored)
      texts = state.texts_of(reader, id).map(text => text_view(text, state.text(reader, text)))
      PoemView { id, title: poem.title, poet: poem.poet, texts }
    }))
  })
}

data NewText is Json { language: Language, label: Title?, body: Body }

fn create_text(
  caller: SignedIn<Text>,
  request: Request,
  project: Str,
  poem: Str,
  new: NewText,
) -> Response {
  verse = Verse(new.body)
  database.write(request, caller, (state, tx) => {
    reader = access.to_change(state, tx, project, :manage)
    id = tx.new_id()
    text = PoemText { poem, language: new.language, label: new.label, revision: 1 }
    insert_text(edit state, reader, id, text, verse)
    Created(text_view(id, text)).respond()
  })
}

fn insert_text(edit state: State, reader: Reader, id: Str, text: PoemText, take verse: Verse) {
  claim if succeeds and (old state).is_sound() { state.is_sound() }

  project = reader.owner
  _ = state.poem(reader, text.poem)
  state.texts.insert((project, id), Private(project, text))
  state.revisions.insert((project, id, text.revision), Private(project, verse))
  prove if (old state).is_sound() { state.texts_are_sound() and state.notes_are_sound() }
  prove every sheet: (Text, Text, Text) {
    if (old state).is_sound() { state.sheet_is_sound(sheet.0, sheet.1, sheet.2) }
  } by {
    if sheet.0 != project or sheet.2 != id {
      sheet_stays_sound(old state, state, sheet.0, sheet.1, sheet.2)
    }
  }
}

// A span's `start` and `end` are positions in `characters`.
data TextWithBody is Json { text: format.Flat<TextView>, body: Text, characters: List<Text> }

// Without a revision, it's the latest.
data WhichRevision is http.Query { revision: Int? }

fn show_text(
  caller: SignedIn<Text>,
  request: Request,
  project: Str,
  text: Str,
  which: WhichRevision,
) -> TextWithBody {
  database.read(request, state => {
    reader = access.to_read(state, caller, project)
    latest = text_view(text, state.text(reader, text))
    revision = which.revision else latest.revision
    verse = state.verse(reader, text, revision)
    TextWithBody {
      text: format.Flat(TextView { ..latest, revision }),
      body: verse.body,
      characters: verse.characters(),
    }
  })
}
