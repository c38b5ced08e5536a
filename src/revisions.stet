// The route that revises a text, and carries its notes over.
import json { Json }
import server/http { Created, Reply, Request, Response, SignedIn }
import server/private_rows { Private, Reader }
import server/verbs { Verbs }
import ./access
import ./alignment { Alignment }
import ./carrying { Change, Revised }
import ./edits
import ./poems
import ./spans { Span }
import ./state { database, PoemText, State, sheet_stays_sound }
import ./verse { Body, Verse }

pub fn add_routes(edit router: http.Router<Text>) {
  router.with(poems.with_body, group => {
    group.write("POST /projects/:project/texts/:text/revisions", create)
  })
}

// `replaces` is the revision that its author was editing.
data NewRevision is Json { replaces: Int, body: Body }

fn create(
  caller: SignedIn<Text>,
  request: Request,
  project: Str,
  text: Str,
  new: NewRevision,
) -> Response {
  verse = Verse(new.body)
  database.write(request, caller, (state, tx) => {
    reader = access.to_change(state, tx, project, :manage)
    edits.check_revision(state.text(reader, text), new.replaces)
    Created(revise(edit state, reader, text, verse)).respond()
  })
}

fn revise(edit state: State, reader: Reader, text: Str, take verse: Verse) -> Revised {
  claim if succeeds and (old state).notes_are_sound() {
    state.keeps_notes(old state, reader.owner, text)
  }

  claim if succeeds and (old state).is_sound() {
    state.is_sound() and state.revises_soundly(old state)
  }

  // A revision that changes no character, as from NFC to NFD, flags no note as changed.
  claim every id: Text {
    if succeeds
        and (old state).is_sound()
        and (old state).latest_at(reader.owner, text) is some(latest)
        and latest.is_equivalent(old verse)
        and (old state).placed_at(reader.owner, text, id) is not none {
      state.note_at(reader.owner, id) is some(now) and now.flag != :changed
    }
  }

  project = reader.owner
  current = state.text(reader, text)
  before = state.verse(reader, text, current.revision)
  alignment = Alignment(before.canonical_characters(), verse.canonical_characters())

  revision = current.revision + 1
  state.texts.put((project, text), Private(project, PoemText { ..current, revision }))
  state.revisions.insert((project, text, revision), Private(project, verse))
  change = Change { alignment, revision }
  revised = carrying.carry_notes(edit state, reader, text, change)
  prove state.text_at(project, text)?.revision == revision
  prove identical(state.verse_at(project, text, revision), some(old verse))
  prove every was: Span {
    every now: Span {
      if change.alignment.is_same(was, now) { before.has_same(was, old verse, now) }
    }
  }

  prove every was: Span {
    every now: Span {
      if change.alignment.keeps_edges(was, now) { before.keeps_edges(was, old verse, now) }
    }
  }

  prove every id: Text {
    if (old state).notes_are_sound() and (old state).placed_at(project, text, id) is some(was) {
      state.note_at(project, id) is some(now) and change.carries(was, now)
    }
  }

  prove if (old state).is_sound() { state.texts_are_sound() and state.notes_are_sound() }
  prove every sheet: (Text, Text, Text) {
    if (old state).is_sound() { state.sheet_is_sound(sheet.0, sheet.1, sheet.2) }
  } by {
    if sheet.0 != project or sheet.2 != text {
      sheet_stays_sound(old state, state, sheet.0, sheet.1, sheet.2)
    } else {
      prove every id: Text {
        if state.span_at(project, sheet.1, text, id) is some(now) {
          (old state).span_at(project, sheet.1, text, id) is some(was)
            and change.alignment.takes(was, now)
            and now.end <= (old verse).length()
        }
      }

      change.alignment.keeps_apart()
    }
  }

  revised
}
