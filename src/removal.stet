// The routes that delete a text, a poem, a layer or a project. Only a text takes notes with it. The
// others have to be emptied first, which also keeps each change small.
import error
import unicode
import server/http { Request, Response, SignedIn }
import server/private_rows { Reader }
import server/verbs { Verbs }
import ./access
import ./state { database, sheet_stays_sound, State }

pub fn add_routes(edit router: http.Router<Text>) {
  router.write("DELETE /projects/:project/texts/:text", delete_text)
  router.write("DELETE /projects/:project/poems/:poem", delete_poem)
  router.write("DELETE /projects/:project/layers/:layer", delete_layer)
  router.write("DELETE /projects/:project", delete_project)
}

fn delete_text(caller: SignedIn<Text>, request: Request, project: Str, text: Str) -> Response {
  database.write(request, caller, (state, tx) => {
    reader = access.to_change(state, tx, project, :manage)
    remove_text(edit state, reader, text)
    http.empty(204)
  })
}

fn remove_text(edit state: State, reader: Reader, text: Str) {
  claim if succeeds and (old state).is_sound() {
    state.is_sound() and state.revises_soundly(old state)
  }

  project = reader.owner
  _ = state.text(reader, text)
  remove_notes(edit state, reader, text)
  reopen_layers(edit state, project, text)
  _ = state.revisions.remove_range(:under((project, text)))
  state.texts.remove((project, text))

  prove if (old state).is_sound() { state.texts_are_sound() and state.notes_are_sound() }
  prove every sheet: (Text, Text, Text) {
    if (old state).is_sound() { state.sheet_is_sound(sheet.0, sheet.1, sheet.2) }
  } by {
    if sheet.0 != project or sheet.2 != text {
      sheet_stays_sound(old state, state, sheet.0, sheet.1, sheet.2)
    }
  }
}

fn reopen_layers(edit state: State, project: Str, text: Str) {
  claim identical(state, State { ..old state, finished: state.finished })
  claim every key: (Text, Text, Text) {
    if key.0 == project and key.2 == text and state.layers.row((project, key.1)) is not none {
      state.finished.row(key) is none
    } else {
      identical(state.finished.row(key), (old state).finished.row(key))
    }
  }

  keys = state.layers.all().under(project).keys()
  prove every key in keys { state.layers.row((project, key.1)) is not none }
  for done, key in keys {
    invariant every i in 0..done { state.finished.row((project, keys[i].1, text)) is none }
    invariant every other: (Text, Text, Text) {
      (other.0 == project and other.2 == text and state.layers.row((project, other.1)) is not none)
        or identical(state.finished.row(other), (old state).finished.row(other))
    }

    state.finished.remove((project, key.1, text))
  }
}

fn remove_notes(edit state: State, reader: Reader, text: Str) {
  claim identical(state, State { ..old state, notes: state.notes, links: state.links })
  claim state.has_other_links(old state, reader.owner)
  claim if succeeds {
    every key: (Text, Text) {
      if key.0 == reader.owner and (old state).note_at(key.0, key.1)?.text == text {
        state.notes.row(key) is none
      } else {
        identical(state.notes.row(key), (old state).notes.row(key))
      }
    }
  }

  keys = state.notes.all_with_key(it => it.text, (reader.owner, text)).keys()
  prove every key in keys {
    key.0 == reader.owner and if state.note_at(key.0, key.1) is some(note) { note.text == text }
  }

  prove every id: Text {
    if state.note_at(reader.owner, id)?.text == text { keys.has((reader.owner, id)) }
  }

  for done, key in keys {
    invariant every i in 0..done { state.notes.row(keys[i]) is none }
    invariant every other: (Text, Text) {
      identical(state.notes.row(other), (old state).notes.row(other))
        or (other.0 == reader.owner and (old state).note_at(other.0, other.1)?.text == text)
    }

    state.remove_note(reader, key.1)
  }
}

fn delete_poem(caller: SignedIn<Text>, request: Request, project: Str, poem: Str) -> Response {
  database.write(request, caller, (state, tx) => {
    reader = access.to_change(state, tx, project, :manage)
    _ = state.poem(reader, poem)
    if not state.texts_of(reader, poem).is_empty() { fail in_use("delete the poem's texts first") }
    state.poems.remove((project, poem))
    http.empty(204)
  })
}

fn delete_layer(caller: SignedIn<Text>, request: Request, project: Str, layer: Str) -> Response {
  name = unicode.nfc(layer)
  database.write(request, caller, (state, tx) => {
    reader = access.to_change(state, tx, project, :manage)
    _ = state.layer(reader, name)
    if state.layers_in(reader).any((_, other) => other.nests_in == name) {
      fail in_use("another layer nests in this one")
    }

    if not state.all_values_fit(reader, name, none) {
      fail in_use("delete the layer's notes first")
    }

    _ = state.finished.remove_range(:under((project, name)))
    state.layers.remove((project, name))
    http.empty(204)
  })
}

fn delete_project(caller: SignedIn<Text>, request: Request, project: Str) -> Response {
  database.write(request, caller, (state, tx) => {
    _ = access.to_change(state, tx, project, :manage)
    if state.poems.count_under(project) > 0 { fail in_use("delete the project's poems first") }
    _ = state.layers.remove_range(:under(project))

    // As when one member is removed. The owner may still need to repeat this request.
    for ((_, member), _) in state.seats.remove_range(:under(project)) {
      if member != tx.user_id { tx.withhold_stored_responses(member) }
    }

    state.projects.remove(project)
    http.empty(204)
  })
}

fn in_use(take reason: error.Sentence) -> error.Error { error.conflict(reason, code: "in_use") }
