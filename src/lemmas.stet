// Why the common edits keep the rules in soundness.stet.
part of state

// A layer's rules still hold on a text if its own spans are the same, and its containers are all
// still there.
pub proof fn sheet_stays_sound(before: State, after: State, project: Str, name: Str, text: Str) {
  require before.sheet_is_sound(project, name, text)
  require identical(after.layer_at(project, name), before.layer_at(project, name))
  require identical(after.latest_at(project, text), before.latest_at(project, text))
  require identical(
    after.finished.row((project, name, text)),
    before.finished.row((project, name, text)),
  )
  require every id: Text {
    after.span_at(project, name, text, id) == before.span_at(project, name, text, id)
  }

  require every id: Text {
    if before.layer_at(project, name)?.nests_in is some(outer)
        and before.span_at(project, outer, text, id) is some(span) {
      after.span_at(project, outer, text, id) == span
    }
  }

  claim after.sheet_is_sound(project, name, text)
}

// After one note is added, edited or removed, it's enough to test that note and the sheets that
// its edit could have broken.
pub proof fn note_edit_is_sound(before: State, after: State, project: Str, id: Str) {
  claim if before.is_sound() and is_checked_edit(before, after, project, id) { after.is_sound() }

  if not before.is_sound() or not is_checked_edit(before, after, project, id) { return }
  prove every sheet: (Text, Text, Text) { after.sheet_is_sound(sheet.0, sheet.1, sheet.2) } by {
    if sheet.0 != project or not is_at_risk(before, after, project, id, sheet.1, sheet.2) {
      sheet_stays_sound(before, after, sheet.0, sheet.1, sheet.2)
    }
  }

  prove after.texts_are_sound()
}

pub spec fn is_checked_edit(before: State, after: State, project: Str, id: Str) -> Bool {
  identical(after, State { ..before, notes: after.notes, links: after.links })
    and after.notes.differs_only_at(before.notes, (project, id))
    and (if after.note_at(project, id) is some(note) { after.note_is_sound(project, note) })
    and every name: Text {
      every text: Text {
        if is_at_risk(before, after, project, id, name, text) {
          after.sheet_is_sound(project, name, text)
        }
      }
    }
}

// Whether the note's span changed in this layer, or left the one that this layer nests in.
pub spec fn is_at_risk(
  before: State,
  after: State,
  project: Str,
  id: Str,
  name: Str,
  text: Str,
) -> Bool {
  after.span_at(project, name, text, id) != before.span_at(project, name, text, id)
    or (before.layer_at(project, name)?.nests_in is some(outer)
      and before.span_at(project, outer, text, id) is some(span)
      and after.span_at(project, outer, text, id) != span)
}

// After any edits to one text's notes, it's enough to test the notes and that text's sheets.
pub proof fn text_edit_is_sound(before: State, after: State, project: Str, text: Str) {
  claim if before.is_sound() and is_checked_text(before, after, project, text) { after.is_sound() }

  if not before.is_sound() or not is_checked_text(before, after, project, text) { return }
  prove every sheet: (Text, Text, Text) { after.sheet_is_sound(sheet.0, sheet.1, sheet.2) } by {
    if sheet.0 != project or sheet.2 != text {
      sheet_stays_sound(before, after, sheet.0, sheet.1, sheet.2)
    }
  }

  prove after.texts_are_sound()
}

pub spec fn is_checked_text(before: State, after: State, project: Str, text: Str) -> Bool {
  identical(after, State { ..before, notes: after.notes, links: after.links })
    and only_edits_text(before, after, project, text)
    and (every id: Text {
      if after.note_at(project, id) is some(note) { after.note_is_sound(project, note) }
    })
    and every name: Text { after.sheet_is_sound(project, name, text) }
}

// Whether every note that was added, edited or removed is on this text.
pub spec fn only_edits_text(before: State, after: State, project: Str, text: Str) -> Bool {
  every key: (Text, Text) {
    identical(after.notes.row(key), before.notes.row(key))
      or (key.0 == project
        and (if before.note_at(project, key.1) is some(was) { was.text == text })
        and (if after.note_at(project, key.1) is some(now) { now.text == text }))
  }
}
