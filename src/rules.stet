// The rules that are checked after every change, whichever route made it. If one is broken, nothing
// is saved. Routes refuse a bad request themselves, so apart from the quotas, these only catch
// bugs.
//
// The checks read any project's rows, whoever made the change. A claim in main.stet allows that
// only in `rules` and what it calls.
part of state

pub State is saved_state.Stored {
  keeps_members = true

  fn rules(before: State, after: State, edit tx: Tx) {
    // A new table won't compile until it's listed here.
    State {
      projects: _,
      seats: _,
      layers: _,
      poems: _,
      texts: _,
      revisions: _,
      notes: _,
      links: _,
      finished: _,
    } = after

    // These are proved of every route, and never run. soundness.stet says what they mean.
    if not tx.skips_proof {
      proved require if before.is_sound() { after.is_sound() }
      proved require if before.is_sound() { after.revises_soundly(before) }
      proved require after.respects_roles(before, tx.user_id)
    }

    guard_roles(before, after, edit tx)
    guard_layers(before, after, edit tx)
    guard_notes(before, after, edit tx)
    guard_revisions(before, after, edit tx)
    guard_links(before, after, edit tx)
    guard_quotas(before, after, edit tx)
  }
}

fn guard_roles(before: State, after: State, edit tx: Tx) {
  user = copy tx.user_id

  var managed = changed_projects(before.poems, after.poems, key => key.0)
  managed.add_all(changed_projects(before.projects, after.projects, key => key))
  managed.add_all(changed_projects(before.layers, after.layers, key => key.0))
  managed.add_all(changed_projects(before.texts, after.texts, key => key.0))
  managed.add_all(changed_projects(before.revisions, after.revisions, key => key.0))
  by_owner = managed.all(project => is_managed_by(before, after, project, user))
  tx.guard_rule("only its owner can change a project, its layers and its poems", by_owner)

  seated_by_owner = after.seats.all_changes(before.seats, ((project, member), _, seat) => {
    is_managed_by(before, after, project, user) or (member == user and seat is none)
  })

  tx.guard_rule("only the owner chooses a project's members, who may leave", seated_by_owner)

  var annotated = changed_projects(before.notes, after.notes, key => key.0)
  annotated.add_all(changed_projects(before.links, after.links, key => key.0))
  annotated.add_all(changed_projects(before.finished, after.finished, key => key.0))
  by_annotator =
    annotated.all(project => before.role(project, user) is some(:owner | :collaborator))
  tx.guard_rule("only the owner and collaborators can annotate", by_annotator)
}

// Returns the project of each row that was added, edited or removed.
fn changed_projects<K: store.SavedKey, V: Copy + Owned + Equal, By: store.Indexes<K, V>>(
  before: store.Table<K, V, store.InMemory, By>,
  after: store.Table<K, V, store.InMemory, By>,
  project_of: fn(K) -> Text,
) -> Set<Text> {
  var projects = Set<Text>()
  for_each_change(before, after, (key, _, _) => { projects.add(project_of(key)) })
  projects
}

// Calls `visit` with the key, the old row and the new row of each that was added, edited or
// removed. The store only offers a test of those rows, which goes through them all if it never
// fails.
fn for_each_change<K: store.SavedKey, V: Copy + Owned + Equal, By: store.Indexes<K, V>>(
  before: store.Table<K, V, store.InMemory, By>,
  after: store.Table<K, V, store.InMemory, By>,
  visit: fn(K, V?, V?),
) {
  _ = after.all_changes(before, (key, old_row, new_row) => {
    visit(key, old_row, new_row)
    true
  })
}

// Whether `user` owned the project before this change, or has just made it.
fn is_managed_by(before: State, after: State, project: Str, user: Str) -> Bool {
  if before.projects.has(project) {
    before.role(project, user) == :owner
  } else {
    after.role(project, user) == :owner
  }
}

fn guard_layers(before: State, after: State, edit tx: Tx) {
  is_a_tree = changed_projects(before.layers, after.layers, key => key.0).all(project => {
    reader = private_rows.read_as(project)
    after.layers.all().under(project).keys().all(key => after.depth(reader, key.1) is not none)
  })

  tx.guard_rule("a layer nests in one that exists, and never in itself", is_a_tree)
}

fn guard_notes(before: State, after: State, edit tx: Tx) {
  var projects = changed_projects(before.notes, after.notes, key => key.0)
  projects.add_all(changed_projects(before.layers, after.layers, key => key.0))
  projects.add_all(changed_projects(before.finished, after.finished, key => key.0))
  for project in projects {
    guard_project_notes(before, after, edit tx, private_rows.read_as(project))
  }
}

fn guard_project_notes(before: State, after: State, edit tx: Tx, reader: Reader) {
  project = reader.owner
  layers = after.layers_in(reader)
  notes_fit = after.notes.all_changes(before.notes, (key, _, row) => {
    if key.0 != project { return true }
    note = rows.open(reader, row else return true)
    layers.get(note.layer) is some(layer)
      and fields.misfit(layer.fields, note.values) is none
      and after.revisions.has((project, note.text, note.revision))
      and after.is_current_or_flagged(reader, note)
  })

  layers_fit = after.layers.all_changes(before.layers, ((owner, name), _, _) => {
    owner != project or after.all_values_fit(reader, name, layers.get(name))
  })

  finished_exists = after.finished.all_changes(before.finished, ((owner, layer, text), _, row) => {
    owner != project or row is none or (layers.has(layer) and after.texts.has((project, text)))
  })

  tx.guard_rule("what's finished is a layer on a text", finished_exists)
  tx.guard_rule("a note has a text, and a layer that its fields fit", notes_fit and layers_fit)

  touched = touched_layers(before, after, reader, layers)
  tx.guard_rule("a finished layer has no flagged notes", touched.all((text, names) => {
    names.all(name => {
      not after.finished.has((project, name, text)) or after.flagged_count(reader, name, text) == 0
    })
  }))

  tx.guard_rule(
    "spans follow their layer's rules",
    touched.all((text, names) => after.first_breach(reader, layers, names.keys(), text) is none),
  )
}

// Returns, for each of the project's texts, the names of the layers that a change affects there.
fn touched_layers(
  before: State,
  after: State,
  reader: Reader,
  layers: Map<Text, Layer>,
) -> Map<Text, Set<Text>> {
  var touched = Map<Text, Set<Text>>()
  for_each_change(before.notes, after.notes, ((project, _), old_row, new_row) => {
    if project != reader.owner { return }
    if old_row is some(stored) {
      former = rows.open(reader, stored)
      touched.get_or_insert(former.text, Set()).extend(with_nested(layers, former.layer))
    }

    note = rows.open(reader, new_row else return)
    touched.get_or_insert(note.text, Set()).add(note.layer)
  })

  for_each_change(before.layers, after.layers, ((project, name), _, _) => {
    if project != reader.owner { return }
    for text in after.texts_marked_in(reader, name) { touched.get_or_insert(text, Set()).add(name) }
  })

  for_each_change(before.finished, after.finished, ((project, name, text), _, row) => {
    if project == reader.owner and row is not none { touched.get_or_insert(text, Set()).add(name) }
  })

  touched
}

fn guard_revisions(before: State, after: State, edit tx: Tx) {
  is_fixed = after.revisions.all_changes(before.revisions, ((project, text, _), old_row, row) => {
    old_row is none or (row is none and not after.texts.has((project, text)))
  })

  tx.guard_rule("a revision never changes, and lasts as long as its text", is_fixed)

  are_carried = after.texts.all_changes(before.texts, (key, _, _) => {
    reader = private_rows.read_as(key.0)
    notes = after.notes.all_with_key(it => it.text, key)
    notes.all(row => after.is_current_or_flagged(reader, rows.open(reader, row.value())))
  })

  tx.guard_rule("each of a text's notes is in its latest revision, or flagged", are_carried)
}

fn State.is_current_or_flagged(self, reader: Reader, note: Note) -> Bool {
  text = rows.open(reader, @texts.get((reader.owner, note.text)) else return false)
  note.revision == text.revision or note.flag is not none
}

fn guard_links(before: State, after: State, edit tx: Tx) {
  are_sound = after.links.all_changes(before.links, ((project, text, note, other), _, row) => {
    reader = private_rows.read_as(project)
    (other_text, to) = after.text_of_note(reader, other) else return row is none
    has_other_end = after.links.has((project, other_text, other, note))
    if row is none { return not has_other_end }
    (own_text, from) = after.text_of_note(reader, note) else return false
    has_other_end and own_text == text and from.may_link_to(to)
  })

  tx.guard_rule("a link has two ends, in two languages of one poem", are_sound)

  none_dangle = after.notes.all_changes(before.notes, ((project, id), old_row, row) => {
    removed = rows.open(private_rows.read_as(project), old_row else return true)
    row is not none or after.links.count_under((project, removed.text, id)) == 0
  })

  tx.guard_rule("a note's links are deleted with it", none_dangle)
}

fn State.text_of_note(self, reader: Reader, id: Str) -> (Text, PoemText)? {
  text = copy rows.open(reader, try @notes.get((reader.owner, id))).text
  (copy text, copy rows.open(reader, try @texts.get((reader.owner, text))))
}

// A request may go over one of these, and then gets 409 with the message.
fn guard_quotas(before: State, after: State, edit tx: Tx) {
  tx.guard_rule(
    "projects for each owner",
    after.seats.count_by(it => it.owner, tx.user_id) <= 50,
    message: "You can own at most 50 projects.",
  )

  tx.guard_rule(
    "members in a project",
    after.seats.all_changes(before.seats, ((project, _), _, _) => {
      after.seats.count_under(project) <= 1000
    }),
    message: "A project can have at most 1,000 members.",
  )

  tx.guard_rule(
    "layers in a project",
    after.layers.all_changes(before.layers, ((project, _), _, _) => {
      after.layers.count_under(project) <= 100
    }),
    message: "A project can have at most 100 layers.",
  )

  tx.guard_rule(
    "poems in a project",
    after.poems.all_changes(before.poems, ((project, _), _, _) => {
      after.poems.count_under(project) <= 5000
    }),
    message: "A project can have at most 5,000 poems.",
  )

  tx.guard_rule(
    "texts of a poem",
    after.texts.all_changes(before.texts, ((project, _), _, stored) => {
      text = rows.open(private_rows.read_as(project), stored else return true)
      after.texts.count_by(it => it.poem, (project, text.poem)) <= 20
    }),
    message: "A poem can have at most 20 texts.",
  )

  tx.guard_rule(
    "text in a project",
    after.revisions.all_changes(before.revisions, ((project, _, _), _, _) => {
      after.revisions.count_under(project) <= 100_000
        and after.revisions.sum_by(it => it.bytes, project) <= 20_000_000
    }),
    message: "A project can have at most 100,000 revisions, with 20 MB of text in all.",
  )

  tx.guard_rule(
    "notes",
    after.notes.all_changes(before.notes, ((project, _), old_row, new_row) => {
      if old_row is not none { return true }
      note = rows.open(private_rows.read_as(project), new_row else return true)
      after.notes.count_by(it => it.text, (project, note.text)) <= 5000
        and after.notes.count_under(project) <= 100_000
    }),
    message: "A text can have at most 5,000 notes, and a project 100,000.",
  )

  tx.guard_rule(
    "links",
    after.links.all_changes(before.links, ((project, text, note, _), _, row) => {
      row is none
        or (after.links.count_under((project, text, note)) <= 50
          and after.links.count_under((project, text)) <= 10_000
          and after.links.count_under(project) <= 2 * 100_000)
    }),
    message: "A note can have at most 50 links, a text 10,000, and a project 100,000.",
  )
}
