// These tests break each rule in rules.stet on purpose. The routes never do, so nothing else would
// notice if a rule were weakened or removed.

// Ann owns the project "p", Bo is a collaborator and Cy is a reader.
fn sample() -> State {
  var state = State {}
  add_project(edit state, "p", "ann")
  seat(edit state, "p", "bo", :collaborator)
  seat(edit state, "p", "cy", :reader)
  add_layer(edit state, "line", none)
  add_layer(edit state, "image", "line")
  free = Layer { fields: [], may_overlap: true, nests_in: none, must_cover: false }
  state.layers.put(("p", "free"), Private("p", free))
  add_poem(edit state, "poem")
  add_text(edit state, "ko", "달이 밝다")
  add_note(edit state, "line", "line", 0, 2)
  add_note(edit state, "moon", "image", 0, 1)
  add_text(edit state, "en", "the moon", language: "en")
  add_english_note(edit state, "en-moon")
  link(edit state, "en-moon")
  state
}

fn add_project(edit state: State, project: Str, owner: Str) {
  state.projects.put(project, Private(project, Project { title: "Azaleas" }))
  seat(edit state, project, owner, :owner)
}

fn seat(edit state: State, project: Str, name: Str, role: Role) {
  state.seats.put((project, name), Private(project, Seat { name, role }))
}

fn add_layer(edit state: State, name: Str, take nests_in: Text?) {
  layer = Layer { fields: [], may_overlap: false, nests_in, must_cover: nests_in is none }
  state.layers.put(("p", name), Private("p", layer))
}

fn add_poem(edit state: State, id: Str) {
  state.poems.put(("p", id), Private("p", Poem { title: "Moon", poet: none }))
}

fn add_text(edit state: State, id: Str, body: Str, language: Language = "ko") {
  text = PoemText { poem: "poem", language, label: none, revision: 1 }
  state.texts.put(("p", id), Private("p", text))
  state.revisions.put(("p", id, 1), Private("p", Verse(body)))
}

fn add_note(edit state: State, id: Str, layer: Str, start: Size, end: Size) {
  span = Span { start, end }
  note = Note { text: "ko", layer, revision: 1, span, values: Map(), author: "bo" }
  state.notes.put(("p", id), Private("p", note))
}

fn add_english_note(edit state: State, id: Str) {
  add_note(edit state, id, "free", 4, 8)
  edit_note(edit state, id, note => note.text = "en")
}

// Links the Korean line to an English note.
fn link(edit state: State, english: Str) {
  state.links.put(("p", "ko", "line", english), Private("p", Link {}))
  state.links.put(("p", "en", english, "line"), Private("p", Link {}))
}

fn edit_note(edit state: State, id: Str, change: fn(edit Note)) {
  var note = state.note(private_rows.read_as("p"), id)
  change(edit note)
  state.notes.put(("p", id), Private("p", note))
}

// Returns the message of the rule that this edit breaks, or its name if it has no message.
fn broken_rule(before: State, user: Str, make_edit: fn(edit State)) -> Text? {
  var after = copy before, tx = saved_state.fake_tx(user, Moment.epoch())
  make_edit(edit after)
  saved_state.run_rules(before, after, edit tx)
  tx.broken_rule.map(problem => "{problem.text()}")
}

// Returns whether the rules let `user` make this edit to the sample.
fn is_allowed(user: Str, make_edit: fn(edit State)) -> Bool {
  broken_rule(sample(), user, make_edit) is none
}

test "only its owner can change a project, its members, its layers or its poems" {
  user = each("ann", "bo", "cy", "stranger", "")
  expect is_allowed(user, state => state.projects.remove("p")) == (user == "ann")
  expect is_allowed(user, state => seat(edit state, "p", "bo", :owner)) == (user == "ann")
  expect is_allowed(user, state => state.seats.remove(("p", "cy"))) == (user is "ann" | "cy")
  expect is_allowed(user, state => add_project(edit state, "q", "bo")) == (user == "bo")
  expect is_allowed(user, state => add_layer(edit state, "new", none)) == (user == "ann")
  expect is_allowed(user, state => add_poem(edit state, "new")) == (user == "ann")
  expect is_allowed(user, state => add_text(edit state, "new", "해")) == (user == "ann")
}

test "a layer nests in one that exists, and never in itself" {
  expect not is_allowed("ann", state => add_layer(edit state, "line", "image"))
  expect not is_allowed("ann", state => state.layers.remove(("p", "line")))
}

test "only the owner and collaborators can annotate" {
  user = each("ann", "bo", "cy", "stranger", "")
  expect is_allowed(user, state => add_note(edit state, "new", "line", 3, 5))
    == (user is "ann" | "bo")
  expect is_allowed(user, state => state.notes.remove(("p", "moon"))) == (user is "ann" | "bo")
}

test "a note has a text, and a layer that its fields fit" {
  expect not is_allowed("ann", state => add_note(edit state, "new", "unknown", 0, 1))
  expect not is_allowed("ann", state => edit_note(edit state, "moon", note => note.text = "none"))
  expect not is_allowed(
    "ann",
    state => edit_note(edit state, "moon", note => note.values["a"] = :integer(1)),
  )
  expect not is_allowed("ann", state => state.layers.remove(("p", "image")))
}

test "spans follow their layer's rules" {
  expect not is_allowed("ann", state => add_note(edit state, "new", "line", 3, 6))
  expect not is_allowed("ann", state => add_note(edit state, "new", "line", 1, 3))
  expect not is_allowed("ann", state => add_note(edit state, "new", "image", 1, 3))
  expect not is_allowed("ann", state => state.remove_note(private_rows.read_as("p"), "line"))
  expect not is_allowed("ann", state => {
    add_layer(edit state, "empty", none)
    add_layer(edit state, "image", "empty")
  })
}

// Moves the text to a second revision, and does nothing about its notes.
fn add_revision(edit state: State) {
  text = PoemText { ..state.text(private_rows.read_as("p"), "ko"), revision: 2 }
  state.texts.put(("p", "ko"), Private("p", text))
  state.revisions.put(("p", "ko", 2), Private("p", Verse("해가 밝다")))
}

test "a revision never changes, and leaves no note behind unless it's flagged" {
  expect not is_allowed("ann", state => add_text(edit state, "ko", "해가 밝다"))
  expect not is_allowed("ann", state => state.revisions.remove(("p", "ko", 1)))
  expect not is_allowed("ann", state => add_revision(edit state))
  is_finished = each(false, true)
  expect not is_finished == is_allowed("ann", state => {
    add_revision(edit state)
    for id in ["line", "moon"] { edit_note(edit state, id, note => note.flag = :changed) }
    if is_finished { finish(edit state, "image", "ko") }
  })
}

fn finish(edit state: State, layer: Str, text: Str) {
  state.finished.put(("p", layer, text), Private("p", Finished {}))
}

test "a finished layer exists, and has no gaps if it must cover its text" {
  expect is_allowed("bo", state => finish(edit state, "image", "ko"))
  expect not is_allowed("cy", state => finish(edit state, "image", "ko"))
  expect not is_allowed("bo", state => finish(edit state, "image", "none"))
  expect not is_allowed("bo", state => finish(edit state, "none", "ko"))
  expect not is_allowed("bo", state => finish(edit state, "line", "ko"))
}

test "a text has at most 5,000 notes" {
  over = each(0, 1)
  expect (over == 0) == is_allowed("ann", state => {
    for i in 2..5000 + over { add_note(edit state, "{i}", "free", 0, 1) }
  })
}

test "projects and members have quotas" {
  over = each(0, 1)
  expect (over == 0) == is_allowed("ann", state => {
    for i in 1..50 + over { add_project(edit state, "{i}", "ann") }
  })

  expect (over == 0) == is_allowed("ann", state => {
    for i in 3..1000 + over { seat(edit state, "p", "{i}", :reader) }
  })
}

test "layers, poems and texts have quotas" {
  over = each(0, 1)
  expect (over == 0) == is_allowed("ann", state => {
    for i in 3..100 + over { add_layer(edit state, "{i}", none) }
  })

  expect (over == 0) == is_allowed("ann", state => {
    for i in 1..5000 + over { add_poem(edit state, "{i}") }
  })

  expect (over == 0) == is_allowed("ann", state => {
    for i in 2..20 + over { add_text(edit state, "{i}", "해") }
  })

  longest = Private("p", Verse("a".repeat(100_000)))
  expect (over == 0) == is_allowed("ann", state => {
    for i in 1..200 + over { state.revisions.put(("p", "ko", 1 + i), longest) }
  })
}

test "a link has two ends, in two languages of one poem, and goes when its note does" {
  reader = private_rows.read_as("p")
  expect is_allowed("bo", state => state.remove_note(reader, "en-moon"))
  expect not is_allowed("cy", state => state.unlink(reader, "line", "en-moon"))
  expect not is_allowed("bo", state => state.notes.remove(("p", "en-moon")))
  expect not is_allowed("bo", state => state.links.remove(("p", "ko", "line", "en-moon")))
  expect not is_allowed("bo", state => link(edit state, "none"))
  expect not is_allowed("bo", state => {
    state.links.put(("p", "ko", "line", "moon"), Private("p", Link {}))
    state.links.put(("p", "ko", "moon", "line"), Private("p", Link {}))
  })
}

test "a note has at most 50 links" {
  over = each(0, 1)
  expect (over == 0) == is_allowed("bo", state => {
    for i in 1..50 + over {
      add_english_note(edit state, "{i}")
      link(edit state, "{i}")
    }
  })
}

// Expects that `add` works for the last of a quota, and gets this message for one more. The rules
// only count the rows that were there before, so those needn't be sound.
fn expect_room_for_one(nearly_full: State, message: Str, add: fn(edit State, Int)) {
  expect broken_rule(nearly_full, "ann", state => add(edit state, 1)) is none
  expect broken_rule(nearly_full, "ann", state => {
    add(edit state, 1)
    add(edit state, 2)
  }) == message
}

const too_many_links = "A note can have at most 50 links, a text 10,000, and a project 100,000."

fn add_linked_note(edit state: State, number: Int) {
  add_english_note(edit state, "new {number}")
  link(edit state, "new {number}")
}

test "a text has at most 10,000 links" {
  text = each("ko", "en")
  var nearly_full = sample()
  for i in 2..10_000 {
    nearly_full.links.put(("p", text, "{i}", "other"), Private("p", Link {}))
  }

  expect_room_for_one(nearly_full, too_many_links, (state, i) => add_linked_note(edit state, i))
}

test "a project has at most 100,000 links, whatever other projects have" {
  set_time_limit(120s)
  var nearly_full = sample()
  nearly_full.links.put(("q", "ko", "one", "other"), Private("q", Link {}))
  for i in 2..100_000 {
    for text in ["a", "b"] {
      nearly_full.links.put(("p", text, "{i}", ""), Private("p", Link {}))
    }
  }

  expect_room_for_one(nearly_full, too_many_links, (state, i) => add_linked_note(edit state, i))
}

test "a project has at most 100,000 notes, whatever other projects have" {
  set_time_limit(120s)
  var nearly_full = sample()
  elsewhere = Note { ..nearly_full.note(private_rows.read_as("p"), "moon"), text: "elsewhere" }
  nearly_full.notes.put(("q", "moon"), Private("q", elsewhere))
  for i in 4..100_000 { nearly_full.notes.put(("p", "{i}"), Private("p", elsewhere)) }
  expect_room_for_one(
    nearly_full,
    "A text can have at most 5,000 notes, and a project 100,000.",
    (state, number) => add_english_note(edit state, "new {number}"),
  )
}

const too_much_text = "A project can have at most 100,000 revisions, with 20 MB of text in all."

test "a project has at most 100,000 revisions, whatever other projects have" {
  set_time_limit(120s)
  var nearly_full = sample()
  nearly_full.revisions.put(("q", "ko", 1), Private("q", Verse("a")))
  short = Private("p", Verse("a"))
  for i in 3..100_000 { nearly_full.revisions.put(("p", "elsewhere", i), short) }
  expect_room_for_one(nearly_full, too_much_text, (state, i) => add_text(edit state, "{i}", "a"))
}

test "a project has at most 20 MB of text, to the byte" {
  var nearly_full = sample()
  longest = Private("p", Verse("a".repeat(100_000)))
  for i in 1..200 { nearly_full.revisions.put(("p", "elsewhere", i), longest) }
  add_text(edit nearly_full, "rest", "a".repeat(99_999 - "달이 밝다".size - "the moon".size))
  expect_room_for_one(nearly_full, too_much_text, (state, i) => add_text(edit state, "{i}", "a"))
}
