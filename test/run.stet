// Runs the built server, for what a simulation can't show: real sockets and files, and the longest
// text with as many notes as it may have.
import exec
import json { Json }
import settings
import unicode
import unix
import web

data Login is Json { name: Text, password: Text }
data Joined is Json { token: Text }
data Made is Json { id: Text }
data NewText is Json { language: Text, body: Text }
data NewNote is Json { layer: Text, revision: Int, start: Int, end: Int }
data NewRevision is Json { replaces: Int, body: Text }
data Revised is Json { kept: Int }
data Hit is Json { quote: Text }
data Hits is Json { items: List<Hit> }

const max_notes = 5000
const line_count = max_notes
const layer_count = 20

fn syllable(n: Int) -> Char { Char.of(u32(0xAC00 + n % 100)) else panic("not a syllable") }

// Starts the server, and waits until it says that it's ready.
fn start() -> exec.Child {
  program = settings.program("PROGRAM") else panic("PROGRAM isn't set")
  options = exec.Start { output: :pipe, error: :inherit, overrides: exec.any_environment() }
  :started(server) = exec.start(program, options) else panic("the server didn't start")
  if Exec.stream(server, :output)?.next() is none { panic("the server didn't start") }
  server
}

fn define(api: web.Client, project: Str, layer: Int, definition: Str) {
  request = web.Request { method: "PUT", body: :json(definition) }
  _ = api.request("/projects/{project}/layers/{layer}", request)
}

// Fills a project with the largest layers, and returns the best time for a small edit to another.
fn time_beside_large_layers(api: web.Client, are_nested: Bool) -> Duration {
  project = api.post_json<Made>("/projects", `{"title":"Layers"}`).id
  choices = json.encode(List.filled_by(200, i => "{i}"))
  fields = List
    .filled_by(30, i => "\{\"name\":\"{i}\",\"type\":\"choice\",\"choices\":{choices}}")
    .join(",")
  for layer in 0..99 {
    outer = if are_nested and layer > 0 { "\"{layer - 1}\"" } else { "null" }
    define(api, project, layer, "\{\"fields\":[{fields}],\"nests_in\":{outer}}")
  }

  var best = 1h
  for turn in 0..10 {
    began = Clock.monotonic()
    define(api, project, 99, "\{\"may_overlap\":{turn % 2 == 0}}")
    best = min(best, Clock.monotonic() - began)
  }

  best
}

// One character can be nearly as long as a text. However many notes are beside it, and on whichever
// side, a revision has time to carry them all.
fn revise_beside_long_characters(api: web.Client, project: Str, poem: Str) {
  define(api, project, layer_count, `{}`)
  new_text = json.encode(NewText { language: "en", body: "moon" })
  text = api.post_json<Made>("/projects/{project}/poems/{poem}/texts", new_text).id
  note = json.encode(NewNote { layer: "{layer_count}", revision: 1, start: 0, end: 4 })
  for _ in 0..max_notes {
    _ = api.post_json<Made>("/projects/{project}/texts/{text}/notes", note)
  }

  accents = "\u{301}".repeat(49_990)
  moons = "🌙\u{200D}".repeat(14_000) + "🌙"
  bodies = [",{accents}moon", "moon,{accents}", "{moons}moon", "moon{moons}"]
  for at, body in bodies {
    revision = json.encode(NewRevision { replaces: at + 1, body })
    revised = api.post_json<Revised>("/projects/{project}/texts/{text}/revisions", revision)
    if revised.kept != max_notes { panic("revision {at + 2} kept {revised.kept} notes") }
  }
}

data Placing is Json { note: Text, start: Int, end: Int }
data Addition is Json { layer: Text, start: Int, end: Int }
data Reviewed is Json { added: List<Text>, flagged: List<Text> }

data Review is Json {
  revision: Int,
  place: List<Placing> = [],
  add: List<Addition> = [],
  delete: List<Text> = [],
  accept_unchanged: Bool = false,
}

// One review can add, accept or place all of a text's notes, and the quota is for its end result.
fn review_every_note(api: web.Client, project: Str, poem: Str, lines: [Text]) {
  new_text = json.encode(NewText { language: "ko", body: lines.join("") })
  text = api.post_json<Made>("/projects/{project}/poems/{poem}/texts", new_text).id
  additions = List.filled_by(max_notes, i => Addition { layer: "0", start: i * 6, end: i * 6 + 4 })
  ids = review(api, project, text, Review { revision: 1, add: additions }).added

  revise(api, project, text, 1, lines.reversed().join(""), keeps: 1)
  accepted = review(api, project, text, Review { revision: 2, accept_unchanged: true })
  if not accepted.flagged.is_empty() { panic("notes on lines that moved weren't accepted") }

  revise(api, project, text, 2, "x".repeat(100_000), keeps: 0)
  place = List.filled_by(max_notes, i => Placing { note: ids[i], start: i * 20, end: i * 20 + 20 })
  placed = review(api, project, text, Review { revision: 3, place })
  if not placed.flagged.is_empty() { panic("notes that were placed are still flagged") }

  one_more = Review { revision: 3, add: [Addition { layer: "1", start: 0, end: 1 }] }
  over = web.Request { method: "POST", body: :json(json.encode(one_more)) }
  status = api.send("/projects/{project}/texts/{text}/review", over).status()
  if status != 409 { panic("a note over the quota got {status}") }
  _ = review(api, project, text, Review { ..one_more, delete: [ids[0]] })
}

data Quoted is Json { layer: Text = "{layer_count}", quote: Text, occurrence: Int? = none }
data ReviewByQuote is Json { revision: Int = 1, add: List<Quoted> }
data Marked is Json { start: Int, end: Int }

// Adds a text, marks it in one review within 10 seconds, and checks where the last note is.
fn mark_by_quotes(
  api: web.Client,
  project: Str,
  poem: Str,
  body: Str,
  add: [Quoted],
  last: Marked,
) {
  new_text = json.encode(NewText { language: "en", body })
  text = api.post_json<Made>("/projects/{project}/poems/{poem}/texts", new_text).id
  sent = json.encode(ReviewByQuote { add })
  began = Clock.monotonic()
  added = api.post_json<Reviewed>("/projects/{project}/texts/{text}/review", sent).added
  took = Clock.monotonic() - began
  if took > 10s { panic("a review of {add.size} quotes took {took}") }

  found = api.get_json<Marked>("/projects/{project}/notes/{added[add.size - 1]}")
  if found != last { panic("the last quote is at {found.start} to {found.end}") }
}

// Quotes may be many, occur everywhere, or be long and overlap themselves.
fn review_by_quotes(api: web.Client, project: Str, poem: Str) {
  define(api, project, layer_count, `{}`)
  words = List.filled_by(max_notes, i => "w{(i + 1).zero_pad(4)}")
  each_word = words.map(quote => Quoted { quote })
  mark_by_quotes(api, project, poem, words.join(" "), each_word, Marked {
    start: 29_994,
    end: 29_999,
  })

  body = "x".repeat(100_000)
  common = List.filled_by(max_notes, i => Quoted { quote: "x", occurrence: 95_001 + i })
  mark_by_quotes(api, project, poem, body, common, Marked { start: 99_999, end: 100_000 })

  long = List.filled_by(20, i => Quoted { quote: "x".repeat(49_981 + i), occurrence: 50_001 })
  mark_by_quotes(api, project, poem, body, long, Marked { start: 50_000, end: 100_000 })
}

// Each stanza's refrain is told from thousands of others when one is cut and another is added.
fn shift_many_refrains(api: web.Client, project: Str, poem: Str) {
  stanzas = List.filled_by(4001, i => "day {(i + 1).zero_pad(4)}\nflowers bloom")
  new_text = json.encode(NewText { language: "en", body: stanzas[..4000].join("\n\n") })
  text = api.post_json<Made>("/projects/{project}/poems/{poem}/texts", new_text).id
  add = List.filled_by(4000, i => Addition { layer: "0", start: i * 24 + 9, end: i * 24 + 22 })
  ids = review(api, project, text, Review { revision: 1, add }).added

  began = Clock.monotonic()
  revise(api, project, text, 1, stanzas[1..].join("\n\n"), keeps: 3999)
  took = Clock.monotonic() - began
  if took > 10s { panic("a revision of 4,000 stanzas took {took}") }

  flagged = review(api, project, text, Review { revision: 2, accept_unchanged: true }).flagged
  if flagged != [ids[0]] { panic("the note in the stanza that was cut isn't flagged") }
  last = api.get_json<Marked>("/projects/{project}/notes/{ids[3999]}")
  if last != Marked { start: 95_961, end: 95_974 } { panic("the last note is at {last.start}") }
}

fn review(api: web.Client, project: Str, text: Str, sent: Review) -> Reviewed {
  api.post_json<Reviewed>("/projects/{project}/texts/{text}/review", json.encode(sent))
}

fn revise(api: web.Client, project: Str, text: Str, replaces: Int, body: Str, keeps: Int) {
  revision = json.encode(NewRevision { replaces, body })
  kept = api.post_json<Revised>("/projects/{project}/texts/{text}/revisions", revision).kept
  if kept != keeps { panic("revision {replaces + 1} kept {kept} notes") }
}

fn main() {
  url = settings.url("URL") else panic("URL isn't set")
  var api = web.Client { site: web.site(url) }, server = start()
  login = Login { name: "ann", password: "a long password" }
  token = api.post_json<Joined>("/join", json.encode(login)).token
  api.auth = web.bearer_from_secret(copy token, url)
  project = api.post_json<Made>("/projects", `{"title":"김소월"}`).id
  poem = api.post_json<Made>("/projects/{project}/poems", `{"title":"진달래꽃"}`).id

  // Each line is 20 bytes, and six characters.
  lines =
    List.filled_by(line_count, i => unicode.nfd("달") + "{syllable(i)}{syllable(i / 100)}月 \n")
  body = lines.join("")
  if body.size != 100_000 { panic("the text has {body.size} bytes") }
  new_text = json.encode(NewText { language: "ko", body })
  text = api.post_json<Made>("/projects/{project}/poems/{poem}/texts", new_text).id

  for layer in 0..layer_count { define(api, project, layer, `{"may_overlap":false}`) }

  for line in 0..line_count {
    note = NewNote {
      layer: "{line % layer_count}",
      revision: 1,
      start: line * 6,
      end: line * 6 + 4,
    }

    _ = api.post_json<Made>("/projects/{project}/texts/{text}/notes", json.encode(note))
  }

  // This drops the first line, and changes the encoding of the rest.
  revision = NewRevision { replaces: 1, body: unicode.nfc(lines[1..].join("")) }
  revised =
    api.post_json<Revised>("/projects/{project}/texts/{text}/revisions", json.encode(revision))
  if revised.kept != line_count - 1 { panic("the revision kept {revised.kept} notes") }

  // It's all really on the disk.
  _ = exec.stop(server, :kill, 0s)
  server = start()
  flagged = api.post_json<Hits>("/projects/{project}/search", `{"find":{"flagged":true}}`).items
  if flagged != [Hit { quote: unicode.trim(lines[0]) }] { panic("the wrong notes are flagged") }

  // This compares every pair of notes.
  overlapping = `{"find":{"with":[{"relation":"overlaps","note":{}}]}}`
  if not api.post_json<Hits>("/projects/{project}/search", overlapping).items.is_empty() {
    panic("notes overlap after the revision")
  }

  revise_beside_long_characters(api, project, poem)
  review_every_note(api, project, poem, lines)
  review_by_quotes(api, project, poem)
  shift_many_refrains(api, project, poem)

  // Every project's writers wait for an edit, so deep nesting mustn't multiply its time.
  (flat, nested) = (time_beside_large_layers(api, false), time_beside_large_layers(api, true))
  if nested > flat * 3 {
    panic("an edit takes {nested} if layers nest, and {flat} if they don't")
  }

  // On Windows, :term is a kill.
  stopped = exec.stop(server, :term, 10s)
  if stopped is not :exited(0) and Process.system() is not :windows {
    panic("the server didn't stop cleanly")
  }
}
