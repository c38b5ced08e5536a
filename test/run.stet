// Runs the built server, for what a simulation can't show: real sockets and files, and the time
// that the largest requests take. Each function that `main` calls is one scenario, with a text or a
// project of its own, and panics if the server's answer is wrong or too slow.
import exec
import json { Json }
import settings
import unicode
import unix
import web

const max_notes = 5000

// The project's layers. Notes may overlap in `sound`, but not in those that `line_layer` names.
const sound_layer: Text = "sound"
const line_layer_count = 20

fn line_layer(number: Int) -> Text { "line-{number}" }

fn main() {
  var server = start()
  desk = set_up()

  lines = longest_lines()
  revise_longest_text(desk, lines)
  _ = exec.stop(server, :kill, 0s)
  server = start()
  search_what_was_saved(desk, lines)

  revise_beside_long_characters(desk)
  review_every_note(desk, lines)
  review_by_quotes(desk)
  shift_many_refrains(desk)
  edit_beside_nested_layers(desk)
  stop_cleanly(edit server)
}

// Starts the server, and waits until it says that it's ready.
fn start() -> exec.Child {
  program = settings.program("PROGRAM") else panic("PROGRAM isn't set")
  options = exec.Start { output: :pipe, error: :inherit, overrides: exec.any_environment() }
  :started(server) = exec.start(program, options) else panic("the server didn't start")
  if Exec.stream(server, :output)?.next() is none { panic("the server didn't start") }
  server
}

// On Windows, :term is a kill.
fn stop_cleanly(edit server: exec.Child) {
  if exec.stop(server, :term, 10s) is not :exited(0) and Process.system() is not :windows {
    panic("the server didn't stop cleanly")
  }
}

fn syllable(n: Int) -> Char { Char.of(u32(0xAC00 + n % 100)) else panic("not a syllable") }

// The lines of the longest text, one for each note that it may have. Each is 20 bytes, and six
// characters.
fn longest_lines() -> List<Text> {
  List.filled_by(max_notes, i => unicode.nfd("달") + "{syllable(i)}{syllable(i / 100)}月 \n")
}

// Marks each line of the longest text. Then it drops the first, and changes the rest's encoding.
fn revise_longest_text(desk: Desk, lines: [Text]) {
  body = lines.join("")
  if body.size != 100_000 { panic("the text has {body.size} bytes") }
  text = desk.add_text("ko", body)
  for i in 0..max_notes {
    desk.mark(text, line_layer(i % line_layer_count), i * 6, i * 6 + 4)
  }

  desk.revise(text, 1, unicode.nfc(lines[1..].join("")), keeps: max_notes - 1)
}

// After a kill, that revision is all really on the disk.
fn search_what_was_saved(desk: Desk, lines: [Text]) {
  if desk.search(`{"find":{"flagged":true}}`) != [Hit { quote: unicode.trim(lines[0]) }] {
    panic("the wrong notes are flagged")
  }

  // This compares every pair of notes.
  if not desk.search(`{"find":{"with":[{"relation":"overlaps","note":{}}]}}`).is_empty() {
    panic("notes overlap after the revision")
  }
}

// One character can be nearly as long as a text. However many notes are beside it, and on whichever
// side, a revision has time to carry them all.
fn revise_beside_long_characters(desk: Desk) {
  text = desk.add_text("en", "moon")
  add = List.filled(max_notes - 1, Addition { layer: sound_layer, start: 0, end: 4 })
  _ = desk.review(text, Review { revision: 1, add })
  desk.mark(text, sound_layer, 0, 4)

  accents = "\u{301}".repeat(49_990)
  moons = "🌙\u{200D}".repeat(14_000) + "🌙"
  bodies = [",{accents}moon", "moon,{accents}", "{moons}moon", "moon{moons}"]
  for at, body in bodies { desk.revise(text, at + 1, body, keeps: max_notes) }
}

// One review can add, accept or place all of a text's notes, and the quota is for its end result.
fn review_every_note(desk: Desk, lines: [Text]) {
  text = desk.add_text("ko", lines.join(""))
  layer = line_layer(0)
  add = List.filled_by(max_notes, i => Addition { layer, start: i * 6, end: i * 6 + 4 })
  ids = desk.review(text, Review { revision: 1, add }).added

  desk.revise(text, 1, lines.reversed().join(""), keeps: 1)
  accepted = desk.review(text, Review { revision: 2, accept_unchanged: true })
  if not accepted.flagged.is_empty() { panic("notes on lines that moved weren't accepted") }

  desk.revise(text, 2, "x".repeat(100_000), keeps: 0)
  place = List.filled_by(max_notes, i => Placing { note: ids[i], start: i * 20, end: i * 20 + 20 })
  placed = desk.review(text, Review { revision: 3, place })
  if not placed.flagged.is_empty() { panic("notes that were placed are still flagged") }

  one_more = Review { revision: 3, add: [Addition { layer: line_layer(1), start: 0, end: 1 }] }
  over = web.Request { method: "POST", body: :json(json.encode(one_more)) }
  status = desk.api.send("/projects/{desk.project}/texts/{text}/review", over).status()
  if status != 409 { panic("a note over the quota got {status}") }
  _ = desk.review(text, Review { ..one_more, delete: [ids[0]] })
}

// Quotes may be many, occur everywhere, or be long and overlap themselves.
fn review_by_quotes(desk: Desk) {
  words = List.filled_by(max_notes, i => "w{(i + 1).zero_pad(4)}")
  each_word = words.map(quote => Quoted { quote })
  mark_by_quotes(desk, words.join(" "), each_word, Span { start: 29_994, end: 29_999 })

  body = "x".repeat(100_000)
  common = List.filled_by(max_notes, i => Quoted { quote: "x", occurrence: 95_001 + i })
  mark_by_quotes(desk, body, common, Span { start: 99_999, end: 100_000 })

  long = List.filled_by(20, i => Quoted { quote: "x".repeat(49_981 + i), occurrence: 50_001 })
  mark_by_quotes(desk, body, long, Span { start: 50_000, end: 100_000 })
}

data Quoted is Json { layer: Text = sound_layer, quote: Text, occurrence: Int? = none }
data ReviewByQuote is Json { revision: Int = 1, add: List<Quoted> }

// Adds a text, marks it in one review within 10 seconds, and checks where the last note is.
fn mark_by_quotes(desk: Desk, body: Str, add: [Quoted], last: Span) {
  text = desk.add_text("en", body)
  sent = json.encode(ReviewByQuote { add })
  began = Clock.monotonic()
  added = desk.api.post_json<Reviewed>("/projects/{desk.project}/texts/{text}/review", sent).added
  took = Clock.monotonic() - began
  if took > 10s { panic("a review of {add.size} quotes took {took}") }
  desk.check_span(added[add.size - 1], last)
}

// Each stanza's refrain is told from thousands of others when one is cut and another is added.
fn shift_many_refrains(desk: Desk) {
  stanzas = List.filled_by(4001, i => "day {(i + 1).zero_pad(4)}\nflowers bloom")
  text = desk.add_text("en", stanzas[..4000].join("\n\n"))
  layer = line_layer(0)
  add = List.filled_by(4000, i => Addition { layer, start: i * 24 + 9, end: i * 24 + 22 })
  ids = desk.review(text, Review { revision: 1, add }).added

  began = Clock.monotonic()
  desk.revise(text, 1, stanzas[1..].join("\n\n"), keeps: 3999)
  took = Clock.monotonic() - began
  if took > 10s { panic("a revision of 4,000 stanzas took {took}") }

  flagged = desk.review(text, Review { revision: 2, accept_unchanged: true }).flagged
  if flagged != [ids[0]] { panic("the note in the stanza that was cut isn't flagged") }
  desk.check_span(ids[3999], Span { start: 95_961, end: 95_974 })
}

// Every project's writers wait for an edit, so deep nesting mustn't multiply its time.
fn edit_beside_nested_layers(desk: Desk) {
  flat = time_beside_large_layers(desk.api, are_nested: false)
  nested = time_beside_large_layers(desk.api, are_nested: true)
  if nested > flat * 3 {
    panic("an edit takes {nested} if layers nest, and {flat} if they don't")
  }
}

// Fills a project with the largest layers, and returns the best time for a small edit to another.
fn time_beside_large_layers(api: web.Client, are_nested: Bool) -> Duration {
  project = add_project(api)
  choices = json.encode(List.filled_by(200, i => "{i}"))
  fields = List
    .filled_by(30, i => "\{\"name\":\"{i}\",\"type\":\"choice\",\"choices\":{choices}}")
    .join(",")
  for layer in 0..99 {
    outer = if are_nested and layer > 0 { "\"large-{layer - 1}\"" } else { "null" }
    define(api, project, "large-{layer}", "\{\"fields\":[{fields}],\"nests_in\":{outer}}")
  }

  var best = 1h
  for turn in 0..10 {
    began = Clock.monotonic()
    define(api, project, "small", "\{\"may_overlap\":{turn % 2 == 0}}")
    best = min(best, Clock.monotonic() - began)
  }

  best
}

// The rest of this file sends the requests. A project, a poem or a text is known by its id.

data Desk { api: web.Client, project: Text, poem: Text }
data Joined is Json { token: Text }
data Made is Json { id: Text }

// Joins, and makes a project with its layers and one poem.
fn set_up() -> Desk {
  url = settings.url("URL") else panic("URL isn't set")
  var api = web.Client { site: web.site(url) }
  token = api.post_json<Joined>("/join", `{"name":"ann","password":"a long password"}`).token
  api.auth = web.bearer_from_secret(copy token, url)

  project = add_project(api)
  define(api, project, sound_layer, `{}`)
  for i in 0..line_layer_count { define(api, project, line_layer(i), `{"may_overlap":false}`) }
  poem = api.post_json<Made>("/projects/{project}/poems", `{"title":"진달래꽃"}`).id
  Desk { api, project, poem }
}

fn add_project(api: web.Client) -> Text {
  api.post_json<Made>("/projects", `{"title":"김소월"}`).id
}

fn define(api: web.Client, project: Str, layer: Str, definition: Str) {
  request = web.Request { method: "PUT", body: :json(definition) }
  _ = api.request("/projects/{project}/layers/{layer}", request)
}

data NewText is Json { language: Text, body: Text }

fn Desk.add_text(self, language: Str, body: Str) -> Text {
  new = json.encode(NewText { language, body })
  @api.post_json<Made>("/projects/{@project}/poems/{@poem}/texts", new).id
}

data NewNote is Json { layer: Text, revision: Int = 1, start: Int, end: Int }

fn Desk.mark(self, text: Str, layer: Str, start: Int, end: Int) {
  _ = @api.post_json<Made>("/projects/{@project}/texts/{text}/notes", json.encode(NewNote {
    layer,
    start,
    end,
  }))
}

data Span is Json { start: Int, end: Int }

fn Desk.check_span(self, note: Str, wanted: Span) {
  found = @api.get_json<Span>("/projects/{@project}/notes/{note}")
  if found != wanted { panic("a note is at {found}, and not {wanted}") }
}

data NewRevision is Json { replaces: Int, body: Text }
data Revised is Json { kept: Int }

fn Desk.revise(self, text: Str, replaces: Int, body: Str, keeps: Int) {
  revision = json.encode(NewRevision { replaces, body })
  kept = @api.post_json<Revised>("/projects/{@project}/texts/{text}/revisions", revision).kept
  if kept != keeps {
    panic("revision {replaces + 1} kept {kept} notes, and not {keeps}")
  }
}

data Placing is Json { note: Text, start: Int, end: Int }
data Addition is Json { layer: Text, start: Int, end: Int }
data Reviewed is Json { added: List<Text>, flagged: List<Text> }

data Review is Json {
  revision: Int,
  place: List<Placing> = [],
  add: List<Addition> = [],
  delete: List<Text> = [],
  accept_unchanged: Bool = false,
}

fn Desk.review(self, text: Str, sent: Review) -> Reviewed {
  @api.post_json<Reviewed>("/projects/{@project}/texts/{text}/review", json.encode(sent))
}

data Hit is Json { quote: Text }
data Hits is Json { items: List<Hit> }

fn Desk.search(self, query: Str) -> List<Hit> {
  @api.post_json<Hits>("/projects/{@project}/search", query).items
}
