// Helpers for the tests that run the real server on a simulated network, disk and clock.
import json { Json }
import server/scenarios { Reply, TestClient, anonymous, as_user }
import ./main

pub fn sign_up(name: Str) -> TestClient {
  as_user(name).with_login(anonymous().post("/join", "name={name}&password={name}+password", :form))
}

// Returns the new project's path.
pub fn add_project(owner: TestClient) -> Text {
  "/projects/" + owner.post("/projects", `{"title":"Poems of ` + owner.name + `"}`).text_at("id")
}

// Returns the new member's path.
pub fn add_member(owner: TestClient, project: Str, name: Str, role: Str) -> Text {
  body = json.object().put("name", name).put("role", role).finish()
  "{project}/members/" + owner.post("{project}/members", body).text_at("id")
}

// Returns a refusal's status and code, as in "409 overlaps".
pub fn refusal(reply: Reply) -> Text { "{reply.status()} " + reply.text_at("error") }

// Returns the new poem's path.
pub fn add_poem(owner: TestClient, project: Str) -> Text {
  body = json.object().put("title", "A poem of {owner.name}").finish()
  "{project}/poems/" + owner.post("{project}/poems", body).text_at("id")
}

// Returns the new text's path.
pub fn add_text(owner: TestClient, poem: Str, language: Str, body: Str) -> Text {
  new = json.object().put("language", language).put("body", body).finish()
  (project, _) = poem.cut_text("/poems/")
  "{project}/texts/" + owner.post("{poem}/texts", new).text_at("id")
}

pub fn with_server(scene: fn()) { scenarios.run(main.main, scene) }

// Sends a new note for the text at this path.
pub fn mark(
  client: TestClient,
  text: Str,
  layer: Str,
  start: Int,
  end: Int,
  fields: Str = `{}`,
  revision: Int = 1,
) -> Reply {
  place = "\"revision\":{revision},\"start\":{start},\"end\":{end}"
  client.post("{text}/notes", "\{\"layer\":{json.quote(layer)},{place},\"fields\":{fields}}")
}

// Returns the members of a request that say where a note is by its words.
pub fn quoting(quote: Str, occurrence: Int? = none) -> Text {
  "\"quote\":{json.quote(quote)}" + (occurrence.map(it => ",\"occurrence\":{it}") else "")
}

// On "the moon rises", each of these gets 400. They're to go after another member.
pub const bad_targets: List<Text> = [
  `,"quote":"moon","start":4`,
  `,"quote":"moon","end":8`,
  `,"quote":"moon","start":4,"end":8`,
  `,"start":4`,
  `,"end":8`,
  "",
  `,"quote":null`,
  `,"quote":""`,
  `,"quote":"moon","occurrence":0`,
  `,"quote":"moon","occurrence":-1`,
  `,"start":4,"end":8,"occurrence":1`,
  `,"occurrence":1`,
]

// A project with one poem in Korean and English, and the `client` who sends the requests. The Texts
// are paths.
pub data Desk { client: TestClient, project: Text, poem: Text, ko: Text, en: Text }

pub const korean = "달이 밝은\n강을 건너시네"
pub const english = "She crosses the river\nbright with the moon"

// Each layer's name and definition. Words nest in lines, and images may be anywhere.
const usual_layers: [(Str, Str)] = [
  ("line", `{"may_overlap":false,"must_cover":true}`),
  ("word", `{"may_overlap":false,"nests_in":"line"}`),
  ("image", `{"fields":[{"name":"of","type":"text"}]}`),
]

// Runs a scene at a desk that has no notes yet. Its client is Ann, who owns the project, and `body`
// is its English text.
pub fn at_desk(body: Str = english, layers: [(Str, Str)] = usual_layers, scene: fn(Desk)) {
  with_server(() => {
    ann = sign_up("ann")
    project = add_project(ann)
    poem = add_poem(ann, project)
    (ko, en) = (add_text(ann, poem, "ko", korean), add_text(ann, poem, "en", body))
    desk = Desk { client: ann, project, poem, ko, en }
    for (name, definition) in layers { expect desk.define(name, definition).status() == 201 }
    scene(desk)
  })
}

pub fn Desk.define(self, layer: Str, definition: Str) -> Reply {
  @client.put("{@project}/layers/{layer}", definition)
}

pub fn Desk.note_path(self, id: Str) -> Text { "{@project}/notes/{id}" }

// Adds a note, and returns its path.
pub fn Desk.note(
  self,
  text: Str,
  layer: Str,
  start: Int,
  end: Int,
  fields: Str = `{}`,
  revision: Int = 1,
) -> Text {
  @note_path(mark(@client, text, layer, start, end, fields, revision).text_at("id"))
}

// Adds another poem to the project, and returns its path.
pub fn Desk.new_poem(self) -> Text { add_poem(@client, @project) }

// Adds a text to the desk's poem or to another, and returns its path.
pub fn Desk.text(self, body: Str, language: Str = "en", poem: Str? = none) -> Text {
  add_text(@client, poem else @poem, language, body)
}

pub fn Desk.mark_quote(self, text: Str, layer: Str, quote: Str, occurrence: Int? = none) -> Reply {
  @client.post(
    "{text}/notes",
    "\{\"layer\":\"{layer}\",\"revision\":1,{quoting(quote, occurrence)}}",
  )
}

pub fn Desk.move(self, note: Str, start: Int, end: Int, revision: Int = 1) -> Reply {
  span = json.object().put("revision", revision).put("start", start).put("end", end)
  @client.put("{note}/span", span.finish())
}

pub fn Desk.revise(self, text: Str, replaces: Int, body: Str) -> Reply {
  @client.post(
    "{text}/revisions",
    json.object().put("replaces", replaces).put("body", body).finish(),
  )
}

// Describes a note by its quote, its start, its revision and its flag.
pub fn Desk.place_of(self, note: Str) -> Text {
  found = @client.get(note)
  found.text_at("quote")
    + " at {found.int_at("start")} in {found.int_at("revision")}, "
    + found.json_at("flag")
}

pub data Offer is Json { kind: Text, revision: Int, start: Int, end: Int, quote: Text }
pub data Flagged is Json { id: Text, suggestion: Offer? }

// Returns the first page of a text's flagged notes.
pub fn Desk.flagged_on(self, text: Str) -> List<Flagged> {
  json.decode<List<Flagged>>(@client.get("{text}/review").json_at("items"))
}

pub fn id_of(path: Str) -> Str { path.cut_last('/').1 else path }

pub fn Desk.link(self, note: Str, other: Str) -> Reply {
  @client.put("{note}/links/{id_of(other)}", "")
}
