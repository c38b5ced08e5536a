// Rows are private, but their keys and counts aren't. These tests play a scene with and without a
// secret, and fail if an outsider is sent anything different, even a refusal or a count.
import server/scenarios { Reply, TestClient }
import server/two_worlds
import ./scenes { add_member, at_desk, add_poem, add_project, add_text, mark, sign_up, with_server }

with scenarios

// The test tries each id in each input of each route, so the scene has few of them.
test "an outsider can't tell that a project exists, or what's in it" {
  set_time_limit(10m)
  two_worlds.run(with_server, worlds => {
    (ann, bo) = (sign_up("ann"), sign_up("bo"))
    _ = add_project(bo)
    made = worlds.secretly(ann, [bo], () => ann.post("/projects", `{"title":"Unpublished"}`))
    hidden = "/projects/" + made.text_at("id")
    secret = worlds.secretly(ann, [bo], () => {
      expect ann.put("{hidden}/layers/image", `{}`).status() == 201
      mark(ann, add_text(ann, add_poem(ann, hidden), "ko", "달"), "image", 0, 1)
    })

    // It doesn't think of these requests by itself.
    id = secret.text_at("id")
    _ = bo.put("{hidden}/notes/{id}/fields", `{"fields":{}}`)
    _ = bo.put("{hidden}/notes/{id}/links/{id}", "")
    _ = bo.delete("{hidden}/layers/image")
    _ = bo.delete(hidden)
  })
}

// Gives a project a poem with two linked notes, and returns the reply that shows one of them.
fn fill(owner: TestClient, project: Str) -> Reply {
  expect owner.put("{project}/layers/image", `{}`).status() == 201
  poem = add_poem(owner, project)
  ko = mark(owner, add_text(owner, poem, "ko", "달"), "image", 0, 1)
  en = mark(owner, add_text(owner, poem, "en", "moon"), "image", 0, 4)
  note = "{project}/notes/" + ko.text_at("id")
  expect owner.put("{note}/links/" + en.text_at("id"), "").status() == 204
  owner.get(note)
}

// Returns all that Bo is sent, for searches that name what's in the hidden project.
fn search_replies(bo: TestClient, projects: [Text], secret: Reply) -> List<Text> {
  (poem, text, note) = (secret.text_at("poem"), secret.text_at("text"), secret.text_at("id"))
  queries = [
    `{"find":{},"limit":2}`,
    `{"find":{"layer":"rhyme"}}`,
    `{"find":{"fields":{"beats":1}}}`,
    `{"find":{"without":[{"relation":"linked","note":{"text":"` + text + `"}}]}}`,
    `{"find":{},"poem":"` + poem + `"}`,
    `{"find":{},"from":"` + "{poem}.{text}.{note}" + `"}`,
  ]

  projects.flat_map(project => queries.map(query => {
    reply = bo.post("{project}/search", query)
    "{reply.status()} {reply.body}"
  }))
}

// A search has too many inputs for that test to vary, so this one deletes the secret and asks
// again.
test "an outsider's searches are answered the same once a project is gone" {
  with_server(() => {
    (ann, bo) = (sign_up("ann"), sign_up("bo"))
    (earlier, own, later) = (add_project(ann), add_project(bo), add_project(ann))
    _ = fill(bo, own)
    hidden = each(earlier, later)
    rhyme = `{"fields":[{"name":"beats","type":"integer"}]}`
    expect ann.put("{hidden}/layers/rhyme", rhyme).status() == 201
    secret = fill(ann, hidden)
    with_secret = search_replies(bo, [own, hidden], secret)

    english = ann.get("{hidden}/notes/" + secret.text_at("links.0")).text_at("text")
    for path in [
      "/texts/{english}",
      "/texts/" + secret.text_at("text"),
      "/poems/" + secret.text_at("poem"),
      "",
    ] {
      expect ann.delete(hidden + path).status() == 204
    }

    expect search_replies(bo, [own, hidden], secret) == with_secret
  })
}

test "someone who has lost their place can't read a quote by repeating an earlier write" {
  at_desk(desk => {
    bo = sign_up("bo").with_header("idempotency-key", "k")
    seat = add_member(desk.client, desk.project, "bo", "collaborator")
    for _ in 0..2 {
      expect mark(bo, desk.ko, "image", 0, 5).text_at("quote") == "달이 밝은"
    }

    whole_project: List<Text> = [desk.ko, desk.en, desk.poem, desk.project]
    removed: List<Text> = each([seat], whole_project)
    for path in removed { expect desk.client.delete(path).status() == 204 }
    repeated = mark(bo, desk.ko, "image", 0, 5)
    expect repeated.status() == 409 and not repeated.contains("달이 밝은")
  })
}
