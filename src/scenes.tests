// Helpers for the tests that run the real server on a simulated network, disk and clock.
import json
import server/scenarios { Reply, TestClient, anonymous, as_user }
import ./main

pub fn sign_up(name: Str) -> TestClient {
  as_user(name).with_login(anonymous().post("/join", "name={name}&password={name}+password", :form))
}

// Returns the new project's path.
pub fn add_project(owner: TestClient) -> Text {
  "/projects/" + owner.post("/projects", `{"title":"Poems of ` + owner.name + `"}`).text_at("id")
}

// Returns the new member's path.
pub fn add_member(owner: TestClient, project: Str, name: Str, role: Str) -> Text {
  body = json.object().put("name", name).put("role", role).finish()
  "{project}/members/" + owner.post("{project}/members", body).text_at("id")
}

// Returns a refusal's status and code, as in "409 overlaps".
pub fn refusal(reply: Reply) -> Text { "{reply.status()} " + reply.text_at("error") }

// Returns the new poem's path.
pub fn add_poem(owner: TestClient, project: Str) -> Text {
  body = json.object().put("title", "A poem of {owner.name}").finish()
  "{project}/poems/" + owner.post("{project}/poems", body).text_at("id")
}

// Returns the new text's id.
pub fn add_text(owner: TestClient, poem: Str, language: Str, body: Str) -> Text {
  new = json.object().put("language", language).put("body", body).finish()
  owner.post("{poem}/texts", new).text_at("id")
}

pub fn with_server(scene: fn()) { scenarios.run(main.main, scene) }
