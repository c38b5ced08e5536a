// These tests run the real server on a simulated network, disk and clock.
import json
import server/access_test { Customer }
import server/request_search
import server/scenarios { anonymous }
import ./scenes { add_member, add_poem, add_project, add_text, mark, refusal, sign_up, with_server }

test "a project needs a title and an account" with scenarios {
  with_server(() => {
    ann = sign_up("ann")
    expect ann.post("/projects", `{"title":"김소월"}`).text_at("title") == "김소월"
    expect ann.post("/projects", `{"title":" "}`).status() == 400
    expect anonymous().post("/projects", `{"title":"김소월"}`).status() == 401
  })
}

test "the owner chooses the members, and they may leave" with scenarios {
  with_server(() => {
    (ann, bo, cy) = (sign_up("ann"), sign_up("bo"), sign_up("cy"))
    project = add_project(ann)
    members = "{project}/members"
    expect bo.get(members).status() == 404

    bo_seat = add_member(ann, project, "bo", "collaborator")
    expect bo.get("/projects").text_at("items.0.role") == "collaborator"
    expect refusal(bo.post(members, `{"name":"cy","role":"reader"}`)) == "403 not_allowed"
    expect refusal(ann.post(members, `{"name":"dee","role":"reader"}`)) == "400 unknown_account"
    expect refusal(ann.post(members, `{"name":"ann","role":"reader"}`)) == "409 is_owner"
    expect ann.post(members, `{"name":"cy","role":"owner"}`).status() == 400

    expect add_member(ann, project, "bo", "reader") == bo_seat
    expect bo.get("/projects").text_at("items.0.role") == "reader"
    cy_seat = add_member(ann, project, "cy", "reader")
    expect cy.get(members).int_at("items.size") == 3
    expect cy.delete(bo_seat).status() == 403
    expect cy.delete(cy_seat).status() == 204 and ann.delete(bo_seat).status() == 204
    expect bo.get(members).status() == 404 and cy.get("/projects").int_at("items.size") == 0
  })
}

// Makes a project with one of everything, for the tests below, which find each route by themselves.
// They copy its requests, so those have each type of value, and ask for a search's second page.
fn set_up_customer(name: Str) -> Customer {
  (owner, helper) = (sign_up(name), sign_up("{name}-helper"))
  (reader, spare) = (sign_up("{name}-reader"), sign_up("{name}-spare"))
  project = add_project(owner)
  _ = add_member(owner, project, helper.name, "collaborator")
  _ = add_member(owner, project, reader.name, "reader")
  spare_seat = add_member(owner, project, spare.name, "collaborator")

  expect owner.put("{project}/layers/line", `{"may_overlap":false,"must_cover":true}`).status()
    == 201
  image = `{"nests_in":"line","fields":[{"name":"sense","type":"choice","choices":["sight"]},`
    + `{"name":"weight","type":"integer","required":true},{"name":"literal","type":"boolean"},`
    + `{"name":"why","type":"text"}]}`
  values = `{"weight":1,"sense":"sight","literal":true,"why":"Seen by ` + name + `"}`
  expect owner.put("{project}/layers/image", image).status() == 201
  sound = `{"fields":[{"name":"beats","type":"integer"}]}`
  expect owner.put("{project}/layers/sound", sound).status() == 201

  poem = add_poem(owner, project)
  original = add_text(owner, poem, "ko", "달이 밝다 {name}")
  translation = add_text(owner, poem, "en", "The moon of {name}")
  expect mark(helper, original, "sound", 3, 5, `{"beats":2}`).status() == 201
  expect mark(helper, original, "line", 0, 6 + name.size).status() == 201
  expect mark(helper, translation, "line", 0, 12 + name.size).status() == 201
  moon = "{project}/notes/" + mark(helper, original, "image", 0, 1, values).text_at("id")
  expect helper.put("{moon}/fields", `{"fields":{"weight":2}}`).status() == 200
  expect helper.put("{moon}/fields", "\{\"fields\":{values}}").status() == 200
  english_moon = mark(helper, translation, "image", 4, 8, values).text_at("id")
  expect helper.put("{moon}/links/{english_moon}", "").status() == 204
  expect helper.put("{original}/layers/sound/finished", "").status() == 204
  expect helper.delete("{original}/layers/sound/finished").status() == 204
  expect helper.put("{original}/layers/line/finished", "").status() == 204
  revision = json.object().put("replaces", 1).put("body", "The sun of {name}").finish()
  expect owner.post("{translation}/revisions", revision).int_at("flagged.size") == 2
  expect reader.get("{translation}/review").int_at("items.size") == 2
  query = `{"find":{"with":[{"relation":"linked","note":{}}],"without":[{"relation":"inside","note":{"layer":"image"}}]}}`
  expect reader.post("{project}/search", query).int_at("items.size") == 1
  images = `{"find":{"fields":` + values + `},"limit":1`
  next = reader.post("{project}/search", images + "}").json_at("next")
  expect reader.post("{project}/search", images + ",\"from\":{next}}").int_at("items.size") == 1

  literal = `{"literal":true,"weight":3}`
  bright = "{project}/notes/" + mark(helper, original, "image", 3, 5, literal).text_at("id")
  expect helper.put("{bright}/fields", "\{\"fields\":{literal}}").status() == 200
  found = reader.post("{project}/search", "\{\"find\":\{\"fields\":{literal}}}")
  expect found.int_at("items.size") == 1

  quote = `"quote":"밝다","occurrence":1`
  quoted =
    helper.post("{original}/notes", `{"layer":"sound","revision":1,` + quote + "}").text_at("id")
  for target in [`"start":0,"end":2`, quote] {
    span = "\{\"revision\":1,{target}}"
    expect helper.put("{project}/notes/{quoted}/span", span).status() == 200
  }

  by_quote = "\{\"revision\":1,\"place\":[\{\"note\":\"{quoted}\",{quote}}],"
    + "\"add\":[\{\"layer\":\"sound\",{quote}}]}"
  expect helper.post("{original}/review", by_quote).int_at("added.size") == 1

  sounds = List.filled_by(4, at => mark(helper, original, "sound", at, at + 1).json_at("id"))
  placings = sounds[..2].map(id => `{"note":` + id + `,"start":0,"end":2}`).join(",")
  addition = `{"layer":"sound","start":3,"end":4,"fields":{"beats":1}}`
  review = "\{\"revision\":1,\"place\":[{placings}],\"add\":[{addition},{addition}],"
    + "\"delete\":[{sounds[2..].join(",")}]}"
  expect helper.post("{original}/review", review).int_at("added.size") == 2

  second = add_text(owner, poem, "en", "A moon of {name}")
  flagged = [6, 9].map(end => mark(helper, second, "sound", 0, end).json_at("id")).join(",")
  expect owner.post("{second}/revisions", revision).int_at("flagged.size") == 2
  accepting = "\{\"revision\":2,\"accept\":[{flagged}],\"accept_unchanged\":true}"
  expect helper.post("{second}/review", accepting).json_at("flagged") == "[]"

  // These can be deleted.
  _ = (add_poem(owner, project), add_project(owner))
  for unused in ["rhyme", "meter"] {
    expect owner.put("{project}/layers/{unused}", `{}`).status() == 201
  }

  expect owner.delete("{project}/layers/rhyme").status() == 204
  expect owner.delete(add_project(owner)).status() == 204

  Customer {
    people: [owner, helper, reader],
    leavers: [(spare, owner.new_request("DELETE", spare_seat, ""))],
    refused: [(reader, "POST PUT DELETE /projects/:project/* except /projects/:project/search")],
  }
}

test "each route keeps projects apart" with scenarios {
  set_time_limit(5m)

  // An owner may add any account to their project, by its name.
  access_test.run(with_server, set_up_customer, [
    :shared_input("POST /projects/:project/members", "name"),
  ])
}

test "no sequence of requests breaks a rule" (seed: request_search.Seed) with scenarios {
  set_time_limit(5m)
  request_search.run(with_server, seed, set_up_customer)
}
