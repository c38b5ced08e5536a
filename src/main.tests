// These tests run the real server on a simulated network, disk and clock.
import server/access_test { Customer }
import server/request_search
import server/scenarios { anonymous }
import ./scenes {
  add_member, add_poem, add_project, add_text, Desk, mark, quoting, refusal, sign_up, with_server,
}

test "a project needs a title and an account" with scenarios {
  with_server(() => {
    ann = sign_up("ann")
    expect ann.post("/projects", `{"title":"김소월"}`).text_at("title") == "김소월"
    expect ann.post("/projects", `{"title":" "}`).status() == 400
    expect anonymous().post("/projects", `{"title":"김소월"}`).status() == 401
  })
}

test "the owner chooses the members, and they may leave" with scenarios {
  with_server(() => {
    (ann, bo, cy) = (sign_up("ann"), sign_up("bo"), sign_up("cy"))
    project = add_project(ann)
    members = "{project}/members"
    expect bo.get(members).status() == 404

    bo_seat = add_member(ann, project, "bo", "collaborator")
    expect bo.get("/projects").text_at("items.0.role") == "collaborator"
    expect refusal(bo.post(members, `{"name":"cy","role":"reader"}`)) == "403 not_allowed"
    expect refusal(ann.post(members, `{"name":"dee","role":"reader"}`)) == "400 unknown_account"
    expect refusal(ann.post(members, `{"name":"ann","role":"reader"}`)) == "409 is_owner"
    expect ann.post(members, `{"name":"cy","role":"owner"}`).status() == 400

    expect add_member(ann, project, "bo", "reader") == bo_seat
    expect bo.get("/projects").text_at("items.0.role") == "reader"
    cy_seat = add_member(ann, project, "cy", "reader")
    expect cy.get(members).int_at("items.size") == 3
    expect cy.delete(bo_seat).status() == 403
    expect cy.delete(cy_seat).status() == 204 and ann.delete(bo_seat).status() == 204
    expect bo.get(members).status() == 404 and cy.get("/projects").int_at("items.size") == 0
  })
}

// Makes a project with one of everything, for the two tests at the end. They find each route by
// themselves, but can't make up a request that needs a value of a field's type, a quote or a
// flagged note. So each function below sends examples for some routes, and they copy those.
// Texts have `name` in them, since that's how a leak is recognized.
fn set_up_customer(name: Str) -> Customer {
  (owner, helper) = (sign_up(name), sign_up("{name}-helper"))
  (reader, spare) = (sign_up("{name}-reader"), sign_up("{name}-spare"))
  project = add_project(owner)
  _ = add_member(owner, project, helper.name, "collaborator")
  _ = add_member(owner, project, reader.name, "reader")
  spare_seat = add_member(owner, project, spare.name, "collaborator")
  poem = add_poem(owner, project)
  ko = add_text(owner, poem, "ko", "달이 밝다 {name}")
  en = add_text(owner, poem, "en", "The moon of {name}")
  owning = Desk { client: owner, project, poem, ko, en }
  (helping, reading) = (Desk { ..owning, client: helper }, Desk { ..owning, client: reader })

  define_layers(owning)
  mark_and_link(helping, name)
  finish_and_reopen(helping)
  revise_and_list_flags(owning, reading, name)
  search_by_clauses_and_fields(reading, name)
  place_by_quote(helping)
  review_by_positions(helping)
  accept_suggestions(owning, helping, name)
  delete_unused(owning)

  Customer {
    people: [owner, helper, reader],
    leavers: [(spare, owner.new_request("DELETE", spare_seat, ""))],
    refused: [(reader, "POST PUT DELETE /projects/:project/* except /projects/:project/search")],
  }
}

// PUT /layers/:layer, with each rule and each type of field.
fn define_layers(desk: Desk) {
  image = `{"nests_in":"line","fields":[{"name":"sense","type":"choice","choices":["sight"]},`
    + `{"name":"weight","type":"integer","required":true},{"name":"literal","type":"boolean"},`
    + `{"name":"why","type":"text"}]}`
  expect desk.define("line", `{"may_overlap":false,"must_cover":true}`).status() == 201
  expect desk.define("image", image).status() == 201
  expect desk.define("sound", `{"fields":[{"name":"beats","type":"integer"}]}`).status() == 201
}

// An image's fields: just an integer, a boolean as well, and then one of each type.
const with_integer = `{"weight":2}`
const with_boolean = `{"literal":true,"weight":3}`

fn all_values(name: Str) -> Text {
  `{"weight":1,"sense":"sight","literal":true,"why":"Seen by ` + name + `"}`
}

// POST /notes by positions, PUT /fields, and PUT /links.
fn mark_and_link(desk: Desk, name: Str) {
  _ = desk.note(desk.ko, "sound", 3, 5, `{"beats":2}`)
  _ = desk.note(desk.ko, "line", 0, 6 + name.size)
  _ = desk.note(desk.en, "line", 0, 12 + name.size)
  moon = desk.note(desk.ko, "image", 0, 1, all_values(name))
  set_fields(desk, moon, with_integer)
  set_fields(desk, moon, all_values(name))
  expect desk.link(moon, desk.note(desk.en, "image", 4, 8, all_values(name))).status() == 204
  set_fields(desk, desk.note(desk.ko, "image", 3, 5, with_boolean), with_boolean)
}

fn set_fields(desk: Desk, note: Str, values: Str) {
  expect desk.client.put("{note}/fields", "\{\"fields\":{values}}").status() == 200
}

// PUT and DELETE /finished. The lines stay finished, so that an edit can open a gap.
fn finish_and_reopen(desk: Desk) {
  expect desk.client.put("{desk.ko}/layers/sound/finished", "").status() == 204
  expect desk.client.delete("{desk.ko}/layers/sound/finished").status() == 204
  expect desk.client.put("{desk.ko}/layers/line/finished", "").status() == 204
}

// POST /revisions, which leaves two notes flagged for GET /review to show.
fn revise_and_list_flags(owning: Desk, reading: Desk, name: Str) {
  expect owning.revise(owning.en, 1, "The sun of {name}").int_at("flagged.size") == 2
  expect reading.flagged_on(reading.en).size == 2
}

// POST /search, with each kind of clause, each type of value, and a second page.
fn search_by_clauses_and_fields(desk: Desk, name: Str) {
  path = "{desk.project}/search"
  clauses = `{"find":{"with":[{"relation":"linked","note":{}}],`
    + `"without":[{"relation":"inside","note":{"layer":"image"}}]}}`
  expect desk.client.post(path, clauses).int_at("items.size") == 1

  images = `{"find":{"fields":` + all_values(name) + `},"limit":1`
  next = desk.client.post(path, images + "}").json_at("next")
  expect desk.client.post(path, images + ",\"from\":{next}}").int_at("items.size") == 1

  literal = "\{\"find\":\{\"fields\":{with_boolean}}}"
  expect desk.client.post(path, literal).int_at("items.size") == 1
}

// A quote and its occurrence in POST /notes, PUT /span and POST /review, and positions in PUT
// /span.
fn place_by_quote(desk: Desk) {
  id = desk.mark_quote(desk.ko, "sound", "밝다", 1).text_at("id")
  (note, quote) = (desk.note_path(id), quoting("밝다", 1))
  expect desk.move(note, 0, 2).status() == 200
  expect desk.client.put("{note}/span", "\{\"revision\":1,{quote}}").status() == 200

  review = "\{\"revision\":1,\"place\":[\{\"note\":\"{id}\",{quote}}],"
    + "\"add\":[\{\"layer\":\"sound\",{quote}}]}"
  expect desk.client.post("{desk.ko}/review", review).int_at("added.size") == 1
}

// POST /review, with two entries in each of `place`, `add` and `delete`.
fn review_by_positions(desk: Desk) {
  ids = List.filled_by(4, at => mark(desk.client, desk.ko, "sound", at, at + 1).json_at("id"))
  placings = ids[..2].map(id => `{"note":` + id + `,"start":0,"end":2}`).join(",")
  addition = `{"layer":"sound","start":3,"end":4,"fields":{"beats":1}}`
  review = "\{\"revision\":1,\"place\":[{placings}],\"add\":[{addition},{addition}],"
    + "\"delete\":[{ids[2..].join(",")}]}"
  expect desk.client.post("{desk.ko}/review", review).int_at("added.size") == 2
}

// POST /review, with `accept` and `accept_unchanged`. It's on another text, so that the first
// translation's notes stay flagged.
fn accept_suggestions(owning: Desk, helping: Desk, name: Str) {
  text = owning.text("A moon of {name}")
  ids = [6, 9].map(end => mark(helping.client, text, "sound", 0, end).json_at("id")).join(",")
  expect owning.revise(text, 1, "The sun of {name}").int_at("flagged.size") == 2
  review = "\{\"revision\":2,\"accept\":[{ids}],\"accept_unchanged\":true}"
  expect helping.client.post("{text}/review", review).json_at("flagged") == "[]"
}

// DELETE of a layer and of a project. It also leaves an empty poem, project and layer, since no
// others can be deleted.
fn delete_unused(desk: Desk) {
  _ = (desk.new_poem(), add_project(desk.client))
  for unused in ["rhyme", "meter"] { expect desk.define(unused, `{}`).status() == 201 }
  expect desk.client.delete("{desk.project}/layers/rhyme").status() == 204
  expect desk.client.delete(add_project(desk.client)).status() == 204
}

test "each route keeps projects apart" with scenarios {
  set_time_limit(5m)

  // An owner may add any account to their project, by its name.
  access_test.run(with_server, set_up_customer, [
    :shared_input("POST /projects/:project/members", "name"),
  ])
}

// Before it searches, each seed looks for a working form of every route and optional input. That
// starts some 290 servers, sets up two customers on each, and takes about a minute however long the
// search is. So this has a few long seeds, in place of request_search.Seed's 128 short ones. Each
// request that's added to the set-up is still sent some 800 times for each seed.
type Seed = request_search.Seed where it < 16

test "no sequence of requests breaks a rule" (seed: Seed) with scenarios {
  set_time_limit(10m)
  request_search.run(with_server, seed, set_up_customer, requests: 36_000)
}
